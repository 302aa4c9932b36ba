import ./picks { text_of }

fn Catalog.fronts(edit self, place: Place, size: BatchSize = 1) -> List<Text> {
  @insert(place, Batch { size, has_backs: false })
}

test "labels stay short through a thousand insertions in one direction" {
  var catalog = Catalog.new()
  _ = catalog.fronts(:end_of("a"), 5)

  var behind_one = "", ahead_of_one = "", forward = "a_p3a1", backward = "a_p5a1"
  for _ in 0..1000 {
    behind_one = catalog.fronts(:after("a_p1a1"))[0]
    ahead_of_one = catalog.fronts(:before("a_p3a1"))[0]
    forward = catalog.fronts(:after(forward))[0]
    backward = catalog.fronts(:before(backward))[0]
  }

  expect [behind_one, ahead_of_one] == ["a_p1i002a1", "a_p2s1000a1"]
  expect [forward, backward] == ["a_p3s1000a1", "a_p4i002a1"]
}

test "a gap that's split over and over fills up, and the batch that doesn't fit adds nothing" {
  var catalog = Catalog.new()
  var label = catalog.fronts(:end_of("a"), 2)[0]
  for _ in 0..98 { label = catalog.fronts(:after(label), 2)[0] }
  expect label == "a_{"p1".repeat(99)}a1"
  expect catalog.fronts(:after(label)) fails :no_room

  // The last of these would need one more digit.
  last = "a_{"p1".repeat(98)}p2a1"
  expect catalog.fronts(:after(last), 8) fails :no_room
  expect catalog.items.size() == 198 and catalog.images.size() == 198
  expect catalog.fronts(:after(last), 7).size == 7
}

test "an album whose numbers have run out refuses a batch at its end, and still takes one elsewhere" {
  var catalog = Catalog.new()
  catalog.add_item("a_w99999998", Item { container: "a_", position: [99_999_998] })
  last = catalog.issue(Image { item: "a_w99999998", side: :front })

  expect catalog.fronts(:end_of("a"), 2) fails :no_room
  expect catalog.fronts(:end_of("a")) == ["a_w99999999a1"]
  expect catalog.fronts(:after("a_w99999999a1")) fails :no_room
  expect catalog.fronts(:after(last), 2) == ["a_w99999998p1a1", "a_w99999998p2a1"]
}

test "a hundred retakes stay in order, ahead of the back" {
  var catalog = Catalog.new()
  var labels = catalog.fronts(:end_of("a"))
  for _ in 0..100 { labels.push(catalog.retake("a_p1a1")) }
  labels.push(catalog.add_back("a_p1a1"))
  expect labels.last_items(2) == ["a_p1ar101", "a_p1b1"] and labels.is_sorted()
}

test "a catalog that has changed or lost a row doesn't keep all of the earlier one" {
  var earlier = Catalog.new()
  _ = earlier.fronts(:end_of("a"))
  var later = copy earlier
  _ = later.fronts(:end_of("a"))
  _ = later.set_standing(["a_p1a1"], stands: false)
  expect later.keeps_all_of(earlier)

  match each(0..5) {
    0 => later.images.remove("a_p1a1")
    1 => later.images.put("a_p1a1", Image { item: "a_p2", side: :front })
    2 => later.images.put("a_p1a1", Image { item: "a_p1", side: :back })
    3 => later.images.put("a_p1a1", Image { item: "a_p1", side: :front, take_number: 2 })
    else => later.items.remove("a_p1")
  }

  expect not later.keeps_all_of(earlier)
}

// ## Albums whose names begin alike

const name_characters = "abcdefghijklmnopqrstuvwxyz0123456789-._"

test "whichever album comes second is refused just if its labels could mix with the first's" {
  outer = each("a", "a_1")
  lowest = "{outer}_d00000000a1"
  highest = "{outer}_{"w99999999".repeat(21)}bw99999999"
  var endings: List<Text> = ["", "d0000000", "d00000000", "w9999999", "w99999999", "w99999999x"]
  for first in name_characters.chars {
    endings.push("{first}")
    for second in name_characters.chars { endings.push("{first}{second}") }
  }

  for ending in endings {
    inner = "{outer}_{ending}"
    for (first, second) in [(outer, inner[..]), (inner[..], outer)] {
      var catalog = Catalog.new()
      _ = catalog.fronts(:end_of(first))
      if lowest < "{inner}_p1a1" < highest {
        expect catalog.fronts(:end_of(second)) fails :album_clash
      } else {
        expect catalog.fronts(:end_of(second)) == ["{second}_p1a1"]
      }

      expect catalog.fronts(:end_of(first)) == ["{first}_p2a1"]
    }
  }
}

const name_pieces: List<Text> = ["_", "_1", "_c", "_k", "_l", "_p1", "_p1a", "_w", "_x", ".", "p2"]

test "whatever albums are asked for, each one's labels sort together" (names: List<List<u8>>) {
  var catalog = Catalog.new(), labels_of = Map<Text, List<Text>>()
  for picks in names {
    album = "a" + text_of(name_pieces, picks.first_items(3))
    appended = catalog.fronts(:end_of(album), 12) catch :album_clash { continue }
    edit labels = labels_of.get_or_insert(album, [])
    labels.extend(appended)
    labels = catalog.fronts(:before(labels[0]), 12) + labels
  }

  in_order = labels_of.values().sorted_by(labels => labels[0][..]).flat_map(labels => copy labels)
  expect in_order.is_sorted() and in_order == catalog.images.all().keys()
}

// ## Putting labels on record

fn catalog_of(texts: [Text]) -> Catalog {
  var catalog = Catalog.new()
  for text in texts {
    catalog.put_on_record(read_label(text) else panic("{text} isn't a label"))
  }

  catalog
}

test "a label brings in its earlier takes, and the first front of its item and of its holders" {
  expect catalog_of(["jones_p2cp1b3"]).images.all().keys()
    == ["jones_p2a1", "jones_p2cp1a1", "jones_p2cp1b1", "jones_p2cp1b2", "jones_p2cp1b3"]
}

test "it doesn't bring in a back, or the items that it was put between" {
  expect catalog_of(["a_p5p3ck9cp2a2"]).images.all().keys()
    == ["a_p5p3a1", "a_p5p3ck9a1", "a_p5p3ck9cp2a1", "a_p5p3ck9cp2a2"]
}

test "a label is read only if its album, its name and all of its holders are within the limits" {
  expect read_label(each("{"a".repeat(40)}_p1a1", "a_{"p1".repeat(99)}bw99999999")) is not none
  expect read_label(each("{"a".repeat(41)}_p1a1", "ab_{"p1".repeat(99)}a1")) is none
  expect read_label(each("a_cp1a1", "a_p1ccp1a1", "a_q05cp1a1", "A_p1cp1a1", "cp1a1", "")) is none
}

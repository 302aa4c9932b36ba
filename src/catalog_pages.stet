// Says what a page's number is, without the indexes that the lookups use, and proves that the
// numbers follow the reading order with no gaps.
part of catalog

// The store counts no further than this.
pub spec fn Catalog.has_valid_counts(self) -> Bool {
  @is_valid() and @images.contents().size() <= 1 << 50
}

// The number of the page that has `label`.
spec fn Catalog.number_of(self, label: Text) -> Int {
  @count_pages(spelling.album_of(label), original => not label.less(original))
}

// Counts the pages of an album whose originals pass `is_wanted`.
spec fn Catalog.count_pages(self, album: Str, is_wanted: fn([u8]) -> Bool) -> Int {
  @pages_where(album, is_wanted).size()
}

spec fn Catalog.pages_where(self, album: Str, is_wanted: fn([u8]) -> Bool) -> SpecMap<Text, Image> {
  @images.contents().filter((label, _) => @begins_page(label, album) and is_wanted(label))
}

// Whether `label` is the original of one of an album's pages.
spec fn Catalog.begins_page(self, label: Text, album: Str) -> Bool {
  @images.row(label)?.take_number == 1 and @is_page(label) and spelling.album_of(label) == album
}

spec fn Catalog.has_label_in(self, label: Text, album: Str) -> Bool {
  @has_label(label) and spelling.album_of(label) == album
}

// Whether `label` stands, and no later take of its side does.
spec fn Catalog.is_latest_standing(self, label: Text) -> Bool {
  @stands(label) and every other: Text {
    if @are_one_side(other, label) and @stands(other) { other <= label }
  }
}

spec fn Catalog.is_right_entry(self, entry: Entry) -> Bool {
  if entry.page is some(page) {
    @stands(entry.label) and page == @number_of(entry.label)
  } else {
    @is_withdrawn(entry.label)
  }
}

// Whether an excerpt has the album's next labels in order, and says truly whether any are left.
spec fn Catalog.are_next_labels(self, excerpt: Excerpt, album: Str, after: Text?) -> Bool {
  entries = excerpt.entries
  (every entry in entries { @follows_in_album(entry.label, album, after) })
    and (every j in 0..entries.size {
      every i in 0..j { entries[i].label < entries[j].label }
    })
    and (every label: Text {
      if @follows_in_album(label, album, after) {
        (any entry in entries { entry.label == label })
          or (excerpt.has_more and every entry in entries { entry.label < label })
      }
    })
    and (not excerpt.has_more or any label: Text {
      @follows_in_album(label, album, after) and every entry in entries { entry.label < label }
    })
}

// Whether `label` is in the album, and follows `after` if that's given.
spec fn Catalog.follows_in_album(self, label: Text, album: Str, after: Text?) -> Bool {
  @has_label_in(label, album) and if after is some(last) { last < label } else { true }
}

// Each of an album's n pages has a number of its own from 1 to n, so none is skipped. They rise in
// reading order.
pub proof fn pages_are_numbered_in_order(catalog: Catalog, album: Str, first: Text, second: Text) {
  require catalog.begins_page(first, album), catalog.begins_page(second, album)
  claim 1 <= catalog.number_of(first) <= catalog.count_pages(album, _ => true)
  claim if first < second { catalog.number_of(first) < catalog.number_of(second) }

  page_counts_itself(catalog, first, album)
  fewer_are_wanted(catalog, album, label => not first.less(label), _ => true)
  if first < second {
    fewer_are_wanted(catalog, album, label => not first.less(label), label => label.less(second))
  }
}

// Every take of a side has its original's number.
pub proof fn takes_share_a_number(catalog: Catalog, original: Text, label: Text) {
  require catalog.is_valid(), catalog.are_one_side(original, label)
  require catalog.images.row(original)?.take_number == 1
  claim spelling.album_of(label) == spelling.album_of(original)
  claim catalog.number_of(label) == catalog.number_of(original)

  spec album = spelling.album_of(label)
  an_item_sorts_in_reading_order(catalog, label, original)
  prove every other: Text {
    if catalog.begins_page(other, album) { label.less(other) == original.less(other) }
  } by {
    if original < other and other < label {
      sides_and_takes_stay_together(catalog, original, other, label)
    }
  }

  spec through = catalog.pages_where(album, other => not original.less(other))
  walk_counts_pages(catalog, through, album, other => not label.less(other))
}

// ## Lemmas

spec fn is_first_label(plan: store.WalkPlan<Text, Image>, first: Text?) -> Bool {
  label = first else return every other: Text { plan.rows.get(other) is none }
  plan.rows.get(label) is not none and every other: Text {
    plan.rows.get(other) is none or not plan.has_before(other, label)
  }
}

proof fn side_has_original(catalog: Catalog, label: Text, original: Text) {
  require catalog.is_valid()
  require catalog.images.row(label) is some(image)
    and original.bytes == spelled_label(image.item, image.side, 1)
  claim catalog.are_one_side(original, label) and catalog.images.row(original)?.take_number == 1

  image = catalog.images.row(label) else return
  spec side_name = spelling.side_name(image.item, image.side)
  prove image.take_number <= catalog.images.count_in(:prefix(side_name))
  prove catalog.has_take_if_counted(Image { item: image.item, side: image.side })
}

// A walk that has just the wanted pages has as many rows as `count_pages` says.
proof fn walk_counts_pages(
  catalog: Catalog,
  rows: SpecMap<Text, Image>,
  album: Str,
  is_wanted: fn([u8]) -> Bool,
) {
  require every label: Text {
    rows.has(label) == (catalog.begins_page(label, album) and is_wanted(label))
  }

  claim rows.size() == catalog.count_pages(album, is_wanted)
}

proof fn fewer_are_wanted(
  catalog: Catalog,
  album: Str,
  narrow: fn([u8]) -> Bool,
  wide: fn([u8]) -> Bool,
) {
  require every label: Text {
    if narrow(label) { wide(label) }
  }

  claim catalog.count_pages(album, narrow) <= catalog.count_pages(album, wide)
}

// One more page comes through a page's original than before it.
proof fn page_counts_itself(catalog: Catalog, original: Text, album: Str) {
  require catalog.begins_page(original, album)
  claim catalog.number_of(original) == catalog.count_pages(album, label => label.less(original)) + 1

  spec through = catalog.pages_where(album, label => not original.less(label))
  walk_counts_pages(catalog, through.without(original), album, label => label.less(original))
}

proof fn first_page_is_next(catalog: Catalog, album: Str, start: Str, first: Text) {
  require catalog.begins_page(first, album), not first.less(start)
  require every other: Text {
    if catalog.begins_page(other, album) and other < first { other.less(start) }
  }

  claim catalog.number_of(first) == catalog.count_pages(album, label => label.less(start)) + 1

  page_counts_itself(catalog, first, album)
  spec before = catalog.pages_where(album, label => label.less(first))
  walk_counts_pages(catalog, before, album, label => label.less(start))
}

proof fn last_page_counts_all(
  catalog: Catalog,
  album: Str,
  is_wanted: fn([u8]) -> Bool,
  last: Text,
) {
  require catalog.begins_page(last, album)
  require every other: Text {
    if catalog.begins_page(other, album) { is_wanted(other) == (other <= last) }
  }

  claim catalog.number_of(last) == catalog.count_pages(album, is_wanted)

  spec through = catalog.pages_where(album, label => not last.less(label))
  walk_counts_pages(catalog, through, album, is_wanted)
}

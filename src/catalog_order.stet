// Proves how the labels of a valid catalog sort among each other, whatever has been inserted.
part of catalog

// An item's front sorts before its back, a side's takes in order, and all of those before what's
// inside the item.
pub proof fn an_item_sorts_in_reading_order(catalog: Catalog, first: Text, second: Text) {
  require catalog.is_valid()
  claim if catalog.images.row(first) is some(a) and catalog.images.row(second) is some(b) {
    if a.item == b.item and a.side is :front and b.side is :back { first < second }
  }

  claim if catalog.images.row(first) is some(a) and catalog.images.row(second) is some(b) {
    if a.item == b.item and a.side == b.side { (first < second) == (a.take_number < b.take_number) }
  }

  claim if catalog.has_label(first) and second.starts_with(catalog.item_of(first) + "c") {
    first < second
  }

  a = catalog.images.row(first) else return
  b = catalog.images.row(second) else return
  spelling.spelled_takes_sort(a.item, a.side, a.take_number, b.take_number, [], [])
  spelling.spelled_takes_sort(a.item, a.side, b.take_number, a.take_number, [], [])
}

// All that sorts between two labels of one item is that item's too. If those two are of one side,
// so is all that's between them.
pub proof fn sides_and_takes_stay_together(
  catalog: Catalog,
  first: Text,
  middle: Text,
  last: Text,
) {
  require catalog.is_valid(), first < middle < last
  claim if catalog.images.row(first) is some(a)
      and catalog.images.row(middle) is some(between)
      and catalog.images.row(last) is some(b)
      and a.item == b.item {
    between.item == a.item and (a.side != b.side or between.side == a.side)
  }

  a = catalog.images.row(first) else return
  between = catalog.images.row(middle) else return
  b = catalog.images.row(last) else return
  if a.item != b.item { return }
  spelling.prefix_is_shared(a.item, first, middle, last)
  side: Side = if middle.bytes.get(a.item.size) == 'a' { :front } else { :back }
  spelling.label_has_one_side(between.item, between.side, between.take_number, a.item, side)
}

// Every label that sorts between two of one album is in that album too.
pub proof fn albums_stay_apart(catalog: Catalog, first: Text, middle: Text, last: Text) {
  require catalog.is_valid(), first < middle < last
  require catalog.images.row(first) is not none, catalog.images.row(last) is not none
  require catalog.images.row(middle) is not none
  require spelling.album_of(first) == spelling.album_of(last)
  claim spelling.album_of(middle) == spelling.album_of(first)

  span_has_just_its_album(catalog, album_part(first))
}

// File names sort as their labels do, whatever their endings `x` and `y`.
pub proof fn endings_dont_matter(catalog: Catalog, earlier: Text, later: Text, x: [u8], y: [u8]) {
  require catalog.is_valid(), earlier < later
  require catalog.images.row(earlier) is not none, catalog.images.row(later) is not none
  claim (earlier.bytes + x).less(later.bytes + y)

  a = catalog.images.row(earlier) else return
  b = catalog.images.row(later) else return
  if later.starts_with(earlier) {
    // They're takes of one side, and no take's spelling begins with another's.
    spelling.label_has_one_side(b.item, b.side, b.take_number, a.item, a.side)
    spelling.spelled_takes_sort(a.item, a.side, a.take_number, b.take_number, x, y)
    spelling.spelled_takes_sort(a.item, a.side, b.take_number, a.take_number, [], [])
  } else {
    spelling.first_difference_decides(earlier, later, x, y)
  }
}

// No older label sorts among a batch's. The batch is in the album that was asked for, and on the
// right side of the label that was named.
pub proof fn batch_is_whole_and_beside_its_label(
  earlier: Catalog,
  later: Catalog,
  labels: [Text],
  place: Place,
) {
  require earlier.is_valid(), earlier.has_place(place), later.has_batch_at(earlier, labels, place)
  require later.is_valid()

  claim every older: Text {
    if earlier.has_label(older) {
      (every label in labels { older < label }) or (every label in labels { label < older })
    }
  }

  claim every label in labels {
    match place {
      :end_of(album) => spelling.album_of(label) == album
      :after(named) | :inside(named) | :before(named) =>
        spelling.album_of(label) == spelling.album_of(named)
    }
  } by {
    place_is_in_album(earlier, place)
    prove later.has_label(label)
    place_is_in_album(later, :after(label))
  }

  claim every label in labels {
    match place {
      :end_of(_) => true
      :after(named) | :inside(named) => named < label
      :before(named) => label < named
    }
  } by {
    if place is :after(named) | :inside(named) | :before(named) {
      prove earlier.has_label(named)
      prove earlier.is_ahead_of(named, place) == (place is not :before(_))
    }
  }
}

// An appended batch follows every label that its album had, whatever other albums are named.
pub proof fn appended_batch_ends_its_album(
  earlier: Catalog,
  later: Catalog,
  labels: [Text],
  album: Album,
  older: Text,
) {
  require earlier.is_valid(), later.has_batch_at(earlier, labels, :end_of(album))
  require earlier.has_label_in(older, album)
  claim every label in labels { older < label }

  label_is_in_span(earlier, older, album)
}

// What each request promises its station. The claims of the catalog and of `State.answer` use
// these.
part of catalog

pub spec fn Catalog.has_label(self, label: Text) -> Bool { @images.row(label) is not none }

// Whether the labels that `earlier` didn't have are just `labels`, which has none of them twice.
pub spec fn Catalog.adds_just(self, earlier: Catalog, labels: [Text]) -> Bool {
  (every label in labels { @has_label(label) and not earlier.has_label(label) })
    and (every label: Text {
      not @has_label(label) or earlier.has_label(label) or labels.has(label)
    })
    and every j in 0..labels.size {
      every i in 0..j { labels[i] != labels[j] }
    }
}

// Whether an album clashes with none of those that have labels.
pub spec fn Catalog.admits(self, album: [u8]) -> Bool {
  every label: Text {
    if @has_label(label) { not spelling.do_clash(album, album_part(label)) }
  }
}

// ## Batches

// Whether `labels` rise, and lie together at `place` among the labels of `earlier`.
pub spec fn Catalog.has_batch_at(self, earlier: Catalog, labels: [Text], place: Place) -> Bool {
  are_rising(labels) and every label in labels {
    earlier.sorts_at(label, place) and @lies_in(label, earlier.container_at(place))
  }
}

spec fn are_rising(labels: [Text]) -> Bool {
  every j in 0..labels.size {
    every i in 0..j { labels[i] < labels[j] }
  }
}

// Whether `text` sorts after each label that's ahead of `place`, and before all the others.
spec fn Catalog.sorts_at(self, text: [u8], place: Place) -> Bool {
  every label: Text {
    if @has_label(label) {
      if @is_ahead_of(label, place) { label.bytes.less(text) } else { text.less(label) }
    }
  }
}

// A batch follows all of its album, or all of an item and its contents, or else it goes just ahead
// of an item's front.
spec fn Catalog.is_ahead_of(self, label: [u8], place: Place) -> Bool {
  match place {
    :end_of(album) => label.less(spelling.spelled_end(album))
    :after(named) | :inside(named) => is_before_or_in(label, @item_of(named) + "c")
    :before(named) => label.less(@item_of(named) + "a")
  }
}

spec fn is_before_or_in(label: [u8], container: [u8]) -> Bool {
  label.less(container) or label.starts_with(container)
}

// A batch lies in the album or the item that's named, or else in whatever that item lies in.
spec fn Catalog.container_at(self, place: Place) -> [u8] {
  match place {
    :end_of(album) => album.bytes + "_"
    :inside(named) => @item_of(named) + "c"
    :after(named) | :before(named) => @container_of(named)
  }
}

spec fn Catalog.lies_in(self, label: Text, container: [u8]) -> Bool {
  @container_of(label) == container and label.starts_with(container)
}

spec fn Catalog.item_of(self, label: Text) -> [u8] {
  if @images.row(label) is some(image) { image.item.bytes } else { [] }
}

spec fn Catalog.container_of(self, label: Text) -> [u8] {
  image = @images.row(label) else return []
  if @items.row(image.item) is some(item) { item.container.bytes } else { [] }
}

// Whether `labels` are the originals of items that `earlier` didn't have. If the batch has backs,
// each follows its own front.
pub spec fn Catalog.are_new_items(self, earlier: Catalog, labels: [Text], batch: Batch) -> Bool {
  every at, label in labels {
    @images.row(label) is some(image)
      and image.take_number == 1
      and earlier.items.row(image.item) is none
      and if batch.has_backs and at % 2 == 1 {
        image.side is :back and @item_of(labels[at - 1]) == image.item.bytes
      } else {
        image.side is :front
      }
  }
}

// Whether any batch fits. A name may have 200 bytes, and one more number takes up to 9. No number
// has more than 8 digits, and a batch uses up to 100 of them.
pub spec fn Catalog.has_room_at(self, place: Place) -> Bool {
  @container_at(place).size <= 191 and every name: Text {
    if @items.row(name) is some(item) and item.container.bytes == @container_at(place) {
      name.size <= 191 and every number in item.position { -99_999_900 <= number < 99_999_900 }
    }
  }
}

pub spec fn Catalog.has_place(self, place: Place) -> Bool {
  match place {
    :end_of(_) => true
    :after(named) | :before(named) | :inside(named) => @has_label(named)
  }
}

pub spec fn Catalog.has_clash_at(self, place: Place) -> Bool {
  place is :end_of(album) and not @admits(album)
}

// ## Backs and retakes

// Whether the item that has the label `named` has any label for its back.
pub spec fn Catalog.has_back(self, named: Text) -> Bool {
  @images.row(named) is some(image) and any label: Text {
    @images.row(label) is some(back) and back.item == image.item and back.side is :back
  }
}

// Whether `back` is the original of the back of the item that has the label `named`.
pub spec fn Catalog.is_back_of(self, back: Text, named: Text) -> Bool {
  @images.row(back) is some(new)
    and @images.row(named) is some(image)
    and new.item == image.item
    and new.side is :back
    and new.take_number == 1
}

// Whether `retake` is of the same item and side as `named`, and sorts after all its other takes.
pub spec fn Catalog.is_last_take_of(self, retake: Text, named: Text) -> Bool {
  @are_one_side(retake, named) and every other: Text {
    if @are_one_side(other, named) { other <= retake }
  }
}

spec fn Catalog.are_one_side(self, first: Text, second: Text) -> Bool {
  @images.row(first) is some(a)
    and @images.row(second) is some(b)
    and a.item == b.item
    and a.side == b.side
}

// Only a catalog with this many labels can have a side that has used every take's number.
pub spec fn Catalog.may_lack_takes(self) -> Bool { @images.count_in(:all) >= spelling.max_number }

// ## Withdrawing

spec fn Catalog.stands(self, label: Text) -> Bool { @images.row(label)?.status is some(:stands) }

spec fn Catalog.is_withdrawn(self, label: Text) -> Bool { @has_label(label) and not @stands(label) }

// Whether any take of the side that has the label `named` stands.
spec fn Catalog.is_page(self, named: Text) -> Bool {
  any label: Text { @are_one_side(label, named) and @stands(label) }
}

// Whether no label has been withdrawn or reinstated since `earlier`, and all the new ones stand.
pub spec fn Catalog.withdraws_as(self, earlier: Catalog) -> Bool {
  every label: Text { @is_withdrawn(label) == earlier.is_withdrawn(label) }
}

// Whether each of `named` stands or not as was asked, and every other label is as it was.
pub spec fn Catalog.sets_just(self, earlier: Catalog, named: [Text], stands: Bool) -> Bool {
  every label: Text {
    @has_label(label) == earlier.has_label(label)
      and if named.has(label) {
        @has_label(label) and @stands(label) == stands
      } else {
        @stands(label) == earlier.stands(label)
      }
  }
}

// How many of `named` aren't yet as was asked. One that's repeated counts only the first time.
pub spec fn Catalog.count_to_change(self, named: [Text], stands: Bool) -> Int {
  last = named.last() else return 0
  others = named[..named.size - 1]
  @count_to_change(others, stands) + if @stands(last) == stands or others.has(last) { 0 } else { 1 }
}

// ## Labels from an --issued file

// Whether each label that `earlier` didn't have is brought in by one of `labels`.
pub spec fn Catalog.adds_only_for(self, earlier: Catalog, labels: [Label]) -> Bool {
  @adds_only(earlier, image => any label in labels { label.brings_in(image) })
}

// Whether each label that `earlier` didn't have is of an image that passes `is_allowed`.
spec fn Catalog.adds_only(self, earlier: Catalog, is_allowed: fn(Image) -> Bool) -> Bool {
  every label: Text {
    if @images.row(label) is some(image) { earlier.has_label(label) or is_allowed(image) }
  }
}

// Whether `image` is the label's own, or must have been issued before it.
spec fn Label.brings_in(self, image: Image) -> Bool {
  is_first_front_around(image, @image.item)
    or (image.item == @image.item
      and image.side == @image.side
      and image.take_number <= @image.take_number)
}

// Whether `image` is the first front of the item `name`, or of one that it's inside.
spec fn is_first_front_around(image: Image, name: [u8]) -> Bool {
  image.side is :front
    and image.take_number == 1
    and (name == image.item.bytes or name.starts_with(image.item.bytes + "c"))
}

// What each request promises its station. The claims of the catalog and of `State.answer` use
// these.
part of catalog

pub spec fn Catalog.has_label(self, label: Text) -> Bool { @images.row(label) is not none }

// ## Backs and retakes

// Whether the item that has the label `named` has any label for its back.
pub spec fn Catalog.has_back(self, named: Text) -> Bool {
  @images.row(named) is some(image) and any label: Text {
    @images.row(label) is some(back) and back.item == image.item and back.side is :back
  }
}

// Whether `back` is the original of the back of the item that has the label `named`.
pub spec fn Catalog.is_back_of(self, back: Text, named: Text) -> Bool {
  @images.row(back) is some(new)
    and @images.row(named) is some(image)
    and new.item == image.item
    and new.side is :back
    and new.take_number == 1
}

// Whether `retake` is of the same item and side as `named`, and sorts after all its other takes.
pub spec fn Catalog.is_last_take_of(self, retake: Text, named: Text) -> Bool {
  @are_one_page(retake, named) and every other: Text {
    if @are_one_page(other, named) { other <= retake }
  }
}

spec fn Catalog.are_one_page(self, first: Text, second: Text) -> Bool {
  @images.row(first) is some(a)
    and @images.row(second) is some(b)
    and a.item == b.item
    and a.side == b.side
}

// Only a catalog with this many labels can have a side that has used every take's number.
pub spec fn Catalog.may_lack_takes(self) -> Bool { @images.count_in(:all) >= spelling.max_number }

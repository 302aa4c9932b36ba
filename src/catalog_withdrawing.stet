// Withdraws and reinstates labels, and keeps track of which sides are pages.
part of catalog

// Makes all of `labels` stand, or withdraws them all, and returns how many that changed. If it's
// refused, none changes.
pub fn Catalog.set_standing(edit self, labels: [Text], stands: Bool) -> Size fails Refusal {
  claim @extends(old self)
  claim if (old self).is_valid() { @is_valid() }
  claim if succeeds {
    @sets_just(old self, labels, stands) and result == (old self).count_to_change(labels, stands)
  }

  // It's refused just if a label is unknown.
  claim succeeds == every label in labels { (old self).has_label(label) }
  claim if fails { fails :unknown_label and identical(self, old self) }

  if not labels.all(label => @images.has(label)) { fail :unknown_label }

  var changed: Size = 0
  for at, label in labels {
    // Each pass leaves the catalog as a request for just the labels so far would.
    invariant @extends(old self) and @sets_just(old self, labels[..at], stands)

    // `update_page` mends the count of pages after each change.
    invariant if (old self).is_valid() { @is_valid() }

    // A label that's named twice is already as was asked the second time.
    invariant changed == (old self).count_to_change(labels[..at], stands)

    image = @image_or_panic(label)
    if image.stands() == stands { continue }
    @set_status(label, if stands { :stands } else { :withdrawn })
    @update_page(image)
    changed += 1
  }

  changed
}

// This follows any change to which takes of `image`'s side stand.
fn Catalog.update_page(edit self, image: Image) {
  claim @extends(old self) and identical(@items, old @items)
  claim @sets_just(old self, [], true)
  claim every start: Text {
    @images.count_in(:prefix(start)) == (old @images).count_in(:prefix(start))
  }

  claim if (old self).has_valid_labels()
      and (old @items).row(image.item) is not none
      and (old self).marks_pages_except(other => other.shares_side(image)) {
    @is_valid()
  }

  original = image.original_label()
  if @image_or_panic(original).stands() { return }
  @set_status(original, if @has_standing_retake(image) { :replaced } else { :withdrawn })
}

fn Catalog.has_standing_retake(self, image: Image) -> Bool {
  claim if @has_valid_labels() {
    result == any label: Text { @is_standing_retake(label, image) }
  }

  first_label(@standing_retakes(image)) is not none
}

spec fn Catalog.is_standing_retake(self, label: Text, image: Image) -> Bool {
  @images.row(label) is some(found)
    and found.shares_side(image)
    and found.take_number > 1
    and found.stands()
}

fn Catalog.set_status(edit self, label: Str, status: Status) {
  claim (old @images).row(label) is some(image) and @images.row(label) == Image { ..image, status }
  claim @images.differs_only_at(old @images, label) and identical(@items, old @items)
  claim if (old self).has_valid_labels() { @has_valid_labels() }

  @images.put(label, Image { ..@image_or_panic(label), status })
}

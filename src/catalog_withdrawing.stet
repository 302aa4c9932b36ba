// Withdraws and reinstates labels, and keeps track of which sides are pages.
part of catalog

// Makes all of `labels` stand, or withdraws them all, and returns how many that changed. If it's
// refused, none changes.
pub fn Catalog.set_standing(edit self, labels: [Text], stands: Bool) -> Size fails Refusal {
  if not labels.all(label => @images.has(label)) { fail :unknown_label }

  var changed: Size = 0
  for label in labels {
    image = @image(label)
    if image.stands() == stands { continue }
    @images.put(label, Image { ..image, status: if stands { :stands } else { :withdrawn } })
    @update_page(image)
    changed += 1
  }

  changed
}

// This follows any change to which takes of `image`'s side stand.
fn Catalog.update_page(edit self, image: Image) {
  original = @original_of(image)
  if original.stands() { return }
  status: Status = if @standing_retakes(image).count() > 0 { :replaced } else { :withdrawn }
  @images.put(original.label(), Image { ..original, status })
}

fn Catalog.original_of(self, image: Image) -> Image {
  @images.get(spelling.label(image.item, image.side, 1)) else panic("every side has an original")
}

type ImageWalk = store.Iter<Text, Image, store.InMemory, store.ByIndex<Text>>

// The retakes of `image`'s side that stand, from the earliest.
fn Catalog.standing_retakes(self, image: Image) -> ImageWalk {
  @images.all_with_key(it => it.standing_retakes, spelling.page_name(image.item, image.side))
}

// The original of each of an album's pages, in reading order.
fn Catalog.pages_in(self, album: Str) -> ImageWalk {
  @images.all_with_key(it => it.pages_of_album, album)
}

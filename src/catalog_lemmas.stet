// The lemmas that join the spelling of labels to the catalog's rows.
part of catalog

// ## Backs and retakes

proof fn page_has_only_its_takes(catalog: Catalog, item: Str, side: Side) {
  claim every label: Text {
    if catalog.is_valid()
        and catalog.items.row(item) is not none
        and catalog.images.row(label) is some(image) {
      label.starts_with(spelling.spelled_page(item, side))
        == (image.item == item and image.side == side)
    }
  } by {
    if catalog.images.row(label) is some(found)
        and label.starts_with(spelling.spelled_page(item, side)) {
      spelling.label_has_one_page(found.item, found.side, found.take_number, item, side)
    }
  }
}

proof fn lower_takes_sort_first(catalog: Catalog, item: Str, side: Side, take_number: Take) {
  claim every label: Text {
    if catalog.is_valid()
        and catalog.images.row(label) is some(image)
        and image.item == item
        and image.side == side
        and image.take_number < take_number {
      label.bytes.less(spelling.spelled_label(item, side, take_number))
    }
  } by {
    if catalog.images.row(label) is some(found) {
      spelling.spelled_takes_sort(item, side, found.take_number, take_number, [], [])
    }
  }
}

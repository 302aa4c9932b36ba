// What's true of every catalog that requests can build. `State.rules` proves that each change keeps
// it so, and the claims about where labels sort start from it.
part of catalog

pub spec fn Catalog.is_valid(self) -> Bool {
  @has_valid_labels() and @marks_pages_except(_ => false)
}

// None of this depends on what's withdrawn.
spec fn Catalog.has_valid_labels(self) -> Bool {
  @has_valid_items()
    and @has_valid_images()
    and @keeps_albums_apart()
    and @counts_every_take()
    and @skips_no_take()
}

// An item's name spells its place, which is in an album or inside another item.
spec fn Catalog.has_valid_items(self) -> Bool {
  every name: Text {
    if @items.row(name) is some(item) {
      name.bytes == spelling.spelled_name(item.container, item.position)
        and item.position.size > 0
        and spelling.is_item(name)
        and @has_container(item.container)
    }
  }
}

spec fn Catalog.has_container(self, container: Text) -> Bool {
  spelling.is_name(container)
    and (container.ends_with("_") or any outer: Text {
      container.bytes == outer.bytes + "c" and @items.row(outer) is not none
    })
}

// A label spells its image, which is of an item that's on record.
spec fn Catalog.has_valid_images(self) -> Bool {
  every label: Text {
    if @images.row(label) is some(image) {
      label.bytes == spelling.spelled_label(image.item, image.side, image.take_number)
        and @items.row(image.item) is not none
        and album_part(label) == album_part(image.item)
    }
  }
}

// No two albums that have labels clash.
spec fn Catalog.keeps_albums_apart(self) -> Bool {
  every label: Text {
    if @has_label(label) { @admits(album_part(label)) }
  }
}

// No take's number is above its side's count of takes, so one more than that count is the highest.
spec fn Catalog.counts_every_take(self) -> Bool {
  every label: Text {
    every side_name: Text {
      if @images.row(label) is some(image)
          and side_name.bytes == spelling.spelled_side(image.item, image.side) {
        image.take_number <= @images.count_in(:prefix(side_name))
      }
    }
  }
}

// Every take up to its side's count of takes is on record.
spec fn Catalog.skips_no_take(self) -> Bool {
  every image: Image { @has_take_if_counted(image) }
}

spec fn Catalog.has_take_if_counted(self, image: Image) -> Bool {
  every label: Text {
    every side_name: Text {
      if spelling.is_item(image.item)
          and @admits(album_part(image.item))
          and label.bytes == spelling.spelled_label(image.item, image.side, image.take_number)
          and side_name.bytes == spelling.spelled_side(image.item, image.side)
          and image.take_number <= @images.count_in(:prefix(side_name)) {
        @images.row(label) is not none
      }
    }
  }
}

// An original is counted as a page just while one of its side's takes stands.
spec fn Catalog.marks_pages_except(self, is_stale: fn(Image) -> Bool) -> Bool {
  every label: Text {
    if @images.row(label) is some(image) and image.take_number == 1 and not is_stale(image) {
      (image.status is not :withdrawn) == @is_page(label)
    }
  }
}

spec fn Image.shares_side(self, other: Image) -> Bool {
  @item == other.item and @side == other.side
}

spec fn Catalog.count_of_side(self, image: Image) -> Int {
  @images.count_in(:prefix(spelling.side_name(image.item, image.side)))
}

spec fn Catalog.can_add(self, name: [u8], item: Item) -> Bool {
  name == spelled_name(item.container, item.position)
    and item.position.size > 0
    and @has_container(item.container)
}

spec fn Catalog.can_issue(self, image: Image) -> Bool {
  image.stands()
    and @items.row(image.item) is not none
    and @admits(album_part(image.item))
    and every side_name: Text {
      if side_name.bytes == spelling.spelled_side(image.item, image.side) {
        image.take_number <= @images.count_in(:prefix(side_name)) + 1
      }
    }
}

// The lemmas that join the spelling of labels to the catalog's rows.
part of catalog

// ## Albums

// If an album clashes with none on record, the labels in its span are just its own.
proof fn span_has_just_its_album(catalog: Catalog, album: [u8]) {
  require catalog.is_valid(), catalog.admits(album)
  claim every label: Text {
    if catalog.has_label(label) {
      spelling.is_in_span(label, album) == (album_part(label) == album)
    }
  } by {
    label_is_in_span(catalog, label, album)
  }
}

// A label is in its own album's span, and in another's just if all of its album would be.
proof fn label_is_in_span(catalog: Catalog, label: Text, album: [u8]) {
  claim if catalog.is_valid() and catalog.has_label(label) {
    spelling.is_in_span(label, album)
      == (album_part(label) == album or spelling.is_in_span(album_part(label) + "_", album))
  }

  if not catalog.is_valid() { return }
  image = catalog.images.row(label) else return
  spelling.label_is_in_album(image.item, image.side, image.take_number)
  if album_part(label) != album { spelling.span_takes_whole_albums(album, label) }
}

// An album on record clashes with `album` by having labels in its span, or else by having it in its
// own. Its name is then the start of `album`.
proof fn clashes_are_in_span_or_around(catalog: Catalog, album: [u8]) {
  claim every label: Text {
    if catalog.is_valid() and catalog.has_label(label) {
      spelling.is_in_span(label, album)
        == (album_part(label) == album or spelling.is_in_span(album_part(label) + "_", album))
    }
  } by {
    label_is_in_span(catalog, label, album)
  }

  claim every label: Text {
    if catalog.has_label(label) and spelling.is_in_span(album + "_", album_part(label)) {
      album_part(label).size < album.size and album_part(label) == album[..album_part(label).size]
    }
  } by {
    spelling.span_begins_with_album(album_part(label), album + "_")
  }
}

proof fn container_holds_items(catalog: Catalog, container: Text, position: [Number]) {
  require catalog.has_valid_items(), catalog.has_container(container), position.size > 0
  claim spelling.is_item(spelled_name(container, position))

  spec outer = container.bytes[..container.size - 1]
  if container.ends_with("_") {
    spelling.album_holds_items(outer, position)
  } else {
    spelling.item_holds_items(outer, position)
  }
}

// ## Batches

// A batch's container is in the album that was named, or in that of the label that was.
proof fn place_is_in_album(catalog: Catalog, place: Place) {
  require catalog.is_valid(), catalog.has_place(place)
  claim album_part(catalog.container_at(place)) == match place {
    :end_of(album) => album.bytes
    :after(named) | :before(named) | :inside(named) => album_part(named)
  }

  match place {
    :end_of(album) => spelling.album_is_named(album)
    :after(named) | :before(named) | :inside(named) => {
      image = catalog.images.row(named) else return
      item = catalog.items.row(image.item) else return
      spelling.name_is_in_album(item.container, item.position)
      spelling.album_is_kept(image.item, "c")
    }
  }
}

// Whether `labels` are all that has changed since `earlier`, and are those of `count` new items.
spec fn Catalog.has_issued(
  self,
  earlier: Catalog,
  labels: [Text],
  batch: Batch,
  count: Int,
) -> Bool {
  labels.size == (if batch.has_backs { 2 * count } else { count })
    and @extends(earlier)
    and @withdraws_as(earlier)
    and @adds_just(earlier, labels)
    and @are_new_items(earlier, labels, batch)
}

// Whether `labels` lie at `place`, and can be followed by an item named `next`, if there is one.
spec fn Catalog.can_go_on(
  self,
  earlier: Catalog,
  labels: [Text],
  place: Place,
  container: Text,
  next: Text?,
) -> Bool {
  @can_add_to(container)
    and @has_batch_at(earlier, labels, place)
    and if next is some(name) {
      every label in labels { label < name }
    } else {
      true
    }
}

spec fn Catalog.can_add_to(self, container: Text) -> Bool {
  @is_valid() and @has_container(container) and @admits(album_part(container))
}

// Whether `labels` are the first front of the item `name`, and then its first back if it has one.
spec fn Catalog.are_originals_of(self, labels: [Text], name: Text, has_back: Bool) -> Bool {
  labels.size == (if has_back { 2 } else { 1 })
    and @is_original_of(labels[0], name, :front)
    and (not has_back or @is_original_of(labels[1], name, :back))
}

spec fn Catalog.is_original_of(self, label: Text, name: Text, side: Side) -> Bool {
  label.bytes == spelled_label(name, side, 1) and @purpose_of(label) == (name, side, 1)
}

// Whether each label that `earlier` had is still in the same container.
spec fn Catalog.keeps_containers_of(self, earlier: Catalog) -> Bool {
  every label: Text {
    if earlier.has_label(label) { @container_of(label) == earlier.container_of(label) }
  }
}

// A batch is still at its place once `labels` has those of one more item, `name`.
proof fn batch_takes_item(
  earlier: Catalog,
  later: Catalog,
  labels: [Text],
  name: Text,
  batch: Batch,
  place: Place,
) {
  spec front = spelled_label(name, :front, 1)
  spec back = spelled_label(name, :back, 1)
  spec count = labels.size - if batch.has_backs { 2 } else { 1 }

  require count >= 0, later.has_batch_at(earlier, labels[..count], place)
  require earlier.sorts_at(front, place), earlier.sorts_at(back, place)
  require every label in labels[..count] { label < name }
  require later.are_originals_of(labels[count..], name, batch.has_backs)
  require every label in labels[count..] { later.lies_in(label, earlier.container_at(place)) }

  claim later.has_batch_at(earlier, labels, place)
  claim every label in labels { not back.less(label) }
}

proof fn names_grow_by_one_number(container: [u8], lower: [Number], positions: [Position]) {
  require every position in positions {
    position.size > 0 and position[..position.size - 1].is_prefix_of(lower)
  }

  claim every position in positions {
    spelled_name(container, position).size <= spelled_name(container, lower).size + 9
  } by {
    spelling.name_grows_by_one_number(container, lower, position)
  }
}

spec fn Catalog.is_gap_at(self, found: Gap, place: Place) -> Bool {
  found.container.bytes == @container_at(place)
    and @has_container(found.container)
    and @admits(album_part(found.container))
    and @parts_items(found, name => @is_item_ahead_of(name, place))
}

// Whether the items of a gap's container that pass `is_ahead` are below it, and the rest above it.
spec fn Catalog.parts_items(self, found: Gap, is_ahead: fn([u8]) -> Bool) -> Bool {
  lower = spelled_name(found.container, found.lower)
  (if found.upper is some(upper) { lower.less(spelled_name(found.container, upper)) } else { true })
    and every name: Text {
      if @items.row(name) is some(item) and item.container == found.container {
        if is_ahead(name) {
          not lower.less(name)
        } else {
          found.upper is some(upper) and not name.bytes.less(spelled_name(found.container, upper))
        }
      }
    }
}

// Whether each end of a gap is an item's position, or else an end of the container.
spec fn Catalog.is_between_items(self, found: Gap) -> Bool {
  (found.lower.size == 0 or @has_item_at(found.container, found.lower))
    and if found.upper is some(upper) { @has_item_at(found.container, upper) } else { true }
}

spec fn Catalog.has_item_at(self, container: Text, position: [Number]) -> Bool {
  any name: Text {
    @items.row(name) is some(item) and item.container == container and item.position == position
  }
}

// Whether a walk has just the items of a container that pass `is_wanted`.
spec fn Catalog.walks_just(
  self,
  plan: store.WalkPlan<Text, Item>,
  container: Text,
  is_wanted: fn([u8]) -> Bool,
) -> Bool {
  (every name: Text {
    if plan.rows.get(name) is some(item) {
      @items.row(name) == item and item.container == container and is_wanted(name)
    }
  })
    and every name: Text {
      if @items.row(name) is some(item) and item.container == container and is_wanted(name) {
        plan.rows.get(name) is not none
      }
    }
}

// Whether a walk has yet to give all of its rows, and gives them in order.
spec fn is_whole<V: Copy + Owned>(
  walk: store.Iter<Text, V, store.InMemory, store.ByIndex<Text>>,
) -> Bool {
  not walk.has_started
    and walk.plan.is_exact
    and not walk.plan.is_limited
    and walk.rows_allowed() > 0
    and identical(walk.rows_left(), walk.plan.rows)
}

spec fn is_first_position(plan: store.WalkPlan<Text, Item>, first: Position?) -> Bool {
  position = first else return every name: Text { plan.rows.get(name) is none }
  any name: Text {
    plan.rows.get(name)?.position == position and every other: Text {
      plan.rows.get(other) is none or not plan.has_before(other, name)
    }
  }
}

// This is `is_ahead_of`, for an item in the batch's own container.
spec fn Catalog.is_item_ahead_of(self, name: [u8], place: Place) -> Bool {
  match place {
    :end_of(_) | :inside(_) => true
    :after(named) => not @item_of(named).less(name)
    :before(named) => name.less(@item_of(named))
  }
}

// The labels of a run of positions in the gap sort at the place, and each item's before the next's.
proof fn batch_fits(catalog: Catalog, found: Gap, place: Place, positions: [Position]) {
  require catalog.is_valid(), catalog.has_place(place), catalog.is_gap_at(found, place)
  require gap.are_rising(positions)
  require if gap.is_gap(found.lower, found.upper) {
    every position in positions { gap.is_between(found.lower, position, found.upper) }
  }

  claim every position in positions {
    catalog.sorts_at(spelled_label(spelled_name(found.container, position), :front, 1), place)
      and catalog.sorts_at(spelled_label(spelled_name(found.container, position), :back, 1), place)
  } by {
    if found.upper is some(upper) {
      spelling.names_sort_by_position(found.container, found.lower, upper)
    }

    // The same argument serves for each side.
    gap_is_at_place(catalog, found, place, position, :front)
    gap_is_at_place(catalog, found, place, position, :back)
  }

  claim every at in 1..positions.size {
    spelled_label(spelled_name(found.container, positions[at - 1]), :back, 1)
      .less(spelled_name(found.container, positions[at]))
  } by {
    spelling.parts_sort_as_items(
      found.container,
      positions[at - 1],
      positions[at],
      spelled_label(spelled_name(found.container, positions[at - 1]), :back, 1),
      spelled_name(found.container, positions[at]),
    )
  }
}

// The labels of a new item in the gap sort where the batch was asked for.
proof fn gap_is_at_place(
  catalog: Catalog,
  found: Gap,
  place: Place,
  position: [Number],
  side: Side,
) {
  require catalog.is_valid(), catalog.has_place(place), catalog.is_gap_at(found, place)
  require is_before(found.lower, position)
  require if found.upper is some(upper) { is_before(position, upper) } else { true }

  spec new_label = spelled_label(spelled_name(found.container, position), side, 1)
  claim catalog.sorts_at(new_label, place)

  spelling.names_sort_by_position(found.container, found.lower, position)
  if found.upper is some(upper) {
    spelling.names_sort_by_position(found.container, position, upper)
  }

  container_holds_items(catalog, found.container, position)
  spelling.name_is_in_album(found.container, position)
  spelling.label_is_in_album(spelled_name(found.container, position), side, 1)
  prove every label: Text {
    if catalog.has_label(label) { catalog.sorts_against(new_label, label, place) }
  } by {
    if album_part(label) != album_part(found.container) {
      // Such a label is on the same side of all that's in the album's span.
      span_has_just_its_album(catalog, album_part(found.container))
      is_ahead_as_the_span(catalog, place, label)
      spelling.sorts_as_the_span(album_part(found.container), new_label, label)
    } else if label.starts_with(found.container) {
      label_has_holder(catalog, label, found.container)
      prove every holder: Text {
        if catalog.is_holder(holder, label, found.container) {
          catalog.sorts_against(new_label, label, place)
        }
      } by {
        if catalog.items.row(holder) is some(item) {
          is_ahead_as_its_holder(catalog, place, found.container, holder, label)
          spelling.parts_sort_as_items(found.container, item.position, position, label, new_label)
          spelling.parts_sort_as_items(found.container, position, item.position, new_label, label)
        }
      }
    } else {
      is_ahead_as_the_container(catalog, place, label)

      // Such a label is on the same side of all that's in the container.
      spelling.sorts_as_its_prefix(found.container, new_label, label)
    }
  }
}

spec fn Catalog.sorts_against(self, text: [u8], label: [u8], place: Place) -> Bool {
  if @is_ahead_of(label, place) { label.less(text) } else { text.less(label) }
}

// A label from outside the span of the batch's album is ahead of the place if it's ahead of the
// span.
proof fn is_ahead_as_the_span(catalog: Catalog, place: Place, label: [u8]) {
  spec album = album_part(catalog.container_at(place))

  require catalog.is_valid(), catalog.has_place(place), not spelling.is_in_span(label, album)

  claim catalog.is_ahead_of(label, place) == label.less(spelling.spelled_start(album))

  place_is_in_album(catalog, place)
  if place is :after(named) | :before(named) | :inside(named)
      and catalog.images.row(named) is some(image) {
    spelling.part_is_in_span(image.item.bytes + "c", image.item)
    if label.starts_with(image.item.bytes + "c") { spelling.part_is_in_span(label, image.item) }
  }
}

// A label from outside the batch's container is ahead of the place if it's ahead of the container.
proof fn is_ahead_as_the_container(catalog: Catalog, place: Place, label: [u8]) {
  spec container = catalog.container_at(place)

  require catalog.is_valid(), catalog.has_place(place), not label.starts_with(container)

  claim catalog.is_ahead_of(label, place) == label.less(container)

  match place {
    :end_of(album) => spelling.sorts_as_its_prefix(container, spelling.spelled_end(album), label)
    :inside(_) => {}
    :after(named) => spelling.sorts_as_its_prefix(container, catalog.item_of(named) + "c", label)
    :before(named) => spelling.sorts_as_its_prefix(container, catalog.item_of(named) + "a", label)
  }
}

// A label from inside it is ahead of the place if the item that holds it is.
proof fn is_ahead_as_its_holder(
  catalog: Catalog,
  place: Place,
  container: Text,
  holder: Text,
  label: [u8],
) {
  require catalog.is_valid(),
    catalog.has_place(place),
    container.bytes == catalog.container_at(place)
  require catalog.is_holder(holder, label, container)
  claim catalog.is_ahead_of(label, place) == catalog.is_item_ahead_of(holder, place)

  if place is :end_of(album) and catalog.items.row(holder) is some(item) {
    spelling.album_is_named(album)
    spelling.name_is_in_album(container, item.position)
    spelling.part_is_in_span(label, holder)
  }

  if place is :after(named) | :before(named)
      and catalog.images.row(named) is some(image)
      and catalog.items.row(image.item) is some(item)
      and catalog.items.row(holder) is some(other) {
    spec mark = image.item.bytes + if place is :after(_) { "c".bytes } else { "a".bytes }
    spelling.parts_sort_as_items(container, other.position, item.position, label, mark)
    spelling.parts_sort_as_items(container, item.position, other.position, mark, label)
    if label.starts_with(mark) {
      spelling.parts_sort_as_items(container, item.position, other.position, label, label)
    }
  }
}

// Whether `holder` lies directly in `container`, and `label` is its own or that of something in it.
spec fn Catalog.is_holder(self, holder: Text, label: [u8], container: Text) -> Bool {
  @items.row(holder) is some(item) and item.container == container and is_part_of(label, holder)
}

// Each label of a container's album that begins with it belongs to one of that container's items.
proof fn label_has_holder(catalog: Catalog, label: Text, container: Text) {
  require catalog.is_valid(), catalog.has_label(label), catalog.has_container(container)
  require label.starts_with(container), album_part(label) == album_part(container)
  claim any holder: Text { catalog.is_holder(holder, label, container) }

  image = catalog.images.row(label) else return
  item_has_holder(catalog, image.item, label, container)
}

// Goes outward from the item `name` until it reaches one that lies in the container.
proof fn item_has_holder(catalog: Catalog, name: Text, label: [u8], container: Text) {
  require catalog.is_valid(), catalog.items.row(name) is not none, catalog.has_container(container)
  require is_part_of(label, name),
    name.starts_with(container),
    album_part(name) == album_part(container)
  decreases name.size
  claim any holder: Text { catalog.is_holder(holder, label, container) }

  item = catalog.items.row(name) else return
  spelling.container_ends_before_position(container, item.container, item.position)
  if item.container == container { return }

  prove every outer: Text {
    if item.container.bytes == outer.bytes + "c" and catalog.items.row(outer) is not none {
      any holder: Text { catalog.is_holder(holder, label, container) }
    }
  } by {
    item_has_holder(catalog, outer, label, container)
  }
}

// ## Any new label

// `later` is `earlier` with one more label, which could be issued.
proof fn new_label_keeps_labels_valid(earlier: Catalog, later: Catalog, label: Text, image: Image) {
  require earlier.is_valid(), earlier.can_issue(image)
  require label.bytes == spelled_label(image.item, image.side, image.take_number)
  require earlier.images.row(label) is none, later.images.row(label) == image
  require later.images.differs_only_at(earlier.images, label), identical(later.items, earlier.items)
  claim later.has_valid_labels() and later.admits(album_part(image.item))

  spelling.label_is_in_album(image.item, image.side, image.take_number)
  spelling.album_never_clashes_with_itself(album_part(label))
  prove every other: Image { later.has_take_if_counted(other) } by {
    prove if later.admits(album_part(other.item)) { earlier.admits(album_part(other.item)) }
    prove if later.admits(album_part(other.item)) {
      not spelling.do_clash(album_part(image.item), album_part(other.item))
    }

    prove earlier.has_take_if_counted(image)
    if spelling.is_item(image.item)
        and spelling.is_item(other.item)
        and not spelling.do_clash(album_part(image.item), album_part(other.item))
        and label.starts_with(spelling.spelled_side(other.item, other.side)) {
      spelling.label_has_one_side(image.item, image.side, image.take_number, other.item, other.side)
    }
  }
}

// ## Backs and retakes

proof fn side_has_only_its_takes(catalog: Catalog, item: Str, side: Side) {
  claim every label: Text {
    if catalog.is_valid()
        and catalog.items.row(item) is not none
        and catalog.admits(album_part(item))
        and catalog.images.row(label) is some(image) {
      label.starts_with(spelling.spelled_side(item, side))
        == (image.item == item and image.side == side)
    }
  } by {
    if catalog.images.row(label) is some(found)
        and label.starts_with(spelling.spelled_side(item, side)) {
      spelling.label_has_one_side(found.item, found.side, found.take_number, item, side)
    }
  }
}

proof fn lower_takes_sort_first(catalog: Catalog, item: Str, side: Side, take_number: Take) {
  claim every label: Text {
    if catalog.is_valid()
        and catalog.images.row(label) is some(image)
        and image.item == item
        and image.side == side
        and image.take_number < take_number {
      label.bytes.less(spelling.spelled_label(item, side, take_number))
    }
  } by {
    if catalog.images.row(label) is some(found) {
      spelling.spelled_takes_sort(item, side, found.take_number, take_number, [], [])
    }
  }
}

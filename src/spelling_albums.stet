// Proves where an album's labels sort among those of other albums, whose names may begin alike.
part of spelling

// This is `album_of`, in a form that proofs can work with.
pub spec fn album_part(text: [u8]) -> [u8] {
  opaque
  text[..text.find_last('_') else text.size]
}

// These are `span_start` and `span_end`.
pub spec fn spelled_start(album: [u8]) -> [u8] { album + "_d00000000a" }

pub spec fn spelled_end(album: [u8]) -> [u8] { album + "_w99999999x" }

pub spec fn is_in_span(text: [u8], album: [u8]) -> Bool {
  opaque
  not text.less(spelled_start(album)) and text.less(spelled_end(album))
}

// Whether either album's labels would sort in the other's span.
pub spec fn do_clash(album: [u8], other: [u8]) -> Bool {
  is_in_span(album + "_", other) or is_in_span(other + "_", album)
}

// Whether this could be an item's name. All that belongs to it then lies in its album's span.
pub spec fn is_item(name: [u8]) -> Bool {
  opaque
  is_name(name)
    and is_in_span(name + "a", album_part(name))
    and is_in_span(name + "d", album_part(name))
}

pub proof fn album_never_clashes_with_itself(album: [u8]) { claim not do_clash(album, album) }

// An album's span has either all of another album's labels, or none of them.
pub proof fn span_takes_whole_albums(album: [u8], text: [u8]) {
  require text.has('_'), album_part(text) != album
  claim is_in_span(text, album) == is_in_span(album_part(text) + "_", album)

  spec container = album_part(text) + "_"
  span_begins_with_album(album, text)
  span_begins_with_album(album, container)
  if not text.starts_with(album + "_") { return }

  // The container has an underscore where neither end of the span does.
  prove container.size > album.size + 1
  sorts_as_its_prefix(container, text, spelled_start(album))
  sorts_as_its_prefix(container, text, spelled_end(album))  // The same goes for the other end.
}

pub proof fn span_begins_with_album(album: [u8], text: [u8]) {
  claim if is_in_span(text, album) { text.starts_with(album + "_") }

  if is_in_span(text, album) and text != spelled_start(album) {
    prefix_is_shared(album + "_", spelled_start(album), text, spelled_end(album))
  }
}

// Against a text that's outside a span, one that's in it sorts just as the span's start would.
pub proof fn sorts_as_the_span(album: [u8], text: [u8], other: [u8]) {
  require is_in_span(text, album), not is_in_span(other, album)
  claim if other.less(spelled_start(album)) { other.less(text) } else { text.less(other) }
}

pub proof fn part_is_in_span(text: [u8], item: [u8]) {
  require is_item(item), is_part_of(text, item)
  claim is_in_span(text, album_part(item))

  less_past(text, item + "a", item.size)
  less_past(text, item + "d", item.size)
}

// Nothing that follows an album's container has an underscore.
pub proof fn album_is_kept(start: [u8], rest: [u8]) {
  require not rest.has('_')
  claim if start.has('_') { album_part(start + rest) == album_part(start) }
}

pub proof fn album_is_named(album: [u8]) { claim album_part(album + "_") == album }

pub proof fn name_is_in_album(container: [u8], position: [Number]) {
  claim if container.has('_') {
    album_part(spelled_name(container, position)) == album_part(container)
  }
}

pub proof fn label_is_in_album(item: [u8], side: Side, take_number: Take) {
  require is_item(item)

  spec text = spelled_label(item, side, take_number)
  claim text.has('_')
    and album_part(text) == album_part(item)
    and is_in_span(text, album_part(item))

  part_is_in_span(text, item)
}

pub proof fn album_holds_items(album: [u8], position: [Number]) {
  require position.size > 0
  claim is_item(spelled_name(album + "_", position))

  spec container = album + "_"
  spec name = spelled_name(container, position)
  name_is_in_album(container, position)
  item_name_is_name(container, position)
  number_is_in_span(album, position[0], spelled(position[1..]) + "a")
  number_is_in_span(album, position[0], spelled(position[1..]) + "d")
}

proof fn number_is_in_span(album: [u8], number: Number, rest: [u8]) {
  require rest.size > 0, 'a' <= rest[0] <= 'w'
  claim is_in_span(album + "_" + spelled_number(number) + rest, album)

  prove spelled_number(min_number) == "d00000000".bytes
  prove spelled_number(max_number) == "w99999999".bytes

  if min_number < number { numbers_sort(album + "_", min_number, number, "a", rest) }
  if number < max_number { numbers_sort(album + "_", number, max_number, rest, "x") }
  if number == max_number {
    less_past(album + "_" + spelled_number(number) + rest, spelled_end(album), album.size + 10)
  }
}

pub proof fn item_holds_items(outer: [u8], position: [Number]) {
  require is_item(outer)
  claim is_item(spelled_name(outer + "c", position))
  claim album_part(outer + "c") == album_part(outer)

  spec name = spelled_name(outer + "c", position)
  name_is_in_album(outer + "c", position)
  item_name_is_name(outer + "c", position)
  part_is_in_span(name + "a", outer)
  part_is_in_span(name + "d", outer)
}

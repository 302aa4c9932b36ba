// Proves that a label can be read in only one way. Its album ends at the last underscore, and its
// item's name at the first side's letter after that.
part of spelling

// These are `item_name`, `side_name` and `label`, in a form that proofs can work with.
pub spec fn spelled_name(container: [u8], position: [Number]) -> [u8] {
  container + spelled(position)
}

pub spec fn spelled_side(item: [u8], side: Side) -> [u8] { item + side.letter.bytes }

pub spec fn spelled_label(item: [u8], side: Side, take_number: Take) -> [u8] {
  spelled_side(item, side) + spelled_take(take_number)
}

spec fn spelled_take(take_number: Take) -> [u8] {
  if take_number <= 9 { signed_decimal(take_number) } else { spelled_number(take_number) }
}

// Whether this could be a container or an item's name.
pub spec fn is_name(text: [u8]) -> Bool {
  text.has('_') and every at in album_part(text).size..text.size { text[at] is not 'a' | 'b' }
}

// An item's name is well formed if its container is.
pub proof fn item_name_is_name(container: [u8], position: [Number]) {
  require is_name(container)
  claim is_name(spelled_name(container, position))
}

// A label begins with no side's name but its own, unless their albums clash.
pub proof fn label_has_one_side(
  item: [u8],
  side: Side,
  take_number: Take,
  other: [u8],
  other_side: Side,
) {
  require is_item(item), is_item(other), not do_clash(album_part(item), album_part(other))
  require spelled_label(item, side, take_number).starts_with(spelled_side(other, other_side))
  claim item == other and side == other_side

  spec text = spelled_label(item, side, take_number)
  label_is_in_album(item, side, take_number)
  part_is_in_span(text, other)
  if album_part(item) != album_part(other) { span_takes_whole_albums(album_part(other), text) }
  prove album_part(item) == album_part(other)
}

// Whether `text` is one of an item's own labels, or belongs to something that's inside it.
pub spec fn is_part_of(text: [u8], item: [u8]) -> Bool {
  text.starts_with(item) and text.size > item.size and text[item.size] is 'a'..='c'
}

// Numbers are spelled without the letters that end a container, so none ends within a position.
pub proof fn container_ends_before_position(container: [u8], inner: [u8], position: [Number]) {
  require container.last() is some('_' | 'c'), spelled_name(inner, position).starts_with(container)
  claim inner.starts_with(container)
}

// A number takes up to 9 bytes.
pub proof fn name_grows_by_one_number(container: [u8], lower: [Number], position: [Number]) {
  require position.size > 0, position[..position.size - 1].is_prefix_of(lower)
  decreases position.size
  claim spelled_name(container, position).size <= spelled_name(container, lower).size + 9

  if position.size > 1 {
    name_grows_by_one_number(container, lower[1..], position[1..])
  } else {
    fills_its_band(position[0])
  }
}

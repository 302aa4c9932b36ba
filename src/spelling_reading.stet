// Reads labels back. Each reader ends by spelling what it read, and comparing that with its input,
// so it accepts no other way of writing a label, such as `q05` for `p5`.
part of spelling

// The reverse of `label`, which leaves the item's name unread.
pub fn read_label(text: Str) -> (Text, Side, Take)? {
  claim if result is some((item, side, take_number)) {
    text.bytes == spelled_label(item, side, take_number)
  }

  at = try text.bytes.find_last_where(c => c is 'a' | 'b')
  item = try text.slice(0, at)
  side: Side = if text[at] == 'a' { :front } else { :back }
  rest = text.bytes[at + 1..]
  take_number = try Take.of(rest.parse_digits(10) else try read_number(rest))
  if label(item, side, take_number) == text { (item, side, take_number) } else { none }
}

// The reverse of `item_name`. The container is an album's, or else has a name that's left unread.
pub fn read_item_name(name: Str) -> (Text, Position)? {
  claim if result is some((container, position)) {
    name.bytes == spelled_name(container, position)
      and position.size > 0
      and (container.ends_with("c") or (container.ends_with("_") and is_name(container)))
  }

  start = 1 + try name.bytes.find_last_where(c => c is '_' | 'c')
  container = try name.slice(0, start)
  if container.strip_suffix("_") is some(album) and not is_album(album) { return none }

  var position: Position = [], at = start
  while at < name.size {
    end = name.bytes.skip(at + 1, decimal_digits)
    position.push(try read_number(name.bytes[at..end]))
    at = end
  }

  if position.is_empty() or item_name(container, position) != name { return none }
  (container, position)
}

// The reverse of `item_container`. It's none for an album's container.
pub fn holder_of(container: Str) -> Str? { container.strip_suffix(contents_letter) }

const decimal_digits = ascii_set("0123456789")

fn read_number(text: [u8]) -> Number? {
  if not 2 <= text.size <= 9 { return none }
  value = try text[1..].parse_digits(10)
  Number.of(if text[0] < 'p' { value - 10.pow(text.size - 1) } else { value })
}

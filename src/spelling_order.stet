// The lemmas on how spellings sort, from which catalog_order.stet proves that the text order of
// labels is the reading order. In each claim, `x` and `y` stand for whatever follows in two file
// names, such as the rest of a label and ".tif".
part of spelling

pub proof fn names_sort_by_position(container: [u8], a: [Number], b: [Number]) {
  claim spelled_name(container, a).less(spelled_name(container, b)) == is_before(a, b)

  if is_before(a, b) { positions_sort(container, a, b, "a", []) }
  if is_before(b, a) { positions_sort(container, b, a, "a", []) }
}

// What belongs to two items of one container sorts as their names do.
pub proof fn parts_sort_as_items(container: [u8], a: [Number], b: [Number], x: [u8], y: [u8]) {
  spec first = spelled_name(container, a)
  spec second = spelled_name(container, b)
  claim if first.less(second) and is_part_of(x, first) and y.starts_with(second) { x.less(y) }

  names_sort_by_position(container, a, b)
  if is_before(a, b) and is_part_of(x, first) and y.starts_with(second) {
    positions_sort(container, a, b, x[first.size..], y[second.size..])
  }
}

pub proof fn spelled_takes_sort(item: [u8], side: Side, a: Take, b: Take, x: [u8], y: [u8]) {
  spec first = spelled_label(item, side, a) + x
  spec second = spelled_label(item, side, b) + y
  claim if a < b { first.less(second) }

  if a >= b { return }
  spec start = spelled_side(item, side)
  if a > 9 { numbers_sort(start, a, b, x, y) } else { less_past(first, second, start.size) }
}

// The texts that begin with `start` sort next to each other.
pub proof fn prefix_is_shared(start: [u8], first: [u8], middle: [u8], last: [u8]) {
  require first.starts_with(start), last.starts_with(start), first.less(middle), middle.less(last)
  claim middle.starts_with(start)

  if middle.starts_with(start) { return }

  // Otherwise it would be on the same side of both.
  sorts_as_its_prefix(start, first, middle)
  sorts_as_its_prefix(start, last, middle)
}

// Against a text that doesn't begin with `start`, one that does sorts just as `start` would.
pub proof fn sorts_as_its_prefix(start: [u8], text: [u8], other: [u8]) {
  require text.starts_with(start), not other.starts_with(start)
  claim other.less(text) == other.less(start)
}

pub proof fn first_difference_decides(a: [u8], b: [u8], x: [u8], y: [u8]) {
  require a.less(b), not b.starts_with(a)
  claim (a + x).less(b + y)
}

spec fn spelled_number(number: Number) -> [u8] {
  claim result.size >= 1 and result[0] > 'c'
  claim result[0] <= 'w'

  band = band_of(number)
  band.letter.bytes + zero_padded(number + band.offset, band.digits)
}

spec fn spelled(position: [Number]) -> [u8] {
  first = position.first() else return []
  spelled_number(first) + spelled(position[1..])
}

proof fn spelled_one_more(position: [Number], size: Int) {
  require 0 <= size < position.size

  claim spelled(position[..size + 1]) == spelled(position[..size]) + spelled_number(position[size])

  if size > 0 { spelled_one_more(position[1..], size - 1) }
}

proof fn positions_sort(start: [u8], earlier: [Number], later: [Number], x: [u8], y: [u8]) {
  require is_before(earlier, later), x.size > 0, x[0] <= 'c'
  decreases earlier.size

  claim (start + spelled(earlier) + x).less(start + spelled(later) + y)

  if earlier.size == 0 { return }
  if earlier[0] == later[0] {
    positions_sort(start + spelled_number(earlier[0]), earlier[1..], later[1..], x, y)
  } else {
    numbers_sort(start, earlier[0], later[0], spelled(earlier[1..]) + x, spelled(later[1..]) + y)
  }
}

proof fn numbers_sort(start: [u8], lower: Number, higher: Number, x: [u8], y: [u8]) {
  require lower < higher

  claim (start + spelled_number(lower) + x).less(start + spelled_number(higher) + y)

  spec low = band_of(lower)
  spec high = band_of(higher)

  // Between bands the letter decides, and within one the digits do.
  bands_rise(lower, higher)
  if low == high {
    fills_its_band(lower)
    fills_its_band(higher)
    digits_sort(
      start + low.letter.bytes,
      zero_padded(lower + low.offset, low.digits),
      zero_padded(higher + low.offset, low.digits),
      x,
      y,
    )
  }
}

proof fn bands_rise(lower: Number, higher: Number) {
  require lower < higher

  spec low = band_of(lower)
  spec high = band_of(higher)
  claim low.letter.size == 1 and high.letter.size == 1
  claim low == high or low.letter[0] < high.letter[0]
}

proof fn fills_its_band(number: Number) {
  spec band = band_of(number)
  spec digits = zero_padded(number + band.offset, band.digits)
  claim digits.size == band.digits and are_digits(digits)
  claim value_of_digits(digits, 10) == number + band.offset

  number_reads_back(number + band.offset, band.digits)
}

spec fn are_digits(text: [u8]) -> Bool {
  every c in text { '0' <= c <= '9' }
}

proof fn digits_sort(start: [u8], a: [u8], b: [u8], x: [u8], y: [u8]) {
  require a.size == b.size, are_digits(a), are_digits(b)
  require value_of_digits(a, 10) < value_of_digits(b, 10)
  decreases a.size

  claim (start + a + x).less(start + b + y)

  spec last = a.size - 1
  if value_of_digits(a[..last], 10) < value_of_digits(b[..last], 10) {
    digits_sort(start, a[..last], b[..last], [a[last]] + x, [b[last]] + y)
  } else {
    same_value_same_digits(a[..last], b[..last])
  }
}

proof fn same_value_same_digits(a: [u8], b: [u8]) {
  require a.size == b.size, are_digits(a), are_digits(b)
  require value_of_digits(a, 10) == value_of_digits(b, 10)

  claim a == b

  if a.size > 0 { same_value_same_digits(a[..a.size - 1], b[..b.size - 1]) }
}

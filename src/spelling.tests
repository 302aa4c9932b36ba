expect label(item_name(album_container("smith"), [12, 1]), :front, 1) == "smith_q12p1a1"
expect label("a_p1", :back, 9) == "a_p1b9" and label("a_p1", :back, 10) == "a_p1bq10"
expect item_name("", [0, 9, 10, 100, max_number]) == "p0p9q10r100w99999999"
expect item_name("", [-1, -10, -11, -100, -101, min_number]) == "k9k0j89j00i899d00000000"

test "numbers sort as text where their length changes" {
  number = each(-1, 1) * 10.pow(each(0..=8)) + each(-2..=1)
  if Number.of(number) is some(lower) and Number.of(number + 1) is some(higher) {
    expect spell_number(lower) + "z" < spell_number(higher)
  }
}

test "an album's name is safe in a file name, whatever the file system" {
  expect is_album(each("a", "1987-12", "1987.12.3", "a.", "ph_2004_17", "a__", "x".repeat(40)))
  expect not is_album(each("", "Smith", "_a", ".a", "..", "a/b", "-rf", "é", "x".repeat(41)))
}

test "a label is in its album's span" (first: Number, rest: Position, side: Side) {
  position: Position = [each(first, min_number, max_number)] + each(rest, [max_number])
  text = label(item_name("abc-1_", position), side, 1)
  expect album_of(text) == "abc-1" and span_start("abc-1") <= text < span_end("abc-1")
}

test "a label reads back" (first: Number, rest: Position, side: Side, take_number: Take) {
  container = each("abc-1_", "abc-1_p1c", "a.b_c_", "a_p1c__p1c")
  position: Position = [first] + rest
  name = item_name(container, position)
  expect read_item_name(name) == (container, position)
  expect read_label(label(name, side, take_number)) == (name, side, take_number)
}

test "numbers read back where their length changes" {
  number = Number.of(each(-1, 1) * 10.pow(each(0..=8)) + each(-2..=1)) else return
  expect read_number(spell_number(number)) == number
}

test "a side or a take that's spelled another way isn't read" {
  ending = each("", "a", "a0", "a01", "a10", "ap5", "aq05", "ak9", "A1", "c1", "a1 ", "ax100000000")
  expect read_label("z_p1{ending}") is none
}

test "a position that's spelled another way isn't read" {
  zeros = "0".repeat(30)
  position =
    each("", "1", "p", "p10", "q05", "q5", "l9", "o1", "j90", "P1", "p-1", "pé", "k{zeros}")
  expect read_item_name("z_{position}") is none
}

expect read_item_name(each("p1", "_p1", "Z_p1", "-z_p1", "_z_p1")) is none

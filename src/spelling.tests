expect label(item_name(album_container("smith"), [12, 1]), :front, 1) == "smith_q12p1a1"
expect label("a_p1", :back, 9) == "a_p1b9" and label("a_p1", :back, 10) == "a_p1bq10"
expect item_name("", [0, 9, 10, 100, max_number]) == "p0p9q10r100w99999999"
expect item_name("", [-1, -10, -11, -100, -101, min_number]) == "k9k0j89j00i899d00000000"

test "numbers sort as text where their length changes" {
  number = each(-1, 1) * 10.pow(each(0..=8)) + each(-2..=1)
  if Number.of(number) is some(lower) and Number.of(number + 1) is some(higher) {
    expect spell_number(lower) + "z" < spell_number(higher)
  }
}

test "an album's name is safe in a file name, whatever the file system" {
  expect is_album(each("a", "1987-12", "x".repeat(40)))
  expect not is_album(each("", "Smith", "a_b", "a.b", "a/b", "-rf", "é", "x".repeat(41)))
}

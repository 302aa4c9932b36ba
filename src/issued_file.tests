import ./picks { one_of, text_of }

fn texts_in(contents: [u8], on_record: Catalog = Catalog.new()) -> List<Text> {
  IssuedFile(copy contents).into_labels(on_record).map(label => label.text)
}

expect texts_in("") fails NoLabels {}
expect texts_in("\u{feff} \r\n\t\n") fails NoLabels {}
expect texts_in("\u{feff}a_p1a1.tif\r\n") == ["a_p1a1"]
expect texts_in("\nb-2_p1b1\r\n\r\n \t\na_p1a1.tif\nb-2_p1b1") == ["b-2_p1b1", "a_p1a1", "b-2_p1b1"]
expect texts_in("1987.12.3_p3b1.tif") == ["1987.12.3_p3b1"]

test "an ending begins with anything but a letter or a digit" {
  for ending in ["", ".tif", "_raw.dng", "-2.tif", " copy é.jpg", "_p2a1", "–x", "\0"] {
    for album in [
      "a",
      "ph_2004_17",
      "a_p1",
      "a_p1a1x",
      "a_raw.",
      "_".repeat(39).pad_start(40, 'a'),
    ] {
      expect texts_in("{album}_p1aq10{ending}") == ["{album}_p1aq10"]
    }
  }

  expect texts_in("a_p1a1_caf".bytes + [0xe9]) == ["a_p1a1"]
  expect texts_in("a_p1a1{each("x", "X", "0", "é", "٣")}.tif") fails BadLine { number: 1, .. }
}

test "a line is bad unless it begins with a label" {
  text = each(
    "Thumbs.db",
    "smith_p10a1.tif",
    "smith_q05a1.tif",
    "smith_p9a0.tif",
    "Smith_p9a1.tif",
    "scans/smith_p9a1.tif",
    " smith_p9a1.tif",
    "._smith_p9a1.tif",
    "smith_",
    "ph_2004_17.tif",
    "ph_2004_17_p1a1x.tif",
    "_ph_p1a1.tif",
    "a{"_".repeat(40)}_p1a1.tif",
  )
  expect texts_in("smith_p9a1.tif\r\n\r\n{text}\r\nalso bad") fails e
    and e is BadLine(bad)
    and bad == BadLine { number: 3, text, fault: :no_label }
}

test "a take above 9,999 has to be on record" {
  expect texts_in("a_p1as9999") == ["a_p1as9999"]

  var on_record = Catalog.new()
  on_record.put_on_record(label_of("a_p1at10000") else panic("it's a label"))
  expect texts_in("a_p1at10000.tif", on_record) == ["a_p1at10000"]

  text = each("a_p1at10001", "a_p1bt10000", "a_p1aw99999999")
  expect texts_in("a_p1at10000\n{text}\nThumbs.db", on_record) fails e
    and e is BadLine(bad)
    and bad == BadLine { number: 2, text, fault: :take_too_high }
}

test "a second check goes on past the line that stopped the first" {
  var file = IssuedFile(copy "a_p1a1\n\na_p1at10000\nb_p1a1".bytes), on_record = Catalog.new()
  expect file.check(on_record) fails BadLine { number: 3, .. }

  on_record.put_on_record(label_of("a_p1at10000") else panic("it's a label"))
  expect file.into_labels(on_record).map(label => label.text) == ["a_p1a1", "a_p1at10000", "b_p1a1"]
}

test "an album can't clash with one on an earlier line, or on record" {
  (first, second) = each(("a", "a_p2"), ("a_p2", "a"), ("a_1", "a_1_k_2"), ("a_p_q", "a_p"))
  text = "{second}_p1a1.tif"
  expect texts_in("{first}_p1a1\nb_p1a1\n{first}_p2a1\n{text}\nThumbs.db") fails e
    and e is BadLine(bad)
    and bad == BadLine { number: 4, text, fault: :album_clash }

  var on_record = Catalog.new()
  on_record.put_on_record(label_of("{first}_p1a1") else panic("it's a label"))
  expect texts_in("{text}\n{first}_p1a1", on_record) fails e
    and e is BadLine(bad)
    and bad == BadLine { number: 1, text, fault: :album_clash }
}

expect texts_in("a_p1_p1a1\na_p2_p1a1\na_1_p1a1\na_p1_1_p1a1\na_x_p1a1").size == 5

// Pieces of labels, and some that are just outside what's allowed.
const pieces: List<Text> = [
  "z_", "z_p1", "p1", "k9", "q10", "j00", "w99999999", "c", "a1", "b2", "a", "0", "9", "_", ".",
  "é",
]

test "a line is either bad or has a label that can be put on record" (picks: List<u8>) {
  line = "z_" + text_of(pieces, picks) + each("", "p1a1")
  labels = IssuedFile(copy line.bytes).into_labels(Catalog.new()) catch _ { return }
  var on_record = Catalog.new()
  on_record.put_on_record(labels[0])
  expect on_record.has(labels[0]) and line.starts_with(labels[0].text)
}

// ## No label goes unread

data Scan { album: u8, label: u8, ending: u8, separator: u8? }

test "however its names are parted, a list gives every label or is refused" (
  first: Scan,
  others: List<Scan>,
) {
  var contents = List<u8>(), labels = List<Text>(), has_one_on_each_line = true
  for at, scan in [first] + others {
    album = one_of(["a", "1987.12.", "ph_2004_17", "x".pad_end(40, '_')], scan.album)
    label = "{album}_" + one_of(["p1a1", "k9q10b2", "p2cp1aq10"], scan.label)
    if at > 0 {
      separator = scan.separator else '\n'
      contents.push(separator)
      if separator != '\n' { has_one_on_each_line = false }
    }

    contents.extend(label + one_of([".tif", "_raw.dng", ":-", " é", "_p9a1.tif\r"], scan.ending))
    labels.push(label)
  }

  if has_one_on_each_line {
    expect texts_in(contents) == labels
  } else {
    expect texts_in(contents) fails BadLine { .. }
  }
}

// This is the rule as the owner gave it, tried on every part of the ending.
fn holds_a_label(ending: Str) -> Bool {
  chars = ending.char_list()
  for start in 0..chars.size {
    var part = ""
    for end in start..chars.size {
      part.push_char(chars[end])
      runs_on =
        chars.get(end + 1) is some(next) and (unicode.is_letter(next) or unicode.is_digit(next))
      if not runs_on and catalog.read_label(part) is not none { return true }
    }
  }

  false
}

const ending_pieces: List<Text> = [
  "_p1a1",
  "_p1a1",
  "_k9cp1bq10",
  "_p1",
  "_",
  ".",
  "-",
  " ",
  "x",
  "7",
  "X",
  "é",
  "–",
  "-".repeat(38),
]

test "a line is bad just if its ending holds a whole label" (picks: List<u8>) {
  ending = each(".", "_", " ") + text_of(ending_pieces, picks.first_items(8))
  if holds_a_label(ending) {
    expect texts_in("a_p1a1{ending}") fails BadLine { number: 1, .. }
  } else {
    expect texts_in("a_p1a1{ending}") == ["a_p1a1"]
  }
}

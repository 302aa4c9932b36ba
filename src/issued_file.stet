// Reads the file that --issued names. It's the owner's list of file names, each of which begins
// with a label that was issued, and has nothing to do with the `list` request.
import unicode
import ./catalog { Catalog, Label }
import ./spelling

// A take brings in all the earlier ones, so a mistyped one could add millions.
const max_new_take = 9_999

// Some Windows programs begin a text file with this.
const byte_order_mark = "\u{feff}"

pub table Fault | explanation: LogLine {
  no_label      | "doesn't begin with a label"
  second_label  | "has a second label in its ending. Put one name on each line"
  take_too_high | "has a take above 9,999 that isn't on record"
  album_clash   | "has an album that clashes with one on record, or on an earlier line"
}

// Whether the same line could be fine with other labels on record.
pub fn Fault.depends_on_record(self) -> Bool { self is :take_too_high | :album_clash }

// Lines count from 1, and blank ones count too.
pub data BadLine { number: Int, text: Text, fault: Fault }

pub BadLine is Shown {
  fn text(self) -> LogLine { "line {@number} {@fault.explanation}: {@text}" }
}

// The list is empty or blank, as when whatever made it found no scans.
pub data NoLabels {}

pub NoLabels is Shown {
  fn text(self) -> LogLine { "the list has no labels" }
}

// A start checks the file twice, so each label is kept once it has been read.
pub type IssuedFile { contents: List<u8>, labels: List<Label> = [] }

pub fn IssuedFile.new(take contents: List<u8>) -> IssuedFile { IssuedFile { contents } }

// Fails at the first bad line.
pub fn IssuedFile.check(edit self, on_record: Catalog) fails BadLine | NoLabels {
  var albums = AlbumsSoFar {}, number = 0, checked = 0
  for line in (@contents.strip_prefix(byte_order_mark) else @contents).split('\n') {
    number += 1
    if line.trim().is_empty() { continue }
    if checked == @labels.size { @labels.push(read_line(number, line)) }

    label = @labels[checked]
    if label.take_number() > max_new_take and not on_record.has(label) {
      fail bad_line(number, line, :take_too_high)
    }

    if not albums.add(label.album(), on_record) { fail bad_line(number, line, :album_clash) }
    checked += 1
  }

  if @labels.is_empty() { fail NoLabels {} }
}

// Returns the label of each line that isn't blank, if the file passes its check.
pub fn IssuedFile.into_labels(take self, on_record: Catalog) -> List<Label>
    fails BadLine | NoLabels {
  claim if succeeds { not result.is_empty() }

  @check(on_record)
  @labels
}

fn read_line(number: Int, line: [u8]) -> Label fails BadLine {
  label = label_of(line) else fail bad_line(number, line, :no_label)
  if holds_label(line[label.text.size..]) { fail bad_line(number, line, :second_label) }
  label
}

fn bad_line(number: Int, line: [u8], fault: Fault) -> BadLine {
  BadLine { number, text: line.trim_end().utf8_lossy(), fault }
}

// The albums of the lines so far, and those in whose spans their labels would sort.
data AlbumsSoFar { names: Set<Text> = Set(), around: Set<Text> = Set() }

// Returns false if the album clashes with one of these, or with one that's on record.
fn AlbumsSoFar.add(edit self, album: Str, on_record: Catalog) -> Bool {
  if @names.has(album) { return true }
  around = spelling.albums_around(album)
  if @around.has(album) or around.any(outer => @names.has(outer)) { return false }
  if on_record.clashes_with(album) { return false }

  @names.add(album)
  @around.extend(around)
  true
}

const letters_and_digits = ascii_set_where(c => c.is_letter() or c.is_digit())

// Both an album and an ending may have underscores, so this takes the first one that leads to a
// label. That's never within the album, since no album's name may read as a label.
pub fn label_of(file_name: [u8]) -> Label? {
  for at, byte in file_name.first_items(spelling.max_album_size + 1) {
    if byte == '_' and label_with_album(file_name, at) is some(label) { return label }
  }

  none
}

// Whether a whole label begins anywhere in a line's ending. If one does, so does one whose album is
// cut down to start at its last letter or digit, so only those are tried.
fn holds_label(ending: [u8]) -> Bool {
  var album_start: Size? = none
  for at, byte in ending {
    if letters_and_digits.has(byte) { album_start = at }
    start = album_start else continue
    if byte != '_' or at - start > spelling.max_album_size { continue }
    if label_with_album(ending[start..], at - start) is not none { return true }
  }

  false
}

// A file name's ending needn't be UTF-8. The CR of a Windows line ending is just part of it.
fn label_with_album(file_name: [u8], album_size: Size) -> Label? {
  end = file_name.skip(album_size + 1, letters_and_digits)
  if file_name.decode_char(end) is some((next, _)) {
    if unicode.is_letter(next) or unicode.is_digit(next) { return none }
  }

  catalog.read_label(try file_name[..end].utf8())
}

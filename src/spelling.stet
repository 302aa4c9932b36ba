// How labels are spelled, so that their order as plain text is the reading order.
//
//     smith_q12p1a1
//     smith_           the album
//           q12p1      the item's position, which is 12.1
//                a1    its front, first take
//
// Issued labels are permanent, so nothing here may ever change how one is spelled.
part spelling_albums, spelling_order, spelling_reading, spelling_shape

pub const max_number = 99_999_999
pub const min_number = -100_000_000

pub type Number = Int where min_number <= it <= max_number

// A side's original is take 1, and its retakes count on from there.
pub type Take = Int where 1 <= it <= max_number

// An item's place among those beside it. Positions are ordered like section numbers, so 12.1 is
// between 12 and 13, and 12.0 and 12.-1 are between 12 and 12.1.
pub type Position = List<Number>

pub spec fn is_before(a: [Number], b: [Number]) -> Bool {
  if a.size == 0 or b.size == 0 { return b.size > 0 }
  if a[0] == b[0] { is_before(a[1..], b[1..]) } else { a[0] < b[0] }
}

// These letters sort ahead of any number's. So an item's own images come before an item whose
// position merely begins with its own.
pub table Side | letter: Str {
  front        | "a"
  back         | "b"
}

// What's inside an item follows its back, and so never parts the two sides.
const contents_letter = "c"

pub const max_album_size = 40

// A name that's spelled as an album's may be. That isn't enough for a station to use it, since it
// mustn't read as a label either. `protocol.parse_album` has both rules. The second can't be part
// of this type, since what reads as a label depends on the first.
pub type Album = Text where is_album(it)

// A name can't begin with punctuation, which would hide its files or make them look like options.
fn is_album(text: Str) -> Bool {
  1 <= text.size <= max_album_size
    and text[0] is 'a'..='z' | '0'..='9'
    and text.bytes.all(c => c is 'a'..='z' | '0'..='9' | '-' | '.' | '_')
}

// Each number begins with a letter that gives its sign and its count of digits, so that 9 (p9)
// sorts before 10 (q10). A negative number's digits count up from the lowest number of that length.
// The letters l and o are left out, since they look like digits.
data Band { letter: Str, digits: Size, offset: Size = 0 }

table band_of(number: Number) -> Band {
  -100_000_000..=-10_000_001 => Band { letter: "d", digits: 8, offset: 100_000_000 }
  -10_000_000..=-1_000_001   => Band { letter: "e", digits: 7, offset: 10_000_000 }
  -1_000_000..=-100_001      => Band { letter: "f", digits: 6, offset: 1_000_000 }
  -100_000..=-10_001         => Band { letter: "g", digits: 5, offset: 100_000 }
  -10_000..=-1_001           => Band { letter: "h", digits: 4, offset: 10_000 }
  -1_000..=-101              => Band { letter: "i", digits: 3, offset: 1_000 }
  -100..=-11                 => Band { letter: "j", digits: 2, offset: 100 }
  -10..=-1                   => Band { letter: "k", digits: 1, offset: 10 }
  0..=9                      => Band { letter: "p", digits: 1 }
  10..=99                    => Band { letter: "q", digits: 2 }
  100..=999                  => Band { letter: "r", digits: 3 }
  1_000..=9_999              => Band { letter: "s", digits: 4 }
  10_000..=99_999            => Band { letter: "t", digits: 5 }
  100_000..=999_999          => Band { letter: "u", digits: 6 }
  1_000_000..=9_999_999      => Band { letter: "v", digits: 7 }
  else                       => Band { letter: "w", digits: 8 }
}

fn spell_number(number: Number) -> Text {
  claim result.bytes == spelled_number(number)

  band = band_of(number)
  "{band.letter}{(number + band.offset).zero_pad(band.digits)}"
}

// A container is what an item lies in. It's written as the text that all of its labels begin with.
pub fn album_container(album: Str) -> Text { "{album}_" }

// Returns the album of a label or of an item's name.
pub fn album_of(name: Str) -> Str {
  claim result.bytes == album_part(name)

  name.cut_last('_').0
}

// An album's span is where its labels can sort. It starts at the lowest number's front, and ends
// past the highest number and any letter that can follow it.
pub fn span_start(album: Str) -> Text { "{album}_d00000000a" }

pub fn span_end(album: Str) -> Text { "{album}_w99999999x" }

// Returns the albums in whose spans this one's labels would sort, such as smith for smith_p2.
pub fn albums_around(album: Str) -> List<Text> {
  claim every outer in result { is_in_span(album.bytes + "_", outer) }
  claim every size in 0..album.size {
    if is_in_span(album.bytes + "_", album.bytes[..size]) {
      any outer in result { outer.bytes == album.bytes[..size] }
    }
  }

  container = album_container(album)
  var albums = List<Text>()
  for at, byte in album.bytes {
    if byte != '_' { continue }
    outer = album[..at]
    if span_start(outer) <= container < span_end(outer) { albums.push(outer) }
  }

  albums
}

pub fn item_container(item: Str) -> Text { "{item}{contents_letter}" }

// Returns the text that all of an item's labels begin with.
pub fn item_name(container: Str, position: [Number]) -> Text {
  claim result.bytes == spelled_name(container, position)

  var name: Text = container
  for at, number in position {
    proof spelled_one_more(position, at)
    name.add(spell_number(number))
  }

  name
}

// Returns the text that the labels of every take of one side begin with.
pub fn side_name(item: Str, side: Side) -> Text { "{item}{side.letter}" }

// The first nine takes need no letter, since digits sort before letters.
pub fn label(item: Str, side: Side, take_number: Take) -> Text {
  claim result.starts_with(side_name(item, side))
  claim result.bytes == spelled_label(item, side, take_number)

  side_name(item, side) + if take_number <= 9 { "{take_number}" } else { spell_number(take_number) }
}

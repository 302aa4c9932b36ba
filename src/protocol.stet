// Requests and replies, which are one datagram of words each. README.md describes them.
import ./catalog { Batch, BatchSize, ExcerptSize, Place }
import ./issued_file
import ./refusal { Answer, Refusal }
import ./spelling { Album }

pub const max_request_size = 512

// A station's name, or its id for a request.
pub type Word = Text where is_word(it)

fn is_word(text: Str) -> Bool {
  1 <= text.size <= 64 and text.bytes.all(c => c is 'A'..='Z' | 'a'..='z' | '0'..='9' | '-')
}

// This begins a request and its reply.
pub data Header { station: Word, id: Word }

pub data Message { header: Header, words: List<Text> }

pub type Request = command(Command) | query(Query)

// A command issues labels, or changes which of them stand. It's saved in its receipt.
pub type Command =
  | insert(Place, Batch)
  | add_back(Text)
  | retake(Text)
  | withdraw(List<Text>)
  | reinstate(List<Text>)

pub type Query =
  | neighbors(Text)
  | position(Text)
  | page(Album, Size)
  | list(Album, Text?, ExcerptSize)

// Returns none for a datagram that mustn't be answered. That includes a reply, since two servers
// that answered each other's errors would never stop.
pub fn read_message(datagram: [u8]) -> Message? {
  words = (try datagram.utf8()).words().list()
  [station, id, verb, ..] = words[..] else return none
  if verb is "ok" | "error" { return none }

  header = Header { station: try Word.of(station), id: try Word.of(id) }
  Message { header, words: words[2..].map(word => copy word) }
}

pub fn parse(words: [Text]) -> Request fails Refusal {
  match words {
    ["neighbors", label] => :query(:neighbors(label))
    ["position", label] => :query(:position(label))
    ["page", album, number] => {
      // A number that's too large to hold is past any album's last page.
      :query(:page(parse_album(album), number.parse_size_clamped() else fail :bad_arguments))
    }
    ["list", album, "-", count] =>
      :query(:list(parse_album(album), none, parse_excerpt_size(count)))
    ["list", album, after, count] =>
      :query(:list(parse_album(album), after, parse_excerpt_size(count)))
    ["neighbors" | "position" | "page" | "list", ..] => fail :bad_arguments
    else => :command(parse_command(words))
  }
}

fn parse_command(words: [Text]) -> Command fails Refusal {
  match words {
    ["append", album, size, sides] => :insert(:end_of(parse_album(album)), parse_batch(size, sides))
    ["after", label, size, sides] => :insert(:after(label), parse_batch(size, sides))
    ["before", label, size, sides] => :insert(:before(label), parse_batch(size, sides))
    ["inside", label, size, sides] => :insert(:inside(label), parse_batch(size, sides))
    ["back", label] => :add_back(label)
    ["retake", label] => :retake(label)
    ["withdraw", _, ..] => :withdraw(copy words[1..])
    ["reinstate", _, ..] => :reinstate(copy words[1..])
    ["append" | "after" | "before" | "inside" | "back" | "retake" | "withdraw" | "reinstate", ..] =>
      fail :bad_arguments
    else => fail :unknown_command
  }
}

// This decides which names are allowed. One that is may still be refused by `Catalog.clashes_with`.
fn parse_album(word: Str) -> Album fails Refusal {
  album = Album.of(word) else fail :bad_arguments
  if reads_as_label(album) { fail :bad_arguments }
  album
}

// In an --issued file, the scans of an album named smith_p1a1 would be taken for that label's.
fn reads_as_label(album: Album) -> Bool { issued_file.label_of(album) is not none }

fn parse_excerpt_size(word: Str) -> ExcerptSize fails Refusal {
  ExcerptSize.of(word.parse_digits(10) else fail :bad_arguments) else fail :bad_arguments
}

fn parse_batch(size: Str, sides: Str) -> Batch fails Refusal {
  count = size.parse_digits(10) else fail :bad_arguments
  if sides is not "1" | "2" { fail :bad_arguments }
  Batch { size: BatchSize.of(count) else fail :bad_arguments, has_backs: sides == "2" }
}

pub fn Header.reply(self, answer: Answer) -> Text {
  match answer {
    :ok(words) => "{@station} {@id} ok {words.join(" ")}\n"
    :refused(refusal) => "{@station} {@id} error {refusal.name}\n"
  }
}

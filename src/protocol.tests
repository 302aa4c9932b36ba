import ./picks { one_of, text_of }

// Words that requests are made of, and some that are just outside what's allowed.
const vocabulary: List<Text> = [
  "append", "after", "before", "inside", "back", "retake", "neighbors", "position", "ok", "error",
  "withdraw", "reinstate", "page", "list", "-",
  "a", "a_p1a1", "0", "1", "2", "100", "101", "-1", "99999999999999999999", "é", "\0",
]

test "any words get a reply that another server would ignore" (picks: List<u8>) {
  words = picks.map(pick => one_of(vocabulary, pick))
  message = read_message("cam1 1 {words.join(" ")}") else return
  answer = {
    _ = parse(message.words)
    Answer.ok(message.words)
  } catch refusal {
    Answer.refused(refusal)
  }

  expect read_message(message.header.reply(answer)) is none
}

test "a datagram is answered only if it begins with its reply's header" (datagram: List<u8>) {
  message = read_message(datagram) else return
  expect datagram.trim_start().starts_with(message.header.station)
}

test "a station's name and a request's id have up to 64 characters" {
  longest = "x".repeat(64)
  expect read_message("{longest} {longest} position a") is not none
  expect read_message(each("{longest}x 1".bytes, "cam1 {longest}x".bytes, "Cäm1 1") + " position a")
    is none
}

const word_characters = "ABCDEFGHIJKLMNOPQRSTUVWXYZabcdefghijklmnopqrstuvwxyz0123456789-"

test "a station and an id may have any letter, digit or hyphen, and the reply repeats them" {
  byte = u8(each(0..128))
  if byte.is_space() { return }

  word = "{Char(byte)}x{Char(byte)}"
  header = each("{word} 1", "cam1 {word}")
  message = read_message("{header} position a")
  if word_characters.has(byte) {
    expect message is some(it) and it.header.reply(:ok(["1", "1"])) == "{header} ok 1 1\n"
  } else {
    expect message is none
  }
}

test "a name that reads as a label is malformed" {
  album = each("a_p1a1", "a_p1a1_2", "a_p1a1.old", "a_p1a1-2", "ph_2004_17_k9cp1bq10_x")
  request = each("append {album} 1 1", "page {album} 1", "list {album} - 1")
  expect parse(request.words().map(word => copy word)) fails :bad_arguments
}

const name_pieces: List<Text> = ["_", "_p1", "_p1a1", "p1", "a1", "b", "c", "0", ".", "-", "x"]

test "a list finds the label of any album that's allowed, whatever the ending" (picks: List<u8>) {
  name = "a" + text_of(name_pieces, picks.first_items(7))
  album = parse_album(name) catch _ { return }
  for ending in ["", ".tif", "_raw.dng", "_p2a1.tif"] {
    expect issued_file.label_of("{album}_p1b2{ending}")?.text == "{album}_p1b2"
  }
}

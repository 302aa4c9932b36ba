// Scenes of --issued. data_folder.tests has the lists that meet a crash or a disk fault.
import server/scenarios { kill, send_sigterm, set_disk_fault, start, wait_for, write_file }
import ./picks { one_of }
import ./scene {
  ask, ask_as, back_up, expect_replies, launch, refused_start, refused_untouched, restore,
  start_with, start_with_list, wait_until_listening, with_empty_disk, with_one_label_backed_up,
  with_server, with_two_leaves,
}

with scenarios
with scene.FreshIds = scene.Counter {}

// ## Restoring a backup

test "the labels that a backup lacks are put on record for good from their file names" {
  with_server(() => {
    first_answer = "ok smith_p1a1 smith_p1b1 smith_p2a1 smith_p2b1"
    expect ask_as("cam1", 1, "append smith 2 2") == first_answer
    backup = back_up()
    start([])
    expect_replies([
      "append smith 1 2 => ok smith_p3a1 smith_p3b1",
      "retake smith_p1a1 => ok smith_p1a2",
    ])

    restore(backup)
    files: List<Text> = ["smith_p3b1_raw.dng", "smith_p1a1.tif", "smith_p3a1.tif", "smith_p1a2.tif"]
    expect start_with_list(files) == "added 3 labels"
    expect_replies([
      "append smith 1 2 => ok smith_p4a1 smith_p4b1",
      "retake smith_p1a1 => ok smith_p1a3",
      "position smith_p3b1 => ok 6 8",
      "cam1 1: append smith 2 2 => {first_answer}",
    ])

    kill()
    start_with([])
    expect ask("position smith_p3b1") == "ok 6 8"
    expect start_with_list(files) == "added 0 labels"
    expect ask("position smith_p3b1") == "ok 6 8"
  })
}

test "a restore forgets what was withdrawn or reinstated since the backup, whatever is listed" {
  with_two_leaves(() => {
    expect ask("withdraw a_p1a1") == "ok 1"
    backup = back_up()
    start([])
    expect_replies([
      "append a 1 1 => ok a_p3a1",
      "reinstate a_p1a1 => ok 1",
      "withdraw a_p2a1 a_p3a1 => ok 2",
    ])

    // The entries of a list can be given as they are.
    restore(backup)
    expect start_with_list(["a_p1a1:1", "a_p2a1:-", "a_p3a1:-"]) == "added 1 label"
    expect ask("list a - 9") == "ok end a_p1a1:- a_p2a1:1 a_p3a1:2"
  })
}

test "with no backup at all, --new starts from the list" {
  with_empty_disk(() => {
    expect start_with_list(["jones_p2cp1b3.tif"], ["--new"]) == "new album jones\nadded 5 labels"
    expect_replies([
      "position jones_p2cp1b3 => ok 3 3",
      "retake jones_p2cp1b1 => ok jones_p2cp1b4",
      "append jones 1 1 => ok jones_p3a1",
      "position jones_p1a1 => error unknown_label",
    ])
  })
}

test "listed labels can use up an album's first and last numbers, and no_room is remembered" {
  with_empty_disk(() => {
    _ = start_with_list(["smith_d00000000a1.tif", "smith_w99999999a1.tif"], ["--new"])
    expect_replies([
      "cam1 1: append smith 1 1 => error no_room",
      "before smith_d00000000a1 1 1 => error no_room",
      "after smith_w99999999a1 1 1 => error no_room",
      "after smith_d00000000a1 1 1 => ok smith_d00000000p1a1",
      "inside smith_w99999999a1 1 1 => ok smith_w99999999cp1a1",
    ])

    kill()
    start_with([])
    expect_replies([
      "cam1 1: append smith 1 1 => error no_room",
      "cam1 1: append jones 1 1 => error id_in_use",
    ])
  })
}

data Work { verb: u8, pick: u8 }

// Asks for labels beside those that are in `labels`, and returns the ones that it was given.
fn do_work(work: [Work], labels: [Text]) -> List<Text> {
  var given = List<Text>()
  for Work { verb, pick } in work {
    label = one_of(labels + given, pick)
    requests = [
      "append a 1 2",
      "after {label} 2 1",
      "before {label} 1 2",
      "inside {label} 1 1",
      "back {label}",
      "retake {label}",
    ]
    reply = ask(one_of(requests, verb))
    if reply == "error has_back" { continue }
    words = reply.strip_prefix("ok ") else panic("it was refused: {reply}")
    given.extend(words.words().map(word => copy word))
  }

  given
}

test "whatever a restore forgets, no label that has a file is issued again" (
  backed_up: List<Work>,
  lost: List<Work>,
  deleted: List<u8>,
) {
  with_server(() => {
    expect ask("append a 1 1") == "ok a_p1a1"
    first: List<Text> = ["a_p1a1"]
    older = first + do_work(backed_up, first)
    backup = back_up()
    start([])
    issued = older + do_work(lost, older)

    restore(backup)
    gone = deleted.map(pick => one_of(issued, pick))
    scanned = issued.filter(label => not gone.has(label))
    if scanned.is_empty() {
      start([])  // There's nothing to list.
    } else {
      _ = start_with_list(scanned.reversed().map(label => "{label}.tif"))
    }

    // The same work is the likeliest to be given the same labels.
    for label in do_work(lost, older) { expect not scanned.has(label) }
    for label in scanned { expect ask("position {label}").starts_with("ok ") }
  })
}

// ## Bad lines

test "a bad line is named, and nothing is recorded or created" {
  bad = each("Thumbs.db", "smith_p10a1.tif", "smith_q05a1.tif", "smith_p9a0.tif", "smith_p9at10000")
  with_server(() => {
    send_sigterm()
    write_file("list", "smith_p9a1.tif\r\n{bad}\r\ndesktop.ini\r\n")
    log = refused_start("--data data --issued list")
    expect log.contains("line 2 ") and log.ends_with(": {bad}\n")
    expect log.ends_with(refused_untouched("--data other --new --issued list"))

    start([])
    expect ask("position smith_p9a1") == "error unknown_label"
  })
}

test "a line with no label is refused before the folder is opened" {
  with_server(() => {
    send_sigterm()
    write_file("list", "a_p1a1.tif\nThumbs.db")
    expect refused_untouched("--data data --issued list").contains("line 2 ")
  })
}

test "a take above 9,999 may be listed once it's on record" {
  with_empty_disk(() => {
    expect start_with_list(["a_p1as9999.tif"], ["--new"]) == "new album a\nadded 9999 labels"
    expect ask("retake a_p1a1") == "ok a_p1at10000"
    expect start_with_list(["a_p1at10000.tif", "a_p2a1.tif"]) == "added 1 label"

    send_sigterm()
    write_file("list", "a_p1at10000.tif\nThumbs.db")
    expect refused_start("--data data --issued list").contains("line 2 ")
  })
}

test "a list can't bring in an album that clashes, and a listed album keeps its name" {
  with_empty_disk(() => {
    write_file("list", "smith_p2_p1a1.tif\nsmith_p1a1.tif")
    expect refused_untouched("--data data --new --issued list").contains("line 2 ")
    expect start_with_list(["smith_p2_p1a1.tif"], ["--new"]) == "new album smith_p2\nadded 1 label"
    expect ask("append smith 1 1") == "error album_clash"

    send_sigterm()
    write_file("list", "jones_p1a1.tif\nsmith_p1a1.tif")
    expect refused_start("--data data --issued list").contains("line 2 has an album that clashes")
    start_with([])
    expect ask("page jones 1") == "error unknown_album"
  })
}

test "a line that has several names is refused" {
  names: List<Text> = ["smith_p1a1.tif", "smith_p2a1.tif", "smith_p3a1.tif"]
  separator = each("  ", "\t", ",", "\r", "\0", "")
  with_one_label_backed_up(() => {
    write_file("list", names.join(separator))
    log = refused_untouched("--data data --issued list")
    expect log.contains("line 1 ") and log.contains("one name on each line")
    expect log == refused_untouched("--data other --new --issued list")

    start_with([])
    expect ask("position smith_p2a1") == "error unknown_label"
    expect start_with_list(names) == "added 2 labels"
    expect ask("append smith 1 1") == "ok smith_p4a1"
  })
}

test "an ending may have anything but a whole label" {
  with_one_label_backed_up(() => {
    write_file("list", "smith_p2a1.tif\nsmith_p3a1.old_p4a1")
    expect refused_untouched("--data data --issued list").contains("line 2 ")

    names = ["smith_p2a1_raw.dng", "smith_p3a1 copy 2.jpg", "smith_p4a1_p9a1.tif", "smith_p5a1:5"]
    expect start_with_list(names.map(name => "{name}\r")) == "added 4 labels"
    expect_replies([
      "append smith 1 1 => ok smith_p6a1",
      "append smith_p3a1.old_p4a1 1 1 => error bad_arguments",
    ])
  })
}

// ## Lists that are refused as a whole

test "a second list is refused, so that the first isn't ignored" {
  with_server(() => {
    send_sigterm()
    for album in ["a", "b"] { write_file(album, "{album}_p1a1.tif") }
    expect refused_untouched("--data data --issued a --issued b").contains("one list")
  })
}

test "a list that can't be read is named, and nothing is recorded or created" {
  with_server(() => {
    send_sigterm()
    file = each("lsit", "/tmp")
    expect refused_untouched("--data data --issued {file}").contains(file)
    expect refused_untouched("--data other --new --issued {file}").contains(file)
  })
}

test "a list that has no labels is refused" {
  with_one_label_backed_up(() => {
    write_file("list", each("", "\n \t\r\n\n", "\u{feff}"))
    expect refused_untouched("--data data --issued list").contains("has no labels")
    expect refused_untouched("--data other --new --issued list").contains("has no labels")

    expect start_with_list(["smith_p1a1.tif"]) == "added 0 labels"
    expect ask("position smith_p1a1") == "ok 1 1"
  })
}

// ## New albums

test "a list's new albums are named ahead of its count" {
  names: List<Text> = [
    "smith_p1a1.tif", "jones_p1a1.tif", "edited_smith_p2a1.tif", "jones_p2a1.tif",
  ]
  announced = "new album edited_smith\nnew album jones\n"
  if each(true, false) {
    with_one_label_backed_up(() => {
      expect start_with_list(names) == "{announced}added 3 labels"
      expect start_with_list(names) == "added 0 labels"
    })
  } else {
    with_empty_disk(() => {
      expect start_with_list(names, ["--new"]) == "{announced}new album smith\nadded 4 labels"
    })
  }
}

test "a list that had a prefixed name can be mended, and its stray label withdrawn" {
  with_one_label_backed_up(() => {
    expect start_with_list(["edited_smith_p2a1.tif"]) == "new album edited_smith\nadded 1 label"
    send_sigterm()
    expect start_with_list(["smith_p2a1.tif"]) == "added 1 label"
    expect_replies([
      "withdraw edited_smith_p2a1 => ok 1",
      "append smith 1 1 => ok smith_p3a1",
      "list edited_smith - 9 => ok end edited_smith_p2a1:-",
    ])
  })
}

test "names that are run together with no ending are read as one label, of another album" {
  with_one_label_backed_up(() => {
    write_file("list", "smith_p1a1smith_p2a1")
    expect refused_start("--data data --issued list").contains("line 1 has an album that clashes")

    server = launch("--data other --new --issued list")
    wait_until_listening(server)
    expect server.stdout().starts_with("new album smith_p1a1smith\nadded 1 label\nlistening on")
    expect ask("position smith_p2a1") == "error unknown_label"
  })
}

// These are in byte order, which isn't the order of their labels.
const similar_albums: List<Text> = ["1.2", "a", "a-2", "a.", "a_2", "ab", "edited_a"]

fn similar_album(pick: u8) -> Text { one_of(similar_albums, pick) }

test "every album that a list makes is named once, in byte order, before it's saved" (
  on_record: List<u8>,
  first: u8,
  others: List<u8>,
) {
  known = Set.of(on_record.map(similar_album))
  listed = ([first] + others).map(similar_album)
  made = similar_albums.filter(album => listed.has(album) and not known.has(album))
  with_server(() => {
    // An album is on record even if nothing in it stands.
    for at, album in known.keys() {
      expect ask("append {album} 1 1") == "ok {album}_p1a1"
      if at % 2 == 0 { expect ask("withdraw {album}_p1a1") == "ok 1" }
    }

    send_sigterm()
    write_file("list", listed.map(album => "{album}_p2a1.tif").join("\n"))
    set_disk_fault(:slow(1s))
    server = launch("--data data --issued list")
    announced = made.map(album => "new album {album}\n").join("")
    if not made.is_empty() {
      wait_for(1m, () => server.stdout() != "")
      expect server.stdout() == announced
    }

    wait_until_listening(server)
    expect server.stdout().starts_with("{announced}added ")
  })
}

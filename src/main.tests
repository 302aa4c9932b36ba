// Scenes of what each request does. talk.tests has requests that are sent again or meet a fault.
import tasks
import server/scenarios {
  kill, power_loss, send_sigterm, set_disk_fault, start, write_bytes, write_file,
}
import ./scene { ask, ask_as, expect_replies, refused_start, send, start_with_list, with_server }

with scenarios
with scene.FreshIds = scene.Counter {}

// ## Inserting

test "each album's leaves are numbered in the order that they're appended" {
  with_server(() => {
    expect send("cam1", "cam1 1 append smith 2 2\n")
      == "cam1 1 ok smith_p1a1 smith_p1b1 smith_p2a1 smith_p2b1\n"
    expect_replies(["append smith-2 1 1 => ok smith-2_p1a1", "append smith 1 1 => ok smith_p3a1"])
  })
}

test "missed leaves go after or before an item, which any of its labels can name" {
  with_server(() => {
    expect_replies([
      "append a 2 2 => ok a_p1a1 a_p1b1 a_p2a1 a_p2b1",
      "after a_p1a1 1 2 => ok a_p1p1a1 a_p1p1b1",
      "before a_p2b1 2 1 => ok a_p1p2a1 a_p1p3a1",
      "before a_p1a1 2 1 => ok a_k9a1 a_p0a1",
      "after a_p2b1 1 1 => ok a_p3a1",
      "after a_p3b1 1 1 => error unknown_label",
    ])
  })
}

test "what's inside an item stays with it, ahead of anything that's put after it" {
  with_server(() => {
    expect_replies([
      "append a 2 2 => ok a_p1a1 a_p1b1 a_p2a1 a_p2b1",
      "inside a_p1a1 1 2 => ok a_p1cp1a1 a_p1cp1b1",
      "inside a_p1b1 1 1 => ok a_p1cp2a1",
      "inside a_p1cp1a1 1 1 => ok a_p1cp1cp1a1",
      "before a_p1cp1a1 1 1 => ok a_p1cp0a1",
      "after a_p1cp2a1 1 1 => ok a_p1cp3a1",
      "after a_p1a1 1 1 => ok a_p1p1a1",
    ])
  })
}

test "batches that stations insert at one place at once don't interleave" {
  with_server(() => {
    expect ask("append a 2 1") == "ok a_p1a1 a_p2a1"
    requests = ["after a_p1a1 3 2", "after a_p1a1 3 2", "before a_p2a1 3 2"]
    replies = simulate(only: [], () => tasks.map_index(3, i => ask_as("cam{i}", 1, requests[i])))

    var labels: List<Text> = ["a_p1a1"]
    for reply in replies.sorted() {
      labels.extend(reply.trim_prefix("ok ").words().map(it => copy it))
    }

    labels.push("a_p2a1")
    expect labels.size == 20 and Set.of(labels).size == 20 and labels.is_sorted()
  })
}

// ## Backs and retakes

test "a back can be labeled later, and a retake follows the side's other takes" {
  with_server(() => {
    expect_replies([
      "append a 1 1 => ok a_p1a1",
      "retake a_p1a1 => ok a_p1a2",
      "back a_p1a2 => ok a_p1b1",
      "back a_p1a1 => error has_back",
      "retake a_p1b1 => ok a_p1b2",
      "retake a_p1a1 => ok a_p1a3",
      "retake a_p1a4 => error unknown_label",
    ])
  })
}

test "stations that ask at once never share a back or a retake" {
  with_server(() => {
    expect ask("append a 1 1") == "ok a_p1a1"
    requests = ["back a_p1a1", "back a_p1a1", "retake a_p1a1", "retake a_p1a1"]
    replies = simulate(only: [], () => tasks.map_index(4, i => ask_as("cam{i}", 1, requests[i])))
    expect replies.sorted() == ["error has_back", "ok a_p1a2", "ok a_p1a3", "ok a_p1b1"]
  })
}

// ## Looking things up

test "a page's position moves as pages are inserted ahead of it, and retakes don't count" {
  with_server(() => {
    // A lookup isn't remembered, so the same id gets the current answer.
    expect_replies([
      "append a 2 2 => ok a_p1a1 a_p1b1 a_p2a1 a_p2b1",
      "append a-2 1 1 => ok a-2_p1a1",
      "cam2 1: position a_p2a1 => ok 3 4",
      "inside a_p1a1 1 1 => ok a_p1cp1a1",
      "retake a_p1b1 => ok a_p1b2",
      "cam2 1: position a_p2a1 => ok 4 5",
      "position a_p1b2 => ok 2 5",
      "position a_p3a1 => error unknown_label",
    ])
  })
}

test "an item's neighbors are the ones read before and after it, in its own album" {
  with_server(() => {
    for album in ["a", "b", "c"] { _ = ask("append {album} 2 2") }
    expect_replies([
      "inside b_p1a1 1 1 => ok b_p1cp1a1",
      "neighbors b_p1b1 => ok - b_p1cp1a1",
      "neighbors b_p1cp1a1 => ok b_p1a1 b_p2a1",
      "neighbors b_p2a1 => ok b_p1cp1a1 -",
      "neighbors b_p3a1 => error unknown_label",
      "neighbors => error bad_arguments",
    ])
  })
}

test "a page's number is any run of digits, and a malformed request is refused ahead of the rest" {
  with_server(() => {
    expect ask("append a-2 2 1") == "ok a-2_p1a1 a-2_p2a1"
    expect ask("page a-2 {"0".repeat(30)}2") == "ok a-2_p2a1"
    for number in ["0", "3", "9".repeat(30)] {
      expect_replies([
        "page a-2 {number} => error no_page",
        "page a {number} => error unknown_album",
      ])
    }

    for arguments in ["", "a", "a 1 1", "A 1", "a-2_p1a1 1", "a -1", "a +1", "a 1.0", "a two"] {
      expect ask("page {arguments}") == "error bad_arguments"
    }
  })
}

test "a list stays in its album, and a malformed request is refused ahead of the rest" {
  with_server(() => {
    for album in ["a", "a-2", "ab"] { _ = ask("append {album} 1 2") }
    expect ask_as("cam1", 1, "list a - 100") == "ok end a_p1a1:1 a_p1b1:2"
    expect send("cam1", "cam1 1 list a a_p1b1 1") == "cam1 1 ok end\n"
    for after in ["a_p2a1", "a_p1", "a_", "a-2_p1a1", "ab_p1a1", "a_p1a1:1", "--"] {
      expect_replies([
        "cam1 1: list a {after} 1 => error unknown_label",
        "cam1 1: list b {after} 1 => error unknown_album",
      ])
    }

    for arguments in ["", "b", "b -", "b - 1 1", "B - 1", "b - 0", "b x 101", "b - -1", "b - x"] {
      expect ask_as("cam1", 1, "list {arguments}") == "error bad_arguments"
    }

    // None of those used up the id.
    expect ask_as("cam1", 1, "append a 1 1") == "ok a_p2a1"
  })
}

test "a query doesn't show labels that aren't saved yet" {
  with_server(() => {
    expect ask_as("cam1", 1, "append a 1 1") == "ok a_p1a1"
    set_disk_fault(:slow(5s))
    expect write_bytes("cam1", "cam1 2 append a 1 1", 1s).bytes().is_empty()
    expect ask("neighbors a_p1a1") == "ok - -"
    expect send("cam1", "") == "cam1 2 ok a_p2a1\n"
    expect ask("neighbors a_p1a1") == "ok - a_p2a1"
  })
}

// ## Withdrawing

test "labels of several albums are withdrawn and reinstated together, or not at all" {
  with_server(() => {
    for album in ["a", "b"] { _ = ask("append {album} 2 1") }
    expect_replies([
      "withdraw a_p1a1 b_p1a1 b_p3a1 => error unknown_label",
      "withdraw a_p1a1 b_p1a1 a_p1a1 => ok 2",
      "reinstate a_p1a1 Thumbs.db => error unknown_label",
      "position a_p1a1 => error withdrawn",
      "position b_p2a1 => ok 1 1",
      "reinstate b_p2a1 b_p1a1 a_p1a1 b_p1a1 => ok 2",
      "position a_p1a1 => ok 1 2",
      "position b_p2a1 => ok 2 2",
    ])
  })
}

test "a withdrawal names at least one label, and as many as fit in a request" {
  with_server(() => {
    labels = ask("append a 100 1").words().list()[1..=63].join(" ")
    for id, verb in ["withdraw", "reinstate"] {
      expect_replies([
        "cam1 {id}: {verb} => error bad_arguments",
        "cam1 {id}: {verb} {labels} => ok 63",
      ])
    }
  })
}

test "neighbors skip an item that has no page, but not its contents, and are named by what stands" {
  with_server(() => {
    setup = ["append a 4 2", "inside a_p2a1 1 1", "retake a_p1a1", "retake a_p1a1", "append b 1 1"]
    for request in setup { expect ask(request).starts_with("ok ") }
    expect_replies([
      "withdraw a_p1a1 a_p2a1 a_p2b1 a_p3a1 a_p4a1 a_p4b1 => ok 6",
      "neighbors a_p1a1 => ok - a_p2cp1a1",
      "neighbors a_p2b1 => ok a_p1a2 a_p2cp1a1",
      "neighbors a_p2cp1a1 => ok a_p1a2 a_p3b1",
      "neighbors a_p3a1 => ok a_p2cp1a1 -",
      "neighbors a_p4a1 => ok a_p3b1 -",
    ])
  })
}

test "a late copy of a request withdraws or reinstates nothing" {
  exchanges: List<Text> = [
    "cam1 0: withdraw a_p1a1 => error unknown_label",
    "cam1 1: append a 2 1 => ok a_p1a1 a_p2a1",
    "cam1 2: withdraw a_p1a1 a_p2a1 => ok 2",
    "cam1 3: reinstate a_p1a1 a_p2a1 => ok 2",
    "cam1 4: withdraw a_p2a1 => ok 1",
  ]

  with_server(() => {
    expect_replies(exchanges)
    power_loss()
    start([])
    for id, exchange in exchanges {
      expect_replies([
        exchange,
        "cam1 {id}: withdraw a_p2a1 a_p1a1 => error id_in_use",
        "cam1 {id}: position a_p1a1 => ok 1 1",
      ])
    }
  })
}

test "stations that withdraw at once count each label once, and a retake among them stands" {
  with_server(() => {
    _ = ask("append a 2 1")
    requests = ["withdraw a_p1a1 a_p2a1", "withdraw a_p2a1 a_p1a1", "retake a_p1a1"]
    replies = simulate(only: [], () => tasks.map_index(3, i => ask_as("cam{i}", 1, requests[i])))
    expect replies.sorted() == ["ok 0", "ok 2", "ok a_p1a2"]
    expect ask("position a_p1a1") == "ok 1 1"
  })
}

test "an album's pages follow its withdrawals and retakes, through a kill and a list" {
  with_server(() => {
    appended = "ok smith_p1a1 smith_p1b1 smith_p2a1 smith_p2b1"
      + " smith_p3a1 smith_p3b1 smith_p4a1 smith_p4b1"
    withdrawal = "withdraw smith_p4a1 smith_p4b1 smith_p1b1 smith_p4a1"
    expect_replies([
      "cam1 1: append smith 4 2 => {appended}",
      "cam1 2: {withdrawal} => ok 3",
      "position smith_p3b1 => ok 5 5",
      "position smith_p1b1 => error withdrawn",
      "neighbors smith_p3a1 => ok smith_p2a1 -",
      "append smith 1 1 => ok smith_p5a1",
    ])

    // A blurred retake is withdrawn, and taken again.
    expect_replies([
      "retake smith_p2a1 => ok smith_p2a2",
      "page smith 2 => ok smith_p2a2",
      "withdraw smith_p2a2 smith_p1b1 => ok 1",
      "page smith 2 => ok smith_p2a1",
      "position smith_p2a2 => ok 2 6",
      "retake smith_p2a1 => ok smith_p2a3",
      "page smith 7 => error no_page",
      "page smith 0 => error no_page",
    ])

    // A withdrawn back keeps its label.
    expect_replies([
      "back smith_p1a1 => error has_back",
      "retake smith_p1b1 => ok smith_p1b2",
      "position smith_p1b1 => ok 2 7",
    ])

    // A withdrawn item can still hold others.
    expect_replies([
      "inside smith_p4a1 1 1 => ok smith_p4cp1a1",
      "withdraw smith_p3a1 => ok 1",
      "neighbors smith_p4a1 => ok smith_p3b1 smith_p4cp1a1",
      "neighbors smith_p4cp1a1 => ok smith_p3b1 smith_p5a1",
    ])

    expect_replies([
      "list smith - 6 => ok more smith_p1a1:1 smith_p1b1:- smith_p1b2:2 smith_p2a1:3"
        + " smith_p2a2:- smith_p2a3:3",
      "list smith smith_p2a3 7 => ok end smith_p2b1:4 smith_p3a1:- smith_p3b1:5 smith_p4a1:-"
        + " smith_p4b1:- smith_p4cp1a1:6 smith_p5a1:7",
      "list smith smith_p5a1 1 => ok end",
      "list lee - 1 => error unknown_album",
      "append lee 1 1 => ok lee_p1a1",
      "withdraw lee_p1a1 => ok 1",
      "list lee - 1 => ok end lee_p1a1:-",
      "page lee 1 => error no_page",
      "list smith lee_p1a1 1 => error unknown_label",
      "list smith - 101 => error bad_arguments",
      "page smith two => error bad_arguments",
      "withdraw => error bad_arguments",
    ])

    expect_replies([
      "withdraw smith_p1a1 smith_p9a1 => error unknown_label",
      "page smith 1 => ok smith_p1a1",
      "reinstate smith_p4b1 smith_p1a1 => ok 1",
    ])

    kill()
    start([])
    expect_replies([
      "cam1 1: append smith 4 2 => {appended}",
      "cam1 2: {withdrawal} => ok 3",
      "cam1 2: reinstate smith_p4a1 => error id_in_use",
      "position smith_p4b1 => ok 6 8",
      "position smith_p4a1 => error withdrawn",
    ])

    send_sigterm()
    expect start_with_list(["smith_p3a1.tif", "smith_p4a2.tif"]) == "added 1 label"
    expect ask("list smith smith_p2b1 5")
      == "ok more smith_p3a1:- smith_p3b1:5 smith_p4a1:- smith_p4a2:6 smith_p4b1:7"
  })
}

// ## Album names

test "an album's name may have dots, and is compared exactly" {
  with_server(() => {
    for id, album in ["1987.12.3", "1987-12-3", "1987.12", "1987.12."] {
      expect_replies([
        "cam1 {id}: append {album} 1 1 => ok {album}_p1a1",
        "cam1 {id}: list {album} - 9 => ok end {album}_p1a1:1",
      ])
    }
  })
}

test "an album's lookups leave out the albums whose names begin with its own" {
  with_server(() => {
    for album in ["ph_2004_17", "ph_2004", "ph_album", "ph_wedding"] {
      expect ask("append {album} 1 1") == "ok {album}_p1a1"
    }

    expect_replies([
      "page ph 1 => error unknown_album",
      "list ph - 9 => error unknown_album",
      "append ph 2 1 => ok ph_p1a1 ph_p2a1",
      "list ph - 2 => ok end ph_p1a1:1 ph_p2a1:2",
      "list ph ph_2004_p1a1 9 => error unknown_label",
      "list ph_2004 - 9 => ok end ph_2004_p1a1:1",
      "page ph 3 => error no_page",
      "position ph_p1a1 => ok 1 2",
      "neighbors ph_p2a1 => ok ph_p1a1 -",
    ])
  })
}

test "of two albums that clash, the one that came first keeps its name for good" {
  (first, second) = each(
    ("smith", "smith_p2"),
    ("smith_p2", "smith"),
    ("smith_letters", "smith"),
    ("ph_2004_17_v2", "ph_2004_17"),
  )
  with_server(() => {
    expect_replies([
      "append {first} 1 1 => ok {first}_p1a1",
      "cam1 2: append {second} 1 1 => error album_clash",
      "withdraw {first}_p1a1 => ok 1",
    ])
    power_loss()
    start([])
    expect_replies([
      "cam1 2: append {first} 1 1 => error id_in_use",
      "append {second} 1 1 => error album_clash",
      "page {second} 1 => error unknown_album",
      "list {second} - 9 => error unknown_album",
      "append {first} 1 1 => ok {first}_p2a1",
    ])
  })
}

test "just one of the stations that begin clashing albums at once gets labels" {
  with_server(() => {
    albums = ["a", "a_p2", "a_p2_notes"]
    replies = simulate(only: [], () => {
      tasks.map_index(3, i => ask_as("cam{i}", 1, "append {albums[i]} 1 1"))
    })

    expect replies.count(reply => reply == "error album_clash") == 2
    expect any i in 0..3 { replies[i] == "ok {albums[i]}_p1a1" }
  })
}

test "albums go by their accession numbers in every request, through a kill and a list" {
  with_server(() => {
    appended = "ok 1987.12.3_p1a1 1987.12.3_p1b1 1987.12.3_p2a1 1987.12.3_p2b1"
    expect_replies([
      "cam3 1: append 1987.12.3 2 2 => {appended}",
      "append ph_2004_17 2 1 => ok ph_2004_17_p1a1 ph_2004_17_p2a1",
      "after ph_2004_17_p1a1 1 1 => ok ph_2004_17_p1p1a1",
      "inside ph_2004_17_p2a1 1 1 => ok ph_2004_17_p2cp1a1",
      "back ph_2004_17_p1a1 => ok ph_2004_17_p1b1",
      "retake ph_2004_17_p1a1 => ok ph_2004_17_p1a2",
    ])

    expect_replies([
      "withdraw ph_2004_17_p1p1a1 1987.12.3_p2b1 => ok 2",
      "position ph_2004_17_p2a1 => ok 3 4",
      "neighbors ph_2004_17_p2a1 => ok ph_2004_17_p1a1 ph_2004_17_p2cp1a1",
      "page ph_2004_17 1 => ok ph_2004_17_p1a2",
      "list 1987.12.3 - 9 => ok end 1987.12.3_p1a1:1 1987.12.3_p1b1:2 1987.12.3_p2a1:3"
        + " 1987.12.3_p2b1:-",
    ])

    // Names that are alike are different albums.
    expect_replies([
      "append 1987-12-3 1 1 => ok 1987-12-3_p1a1",
      "append ph_2004_18 1 1 => ok ph_2004_18_p1a1",
      "position ph_2004_18_p1a1 => ok 1 1",
      "neighbors ph_2004_18_p1a1 => ok - -",
      "page 1987.12.4 1 => error unknown_album",
    ])

    longest = "1987.12.3.1987.12.3.1987.12.3.1987.12.34"
    expect_replies([
      "append .1987 1 1 => error bad_arguments",
      "append _1987 1 1 => error bad_arguments",
      "append PH_2004_17 1 1 => error bad_arguments",
      "append 1987/12 1 1 => error bad_arguments",
      "append {longest}5 1 1 => error bad_arguments",
      "append {longest} 1 1 => ok {longest}_p1a1",
    ])

    kill()
    write_file("list", "ph_2004_17.tif")
    expect refused_start("--data data --issued list").contains("line 1 ")
    files: List<Text> = ["1987.12.3_p3b1.tif", "ph_2004_17_p3a1_raw.dng", "ph_2004_17_p1a2.tif"]
    expect start_with_list(files) == "added 3 labels"
    expect_replies([
      "cam3 1: append 1987.12.3 2 2 => {appended}",
      "append 1987.12.3 1 1 => ok 1987.12.3_p4a1",
      "append ph_2004_17 1 1 => ok ph_2004_17_p4a1",
    ])
  })
}

// ## Malformed requests

test "a malformed request is refused" {
  with_server(() => {
    expect ask_as("cam1", 1, "shred smith") == "error unknown_command"
    for arguments in ["", "a 1", "a 1 1 1", "A 1 1", "a 0 1", "a 101 1", "a -1 1", "a 1 3"] {
      expect ask_as("cam1", 1, "append {arguments}") == "error bad_arguments"
    }

    // None of those used up the id.
    expect ask_as("cam1", 1, "append a 1 1") == "ok a_p1a1"
  })
}

test "tabs may part a request's words, but a command, a count of sides and a label are exact" {
  with_server(() => {
    expect send("cam1", "cam1 1 APPEND smith 1 1") == "cam1 1 error unknown_command\n"
    for request in ["cam1\t1\tappend\tsmith\t1\t2", "cam1 1 append smith 1 2"] {
      expect send("cam1", request) == "cam1 1 ok smith_p1a1 smith_p1b1\n"
    }

    expect_replies([
      "append smith 1 02 => error bad_arguments",
      "position smith_p1a1.tif => error unknown_label",
    ])
  })
}

test "a datagram that isn't a request gets no reply" {
  with_server(() => {
    for text in ["cam1 1", "GET / HTTP/1.1", "cam1 1 ok a_p1a1", "cam1 1 error no_room"] {
      expect send("stranger", text) == ""
    }

    expect send("stranger", [0, 1, 0xff]) == ""
    expect send("stranger", "cam1 1 append a 1 1".pad_end(513)) == ""
    expect send("cam1", "cam1 1 append a 1 1".pad_end(512)) == "cam1 1 ok a_p1a1\n"
  })
}

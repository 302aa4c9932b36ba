// These tests run the real main on a simulated network, disk and clock.
import tasks
import server/scenarios {
  checkpoint, kill, main_host, power_loss, read_file_bytes, remove_file, send_sigterm,
  set_disk_fault, start, start_command, udp_connect_to, wait, wait_for, write_bytes, write_file,
}
import ./picks { one_of }

with scenarios

// Starts the server, or restarts it. Later starts get the same options, even those after a fault.
fn start_with(options: [Text]) {
  start(["--listen", "127.0.0.1:8090", "--data", "data"] + options)
}

fn with_empty_disk(scenario: fn()) { scenarios.run(main, autostart: false, scenario) }

fn with_server(scenario: fn()) {
  with_empty_disk(() => {
    start_with(["--new"])
    start_with([])
    scenario()
  })
}

// Sends a datagram from the named socket, and returns the reply, which is empty if none came.
fn send(socket: Str, datagram: [u8]) -> Text {
  udp_connect_to(socket, 8090)
  write_bytes(socket, datagram, 15s).bytes().utf8_lossy()
}

// Sends a station's request, and returns the reply without its header.
fn ask_from(socket: Str, station: Str, id: Int, request: Str) -> Text {
  send(socket, "{station} {id} {request}").trim_prefix("{station} {id} ").trim_end()
}

fn ask(station: Str, id: Int, request: Str) -> Text { ask_from(station, station, id, request) }

test "each album's leaves are numbered in the order that they're appended" {
  with_server(() => {
    expect send("cam1", "cam1 1 append smith 2 2\n")
      == "cam1 1 ok smith_p1a1 smith_p1b1 smith_p2a1 smith_p2b1\n"
    expect ask("cam2", 1, "append smith-2 1 1") == "ok smith-2_p1a1"
    expect ask("cam2", 2, "append smith 1 1") == "ok smith_p3a1"
  })
}

test "an album's name may have dots, and is compared exactly" {
  with_server(() => {
    for id, album in ["1987.12.3", "1987-12-3", "1987.12", "1987.12."] {
      expect ask("cam1", id, "append {album} 1 1") == "ok {album}_p1a1"
      expect ask("cam1", id, "list {album} - 9") == "ok end {album}_p1a1:1"
    }
  })
}

test "an album's lookups leave out the albums whose names begin with its own" {
  with_server(() => {
    for id, album in ["ph_2004_17", "ph_2004", "ph_album", "ph_wedding"] {
      expect ask("setup", id, "append {album} 1 1") == "ok {album}_p1a1"
    }

    expect_replies("cam1", [
      "page ph 1 => error unknown_album",
      "list ph - 9 => error unknown_album",
      "append ph 2 1 => ok ph_p1a1 ph_p2a1",
      "list ph - 2 => ok end ph_p1a1:1 ph_p2a1:2",
      "list ph ph_2004_p1a1 9 => error unknown_label",
      "list ph_2004 - 9 => ok end ph_2004_p1a1:1",
      "page ph 3 => error no_page",
      "position ph_p1a1 => ok 1 2",
      "neighbors ph_p2a1 => ok ph_p1a1 -",
    ])
  })
}

test "of two albums that clash, the one that came first keeps its name for good" {
  (first, second) = each(
    ("smith", "smith_p2"),
    ("smith_p2", "smith"),
    ("smith_letters", "smith"),
    ("ph_2004_17_v2", "ph_2004_17"),
  )
  with_server(() => {
    expect ask("cam1", 1, "append {first} 1 1") == "ok {first}_p1a1"
    expect ask("cam1", 2, "append {second} 1 1") == "error album_clash"
    expect ask("cam1", 3, "withdraw {first}_p1a1") == "ok 1"
    power_loss()
    start([])
    expect ask("cam1", 2, "append {first} 1 1") == "error id_in_use"
    expect_replies("cam2", [
      "append {second} 1 1 => error album_clash",
      "page {second} 1 => error unknown_album",
      "list {second} - 9 => error unknown_album",
      "append {first} 1 1 => ok {first}_p2a1",
    ])
  })
}

test "just one of the stations that begin clashing albums at once gets labels" {
  with_server(() => {
    albums = ["a", "a_p2", "a_p2_notes"]
    replies = simulate(only: [], () => {
      tasks.map_index(3, i => ask("cam{i}", 1, "append {albums[i]} 1 1"))
    })

    expect replies.count(reply => reply == "error album_clash") == 2
    expect any i in 0..3 { replies[i] == "ok {albums[i]}_p1a1" }
  })
}

test "a malformed request is refused" {
  with_server(() => {
    expect ask("cam1", 1, "shred smith") == "error unknown_command"
    for arguments in ["", "a 1", "a 1 1 1", "A 1 1", "a 0 1", "a 101 1", "a -1 1", "a 1 3"] {
      expect ask("cam1", 1, "append {arguments}") == "error bad_arguments"
    }

    expect ask("cam1", 1, "append a 1 1") == "ok a_p1a1"
  })
}

test "tabs may part a request's words, but a command, a count of sides and a label are exact" {
  with_server(() => {
    expect send("cam1", "cam1 1 APPEND smith 1 1") == "cam1 1 error unknown_command\n"
    for request in ["cam1\t1\tappend\tsmith\t1\t2", "cam1 1 append smith 1 2"] {
      expect send("cam1", request) == "cam1 1 ok smith_p1a1 smith_p1b1\n"
    }

    expect_replies("cam2", [
      "append smith 1 02 => error bad_arguments",
      "position smith_p1a1.tif => error unknown_label",
    ])
  })
}

test "a datagram that isn't a request gets no reply" {
  with_server(() => {
    for text in ["cam1 1", "GET / HTTP/1.1", "cam1 1 ok a_p1a1", "cam1 1 error no_room"] {
      expect send("stranger", text) == ""
    }

    expect send("stranger", [0, 1, 0xff]) == ""
    expect send("stranger", "cam1 1 append a 1 1".pad_end(513)) == ""
    expect send("cam1", "cam1 1 append a 1 1".pad_end(512)) == "cam1 1 ok a_p1a1\n"
  })
}

test "a label isn't issued again after a power failure or a shutdown" {
  with_server(() => {
    expect ask("cam1", 1, "append a 1 1") == "ok a_p1a1"
    power_loss()
    start([])
    expect ask("cam1", 2, "append a 1 1") == "ok a_p2a1"

    since = checkpoint()
    send_sigterm()
    expect since.exit_codes() == [0]
    start([])
    expect ask("cam1", 3, "append a 1 1") == "ok a_p3a1"
  })
}

// ## Inserting

test "missed leaves go after or before an item, which any of its labels can name" {
  with_server(() => {
    expect ask("cam1", 1, "append a 2 2") == "ok a_p1a1 a_p1b1 a_p2a1 a_p2b1"
    expect ask("cam1", 2, "after a_p1a1 1 2") == "ok a_p1p1a1 a_p1p1b1"
    expect ask("cam1", 3, "before a_p2b1 2 1") == "ok a_p1p2a1 a_p1p3a1"
    expect ask("cam1", 4, "before a_p1a1 2 1") == "ok a_k9a1 a_p0a1"
    expect ask("cam1", 5, "after a_p2b1 1 1") == "ok a_p3a1"
    expect ask("cam1", 6, "after a_p3b1 1 1") == "error unknown_label"
  })
}

test "what's inside an item stays with it, ahead of anything that's put after it" {
  with_server(() => {
    expect ask("cam1", 1, "append a 2 2") == "ok a_p1a1 a_p1b1 a_p2a1 a_p2b1"
    expect ask("cam1", 2, "inside a_p1a1 1 2") == "ok a_p1cp1a1 a_p1cp1b1"
    expect ask("cam1", 3, "inside a_p1b1 1 1") == "ok a_p1cp2a1"
    expect ask("cam1", 4, "inside a_p1cp1a1 1 1") == "ok a_p1cp1cp1a1"
    expect ask("cam1", 5, "before a_p1cp1a1 1 1") == "ok a_p1cp0a1"
    expect ask("cam1", 6, "after a_p1cp2a1 1 1") == "ok a_p1cp3a1"
    expect ask("cam1", 7, "after a_p1a1 1 1") == "ok a_p1p1a1"
  })
}

test "batches that stations insert at one place at once don't interleave" {
  with_server(() => {
    expect ask("cam0", 0, "append a 2 1") == "ok a_p1a1 a_p2a1"
    requests = ["after a_p1a1 3 2", "after a_p1a1 3 2", "before a_p2a1 3 2"]
    replies = simulate(only: [], () => tasks.map_index(3, i => ask("cam{i}", 1, requests[i])))

    var labels: List<Text> = ["a_p1a1"]
    for reply in replies.sorted() {
      labels.extend(reply.trim_prefix("ok ").words().map(it => copy it))
    }

    labels.push("a_p2a1")
    expect labels.size == 20 and Set.of(labels).size == 20 and labels.is_sorted()
  })
}

// ## Backs and retakes

test "a back can be labeled later, and a retake follows the side's other takes" {
  with_server(() => {
    expect ask("cam1", 1, "append a 1 1") == "ok a_p1a1"
    expect ask("cam1", 2, "retake a_p1a1") == "ok a_p1a2"
    expect ask("cam1", 3, "back a_p1a2") == "ok a_p1b1"
    expect ask("cam1", 4, "back a_p1a1") == "error has_back"
    expect ask("cam1", 5, "retake a_p1b1") == "ok a_p1b2"
    expect ask("cam1", 6, "retake a_p1a1") == "ok a_p1a3"
    expect ask("cam1", 7, "retake a_p1a4") == "error unknown_label"
  })
}

test "stations that ask at once never share a back or a retake" {
  with_server(() => {
    expect ask("cam0", 0, "append a 1 1") == "ok a_p1a1"
    requests = ["back a_p1a1", "back a_p1a1", "retake a_p1a1", "retake a_p1a1"]
    replies = simulate(only: [], () => tasks.map_index(4, i => ask("cam{i}", 1, requests[i])))
    expect replies.sorted() == ["error has_back", "ok a_p1a2", "ok a_p1a3", "ok a_p1b1"]
  })
}

// ## Looking things up

test "a page's position moves as pages are inserted ahead of it, and retakes don't count" {
  with_server(() => {
    expect ask("cam1", 1, "append a 2 2") == "ok a_p1a1 a_p1b1 a_p2a1 a_p2b1"
    expect ask("cam1", 2, "append a-2 1 1") == "ok a-2_p1a1"
    expect ask("cam1", 0, "position a_p2a1") == "ok 3 4"
    expect ask("cam1", 3, "inside a_p1a1 1 1") == "ok a_p1cp1a1"
    expect ask("cam1", 4, "retake a_p1b1") == "ok a_p1b2"
    expect ask("cam1", 0, "position a_p2a1") == "ok 4 5"
    expect ask("cam1", 0, "position a_p1b2") == "ok 2 5"
    expect ask("cam1", 0, "position a_p3a1") == "error unknown_label"
  })
}

test "an item's neighbors are the ones read before and after it, in its own album" {
  with_server(() => {
    for id, album in ["a", "b", "c"] { _ = ask("cam0", id, "append {album} 2 2") }
    expect ask("cam1", 1, "inside b_p1a1 1 1") == "ok b_p1cp1a1"
    expect ask("cam1", 0, "neighbors b_p1b1") == "ok - b_p1cp1a1"
    expect ask("cam1", 0, "neighbors b_p1cp1a1") == "ok b_p1a1 b_p2a1"
    expect ask("cam1", 0, "neighbors b_p2a1") == "ok b_p1cp1a1 -"
    expect ask("cam1", 0, "neighbors b_p3a1") == "error unknown_label"
    expect ask("cam1", 0, "neighbors") == "error bad_arguments"
  })
}

test "a page's number is any run of digits, and a malformed request is refused ahead of the rest" {
  with_server(() => {
    expect ask("cam1", 1, "append a-2 2 1") == "ok a-2_p1a1 a-2_p2a1"
    expect ask("cam1", 0, "page a-2 {"0".repeat(30)}2") == "ok a-2_p2a1"
    for number in ["0", "3", "9".repeat(30)] {
      expect ask("cam1", 0, "page a-2 {number}") == "error no_page"
      expect ask("cam1", 0, "page a {number}") == "error unknown_album"
    }

    for arguments in ["", "a", "a 1 1", "A 1", "a-2_p1a1 1", "a -1", "a +1", "a 1.0", "a two"] {
      expect ask("cam1", 0, "page {arguments}") == "error bad_arguments"
    }
  })
}

test "a list stays in its album, and a malformed request is refused ahead of the rest" {
  with_server(() => {
    for id, album in ["a", "a-2", "ab"] { _ = ask("setup", id, "append {album} 1 2") }
    expect ask("cam1", 0, "list a - 100") == "ok end a_p1a1:1 a_p1b1:2"
    expect send("cam1", "cam1 0 list a a_p1b1 1") == "cam1 0 ok end\n"
    for after in ["a_p2a1", "a_p1", "a_", "a-2_p1a1", "ab_p1a1", "a_p1a1:1", "--"] {
      expect ask("cam1", 0, "list a {after} 1") == "error unknown_label"
      expect ask("cam1", 0, "list b {after} 1") == "error unknown_album"
    }

    for arguments in ["", "b", "b -", "b - 1 1", "B - 1", "b - 0", "b x 101", "b - -1", "b - x"] {
      expect ask("cam1", 0, "list {arguments}") == "error bad_arguments"
    }

    expect ask("cam1", 0, "append a 1 1") == "ok a_p2a1"
  })
}

test "a query doesn't show labels that aren't saved yet" {
  with_server(() => {
    expect ask("cam1", 1, "append a 1 1") == "ok a_p1a1"
    set_disk_fault(:slow(5s))
    expect write_bytes("cam1", "cam1 2 append a 1 1", 1s).bytes().is_empty()
    expect ask("cam2", 0, "neighbors a_p1a1") == "ok - -"
    expect send("cam1", "") == "cam1 2 ok a_p2a1\n"
    expect ask("cam2", 0, "neighbors a_p1a1") == "ok - a_p2a1"
  })
}

// ## Withdrawing

test "labels of several albums are withdrawn and reinstated together, or not at all" {
  with_server(() => {
    for id, album in ["a", "b"] { _ = ask("setup", id, "append {album} 2 1") }
    expect ask("cam1", 1, "withdraw a_p1a1 b_p1a1 b_p3a1") == "error unknown_label"
    expect ask("cam1", 2, "withdraw a_p1a1 b_p1a1 a_p1a1") == "ok 2"
    expect ask("cam1", 3, "reinstate a_p1a1 Thumbs.db") == "error unknown_label"
    expect ask("cam1", 0, "position a_p1a1") == "error withdrawn"
    expect ask("cam1", 0, "position b_p2a1") == "ok 1 1"
    expect ask("cam1", 4, "reinstate b_p2a1 b_p1a1 a_p1a1 b_p1a1") == "ok 2"
    expect ask("cam1", 0, "position a_p1a1") == "ok 1 2"
    expect ask("cam1", 0, "position b_p2a1") == "ok 2 2"
  })
}

test "a withdrawal names at least one label, and as many as fit in a request" {
  with_server(() => {
    labels = ask("setup", 1, "append a 100 1").words().list()[1..=63].join(" ")
    for id, verb in ["withdraw", "reinstate"] {
      expect ask("cam1", id, verb) == "error bad_arguments"
      expect ask("cam1", id, "{verb} {labels}") == "ok 63"
    }
  })
}

test "neighbors skip an item that has no page, but not its contents, and are named by what stands" {
  with_server(() => {
    setup = ["append a 4 2", "inside a_p2a1 1 1", "retake a_p1a1", "retake a_p1a1", "append b 1 1"]
    for id, request in setup { expect ask("setup", id, request).starts_with("ok ") }
    expect ask("cam1", 1, "withdraw a_p1a1 a_p2a1 a_p2b1 a_p3a1 a_p4a1 a_p4b1") == "ok 6"
    expect ask("cam1", 0, "neighbors a_p1a1") == "ok - a_p2cp1a1"
    expect ask("cam1", 0, "neighbors a_p2b1") == "ok a_p1a2 a_p2cp1a1"
    expect ask("cam1", 0, "neighbors a_p2cp1a1") == "ok a_p1a2 a_p3b1"
    expect ask("cam1", 0, "neighbors a_p3a1") == "ok a_p2cp1a1 -"
    expect ask("cam1", 0, "neighbors a_p4a1") == "ok a_p3b1 -"
  })
}

test "a late copy of a request withdraws or reinstates nothing" {
  exchanges: List<(Text, Text)> = [
    ("withdraw a_p1a1", "error unknown_label"),
    ("append a 2 1", "ok a_p1a1 a_p2a1"),
    ("withdraw a_p1a1 a_p2a1", "ok 2"),
    ("reinstate a_p1a1 a_p2a1", "ok 2"),
    ("withdraw a_p2a1", "ok 1"),
  ]

  with_server(() => {
    for id, (request, reply) in exchanges { expect ask("cam1", id, request) == reply }
    power_loss()
    start([])
    for id, (request, reply) in exchanges {
      expect ask("cam1", id, request) == reply
      expect ask("cam1", id, "withdraw a_p2a1 a_p1a1") == "error id_in_use"
      expect ask("cam1", id, "position a_p1a1") == "ok 1 1"
    }
  })
}

test "stations that withdraw at once count each label once, and a retake among them stands" {
  with_server(() => {
    _ = ask("setup", 1, "append a 2 1")
    requests = ["withdraw a_p1a1 a_p2a1", "withdraw a_p2a1 a_p1a1", "retake a_p1a1"]
    replies = simulate(only: [], () => tasks.map_index(3, i => ask("cam{i}", 1, requests[i])))
    expect replies.sorted() == ["ok 0", "ok 2", "ok a_p1a2"]
    expect ask("cam1", 0, "position a_p1a1") == "ok 1 1"
  })
}

// ## Requests that are sent again

test "a late copy of a refused request is refused again" {
  with_server(() => {
    expect ask("cam1", 1, "after a_p1a1 1 1") == "error unknown_label"
    expect ask("cam1", 2, "append a 1 1") == "ok a_p1a1"
    expect ask("cam1", 1, "after a_p1a1 1 1") == "error unknown_label"
  })
}

test "a repeated request gets the same labels, from any address and after any time" {
  with_server(() => {
    expect ask("cam1", 1, "append a 2 1") == "ok a_p1a1 a_p2a1"
    expect ask("cam2", 1, "append a 1 1") == "ok a_p3a1"
    power_loss()
    start([])
    scenarios.move_clock(scenarios.day * 4000)
    expect send("elsewhere", "cam1  1 append a 02 1\r\n") == "cam1 1 ok a_p1a1 a_p2a1\n"
    expect ask("cam1", 2, "append a 1 1") == "ok a_p4a1"
  })
}

test "an id can't be used for a different request" {
  with_server(() => {
    expect ask("cam1", 1, "append a 1 1") == "ok a_p1a1"
    expect ask("cam1", 1, "append a 1 2") == "error id_in_use"
    expect ask("cam1", 1, "append b 1 1") == "error id_in_use"
    expect ask("cam1", 1, "append a 1 1") == "ok a_p1a1"
  })
}

test "a station and an id may have capitals, and are compared exactly" {
  with_server(() => {
    id = "AEA621FE-C985-4C03-B720-C11C35DA34B0"
    for _ in 0..2 {
      expect send("cam1", "Cam1 {id} append lee 1 1") == "Cam1 {id} ok lee_p1a1\n"
    }

    lower = id.lower_ascii()
    expect send("cam1", "Cam1 {lower} append lee 1 1") == "Cam1 {lower} ok lee_p2a1\n"
    expect send("cam1", "cam1 {id} append lee 1 1") == "cam1 {id} ok lee_p3a1\n"
  })
}

test "copies of a request that arrive together issue one batch" {
  with_server(() => {
    replies = simulate(only: [], () => {
      tasks.map_index(3, i => send("copy-{i}", "cam1 1 append a 1 1"))
    })

    expect replies.all(reply => reply == "cam1 1 ok a_p1a1\n")
    expect ask("cam1", 2, "append a 1 1") == "ok a_p2a1"
  })
}

test "a copy isn't answered while the first is still being saved" {
  with_server(() => {
    set_disk_fault(:slow(5s))
    udp_connect_to("cam1", 8090)
    for _ in 0..2 {
      expect write_bytes("cam1", "cam1 1 append a 1 1", 1s).bytes().is_empty()
    }

    expect send("cam1", "").starts_with("cam1 1 ok a_p1a1\n")
  })
}

test "a full disk refuses new labels, and still repeats old ones" {
  with_server(() => {
    expect ask("cam1", 1, "append a 1 1") == "ok a_p1a1"
    set_disk_fault(:full)
    expect ask("cam1", 2, "append a 1 1") == "error full"
    expect ask("cam1", 1, "append a 1 1") == "ok a_p1a1"
    set_disk_fault(:ok)
    expect ask("cam1", 2, "append a 1 1") == "ok a_p2a1"
  })
}

test "a shutdown waits for a request that has begun" {
  with_server(() => {
    set_disk_fault(:slow(1s))
    (reply, _) = tasks.all(
      () => ask("cam1", 1, "append a 1 1"),
      () => {
        wait(100ms)
        send_sigterm()
      },
    )
    expect reply == "ok a_p1a1"
  })
}

// ## Crashes and disk faults

// Two stations send a request while something fails, a third sends it afterward, and a fourth comes
// last. `replies` is what the four would get if they asked in turn and nothing failed. The test
// runs many times, with a crash, a power loss, a full disk or a failed sync at each step.
fn expect_survives_faults(request: Str, replies: [Text], replay: Str = "") {
  heard = simulate(replay: replay, () => tasks.map_index(2, i => ask("cam{i}", 1, request)))

  // A server that crashed may still be starting, and a datagram that's sent meanwhile is lost.
  wait_for(1m, () => ask("probe", 0, "position z_p1a1") == "error unknown_label")

  // Another station gets in first, and would take any labels that had been forgotten.
  other = ask("cam2", 1, request)
  power_loss()
  start([])

  // The network may have repeated a reply, which would still be waiting at the first socket.
  retried = List.filled_by(2, i => ask_from("retry-{i}", "cam{i}", 1, request))
  for i, reply in heard {
    expect reply == retried[i] or reply is "" | "error full" | "error unavailable"
  }

  expect (retried + [other]).sorted() == replies[..3].sorted()
  expect ask("cam2", 1, request) == other
  expect ask("cam3", 1, request) == replies[3]
}

test "whatever fails, labels that were sent are kept, and asking again issues no others" {
  with_server(() => expect_survives_faults("append a 2 1", [
    "ok a_p1a1 a_p2a1", "ok a_p3a1 a_p4a1", "ok a_p5a1 a_p6a1", "ok a_p7a1 a_p8a1",
  ]))
}

fn with_two_leaves(scenario: fn()) {
  with_server(() => {
    expect ask("setup", 1, "append a 2 1") == "ok a_p1a1 a_p2a1"
    scenario()
  })
}

test "whatever fails, a batch after an item is issued once, and whole" {
  with_two_leaves(() => expect_survives_faults("after a_p1a1 2 1", [
    "ok a_p1p1a1 a_p1p2a1",
    "ok a_p1k9a1 a_p1p0a1",
    "ok a_p1k7a1 a_p1k8a1",
    "ok a_p1k5a1 a_p1k6a1",
  ]))
}

test "whatever fails, a batch before an item is issued once, and whole" {
  with_two_leaves(() => expect_survives_faults("before a_p2a1 1 2", [
    "ok a_p1p1a1 a_p1p1b1",
    "ok a_p1p2a1 a_p1p2b1",
    "ok a_p1p3a1 a_p1p3b1",
    "ok a_p1p4a1 a_p1p4b1",
  ]))
}

test "whatever fails, a batch inside an item is issued once, and whole" {
  with_two_leaves(() => expect_survives_faults("inside a_p1a1 2 1", [
    "ok a_p1cp1a1 a_p1cp2a1",
    "ok a_p1cp3a1 a_p1cp4a1",
    "ok a_p1cp5a1 a_p1cp6a1",
    "ok a_p1cp7a1 a_p1cp8a1",
  ]))
}

test "whatever fails, just one station gets a back, and it gets it again when it asks again" {
  with_two_leaves(() => expect_survives_faults("back a_p1a1", [
    "ok a_p1b1", "error has_back", "error has_back", "error has_back",
  ]))
}

test "whatever fails, each request for a retake gets one take, and no take is skipped" {
  with_two_leaves(() => expect_survives_faults("retake a_p1a1", [
    "ok a_p1a2", "ok a_p1a3", "ok a_p1a4", "ok a_p1a5",
  ]))
}

test "whatever fails, just one of the stations that withdraw the same labels changes them" {
  with_two_leaves(() => expect_survives_faults("withdraw a_p1a1 a_p2a1", [
    "ok 2", "ok 0", "ok 0", "ok 0",
  ]))
}

test "whatever fails, a withdrawal or a reinstatement takes effect whole, and only once" {
  (verb, opposite) = each(("withdraw", "reinstate"), ("reinstate", "withdraw"))
  labels = "a_p1a1 a_p2a2 a_p2a1"
  with_two_leaves(() => {
    expect ask("setup", 2, "retake a_p2a1") == "ok a_p2a2"
    expect ask("setup", 3, "{opposite} {labels}").starts_with("ok ")
    standing = "ok end a_p1a1:1 a_p2a1:2 a_p2a2:2"
    withdrawn = "ok end a_p1a1:- a_p2a1:- a_p2a2:-"
    (undone, done) = if verb == "withdraw" { (standing, withdrawn) } else { (withdrawn, standing) }

    heard = simulate(() => ask("cam1", 1, "{verb} {labels}"))
    power_loss()
    start([])
    was_saved = ask("cam2", 0, "list a - 9") == done
    expect (was_saved and heard == "ok 3") or heard is "" | "error full" | "error unavailable"

    // Another station undoes it, so the request would show if it took effect a second time.
    expect ask("cam2", 1, "{opposite} {labels}") == if was_saved { "ok 3" } else { "ok 0" }
    expect ask_from("retry", "cam1", 1, "{verb} {labels}") == "ok 3"
    expect ask("cam2", 0, "list a - 9") == if was_saved { undone } else { done }
  })
}

test "a request that met a full disk is carried out once, though its refusal arrived twice" {
  with_two_leaves(
    () => expect_survives_faults(
      "retake a_p1a1",
      ["ok a_p1a2", "ok a_p1a3", "ok a_p1a4", "ok a_p1a5"],
      replay: "disk_full(write, 1), repeated(datagram, 3)",
    )
  )
}

test "batches are kept through a crash just after their replies, though the restart is slow" {
  with_two_leaves(
    () => expect_survives_faults(
      "before a_p2a1 1 2",
      [
        "ok a_p1p1a1 a_p1p1b1",
        "ok a_p1p2a1 a_p1p2b1",
        "ok a_p1p3a1 a_p1p3b1",
        "ok a_p1p4a1 a_p1p4b1",
      ],
      replay: "crash(end_of_work, 1), order(103702453)",
    )
  )
}

// A copy finds the first one's receipt before it's on disk, and that save may yet fail.
test "whatever fails, a copy or a query never shows labels that weren't kept" {
  with_two_leaves(() => {
    datagrams = ["cam1 1 append a 1 1", "cam1 1 append a 1 1", "cam1 2 neighbors a_p2a1"]
    heard = simulate(() => tasks.map_index(3, i => send("socket-{i}", datagrams[i])))

    // Another station gets in first, and would take the label if it had been forgotten.
    power_loss()
    start([])
    other = ask("cam2", 1, "append a 1 1")
    retried = ask("cam1", 1, "append a 1 1")
    expect [other, retried].sorted() == ["ok a_p3a1", "ok a_p4a1"]

    for reply in heard[..2] {
      if reply is "" | "cam1 1 error full\n" | "cam1 1 error unavailable\n" { continue }
      expect reply == "cam1 1 ok a_p3a1\n" and retried == "ok a_p3a1"
    }

    if heard[2] is not "" | "cam1 2 ok a_p1a1 -\n" {
      expect heard[2] == "cam1 2 ok a_p1a1 a_p3a1\n" and retried == "ok a_p3a1"
    }
  })
}

test "every kind of request gets its first answer after a restart, and issues nothing more" {
  exchanges: List<(Text, Text)> = [
    ("retake a_p1b1", "error unknown_label"),
    ("back a_p1a1", "ok a_p1b1"),
    ("back a_p1a1", "error has_back"),
    ("retake a_p1b1", "ok a_p1b2"),
    ("retake a_p1a1", "ok a_p1a2"),
    ("after a_p1a2 1 1", "ok a_p1p1a1"),
    ("before a_p1b2 1 1", "ok a_p0a1"),
    ("inside a_p1b1 1 2", "ok a_p1cp1a1 a_p1cp1b1"),
  ]

  with_two_leaves(() => {
    for id, (request, reply) in exchanges { expect ask("cam1", id, request) == reply }

    match each(0..3) {
      0 => kill()
      1 => power_loss()
      else => send_sigterm()
    }

    start([])
    for id, (request, reply) in exchanges { expect ask("cam1", id, request) == reply }
    expect ask("cam2", 0, "position a_p2a1") == "ok 7 7"
    expect ask("cam2", 1, "retake a_p1a1") == "ok a_p1a3"
    expect ask("cam2", 2, "retake a_p1b1") == "ok a_p1b3"
  })
}

// ## The data folder

// Returns the log of a start that has to exit with code 2.
fn refused_start(arguments: Str) -> Text {
  server = start_command("--listen 127.0.0.1:8090 {arguments}")
  expect server.wait_for_exit(1m) == 2 and server.stdout() == ""
  server.stderr()
}

// Returns the log of a start that has to exit with code 2, and leave the disk as it was.
fn refused_untouched(arguments: Str) -> Text {
  changes = main_host().edit_disk(disk => disk.changes_tried)
  log = refused_start(arguments)
  expect main_host().edit_disk(disk => disk.changes_tried) == changes
  log
}

test "the first start takes --new, and no later one does" {
  with_empty_disk(() => {
    expect refused_untouched("--data data").contains("data is missing or holds no data")
    if each(true, false) {
      main_host().edit_disk(disk => { disk.folders["data"] = true })
      expect refused_untouched("--data data").contains("data is missing or holds no data")
    }

    start_with(["--new"])
    labels = "ok smith_p1a1 smith_p1b1 smith_p2a1 smith_p2b1"
    expect ask("cam1", 1, "append smith 2 2") == labels
    if each(true, false) { send_sigterm() } else { kill() }

    expect refused_untouched("--data data --new").contains("data already holds data")
    start_with(each([], ["DATA_THERE=1"]))
    expect ask("cam2", 1, "append smith 1 1") == "ok smith_p3a1"
    expect ask("cam1", 1, "append smith 2 2") == labels
  })
}

test "--new is refused after the first start, even if no label was issued" {
  with_server(() => {
    send_sigterm()
    expect refused_untouched("--data data --new").contains("Start without --new")
  })
}

test "a mistyped folder is refused, and isn't created" {
  with_server(() => {
    expect ask("cam1", 1, "append smith 1 1") == "ok smith_p1a1"
    send_sigterm()
    log = refused_start("--data dtaa")
    expect log.contains("dtaa") and log.contains("--new")
    expect not main_host().edit_disk(disk => disk.is_folder("dtaa"))
  })
}

// Removes a file, or keeps just its first bytes, as a copy that went wrong might.
fn lose_file(path: Str, bytes_left: Size?) {
  bytes = read_file_bytes(path) else panic("{path} is missing")
  if bytes_left is some(size) {
    write_file(path, bytes.first_items(size))
  } else {
    remove_file(path)
  }
}

test "whatever the folder has lost, the server either knows its labels or doesn't start" {
  with_server(() => {
    expect ask("cam1", 1, "append a 1 1") == "ok a_p1a1"
    send_sigterm()

    for name in ["state.0", "state.1"] {
      if each(true, false) { lose_file("data/{name}", each(none, 0, 1, 64)) }
    }

    if each(true, false) {
      for name in ["state.end", "state.repeats", "state.room"] { remove_file("data/{name}") }
    }

    write_file("data/README.txt", "This isn't the server's.")
    server = start_command("--listen 127.0.0.1:8090 --data data")
    if server.wait_for_exit(1m) is some(code) {
      expect code is 2 | 4 and server.stdout() == ""
    } else {
      expect ask("cam2", 1, "append a 1 1") == "ok a_p2a1"
    }
  })
}

// ## Restoring a backup

type Backup = List<(Text, List<u8>)>

fn files_in_folder() -> Backup {
  paths = main_host().edit_disk(disk => disk.files.keys()).filter(path => path.starts_with("data/"))
  paths.map(path => (copy path, read_file_bytes(path) else panic("{path} is missing")))
}

// Stops the server, and copies the files in its folder.
fn back_up() -> Backup {
  send_sigterm()
  files_in_folder()
}

// Stops the server, and replaces the files in its folder.
fn restore(backup: Backup) {
  for (path, _) in back_up() { remove_file(path) }
  for (path, bytes) in backup { write_file(path, bytes) }
}

// Starts the server with a list of file names, and returns what it printed before it listened.
fn start_with_list(file_names: [Text], options: [Text] = []) -> Text {
  write_file("list", file_names.join("\n"))
  since = checkpoint()
  start_with(["--issued", "list"] + options)
  wait_for(1m, () => since.output().contains("listening on"))  // `start` doesn't wait for a list.
  since.output().cut_text("listening on").0.trim_end()
}

test "the labels that a backup lacks are put on record for good from their file names" {
  with_server(() => {
    first_answer = "ok smith_p1a1 smith_p1b1 smith_p2a1 smith_p2b1"
    expect ask("cam1", 1, "append smith 2 2") == first_answer
    backup = back_up()
    start([])
    expect ask("cam1", 2, "append smith 1 2") == "ok smith_p3a1 smith_p3b1"
    expect ask("cam1", 3, "retake smith_p1a1") == "ok smith_p1a2"

    restore(backup)
    files: List<Text> = ["smith_p3b1_raw.dng", "smith_p1a1.tif", "smith_p3a1.tif", "smith_p1a2.tif"]
    expect start_with_list(files) == "added 3 labels"
    expect ask("cam2", 1, "append smith 1 2") == "ok smith_p4a1 smith_p4b1"
    expect ask("cam2", 2, "retake smith_p1a1") == "ok smith_p1a3"
    expect ask("cam2", 3, "position smith_p3b1") == "ok 6 8"
    expect ask("cam1", 1, "append smith 2 2") == first_answer

    kill()
    start_with([])
    expect ask("cam2", 3, "position smith_p3b1") == "ok 6 8"
    expect start_with_list(files) == "added 0 labels"
    expect ask("cam2", 3, "position smith_p3b1") == "ok 6 8"
  })
}

test "a restore forgets what was withdrawn or reinstated since the backup, whatever is listed" {
  with_two_leaves(() => {
    expect ask("cam1", 1, "withdraw a_p1a1") == "ok 1"
    backup = back_up()
    start([])
    expect ask("cam1", 2, "append a 1 1") == "ok a_p3a1"
    expect ask("cam1", 3, "reinstate a_p1a1") == "ok 1"
    expect ask("cam1", 4, "withdraw a_p2a1 a_p3a1") == "ok 2"

    // The entries of a list can be given as they are.
    restore(backup)
    expect start_with_list(["a_p1a1:1", "a_p2a1:-", "a_p3a1:-"]) == "added 1 label"
    expect ask("cam1", 0, "list a - 9") == "ok end a_p1a1:- a_p2a1:1 a_p3a1:2"
  })
}

test "with no backup at all, --new starts from the list" {
  with_empty_disk(() => {
    expect start_with_list(["jones_p2cp1b3.tif"], ["--new"]) == "new album jones\nadded 5 labels"
    expect ask("cam1", 0, "position jones_p2cp1b3") == "ok 3 3"
    expect ask("cam1", 1, "retake jones_p2cp1b1") == "ok jones_p2cp1b4"
    expect ask("cam1", 2, "append jones 1 1") == "ok jones_p3a1"
    expect ask("cam1", 0, "position jones_p1a1") == "error unknown_label"
  })
}

test "listed labels can use up an album's first and last numbers, and no_room is remembered" {
  with_empty_disk(() => {
    _ = start_with_list(["smith_d00000000a1.tif", "smith_w99999999a1.tif"], ["--new"])
    expect ask("cam1", 1, "append smith 1 1") == "error no_room"
    expect_replies("cam2", [
      "before smith_d00000000a1 1 1 => error no_room",
      "after smith_w99999999a1 1 1 => error no_room",
      "after smith_d00000000a1 1 1 => ok smith_d00000000p1a1",
      "inside smith_w99999999a1 1 1 => ok smith_w99999999cp1a1",
    ])

    kill()
    start_with([])
    expect ask("cam1", 1, "append smith 1 1") == "error no_room"
    expect ask("cam1", 1, "append jones 1 1") == "error id_in_use"
  })
}

test "a list doesn't stand in for --new, or excuse it" {
  with_server(() => {
    send_sigterm()
    write_file("list", "a_p1a1.tif")
    expect refused_untouched("--data dtaa --issued list").contains("holds no data")
    expect refused_untouched("--data data --issued list --new").contains("already holds data")
  })
}

test "a bad line is named, and nothing is recorded or created" {
  bad = each("Thumbs.db", "smith_p10a1.tif", "smith_q05a1.tif", "smith_p9a0.tif", "smith_p9at10000")
  with_server(() => {
    send_sigterm()
    write_file("list", "smith_p9a1.tif\r\n{bad}\r\ndesktop.ini\r\n")
    log = refused_start("--data data --issued list")
    expect log.contains("line 2 ") and log.ends_with(": {bad}\n")
    expect log.ends_with(refused_untouched("--data other --new --issued list"))

    start([])
    expect ask("cam1", 0, "position smith_p9a1") == "error unknown_label"
  })
}

test "a line with no label is refused before the folder is opened" {
  with_server(() => {
    send_sigterm()
    write_file("list", "a_p1a1.tif\nThumbs.db")
    expect refused_untouched("--data data --issued list").contains("line 2 ")
  })
}

test "a take above 9,999 may be listed once it's on record" {
  with_empty_disk(() => {
    expect start_with_list(["a_p1as9999.tif"], ["--new"]) == "new album a\nadded 9999 labels"
    expect ask("cam1", 1, "retake a_p1a1") == "ok a_p1at10000"
    expect start_with_list(["a_p1at10000.tif", "a_p2a1.tif"]) == "added 1 label"

    send_sigterm()
    write_file("list", "a_p1at10000.tif\nThumbs.db")
    expect refused_start("--data data --issued list").contains("line 2 ")
  })
}

test "a list can't bring in an album that clashes, and a listed album keeps its name" {
  with_empty_disk(() => {
    write_file("list", "smith_p2_p1a1.tif\nsmith_p1a1.tif")
    expect refused_untouched("--data data --new --issued list").contains("line 2 ")
    expect start_with_list(["smith_p2_p1a1.tif"], ["--new"]) == "new album smith_p2\nadded 1 label"
    expect ask("cam1", 1, "append smith 1 1") == "error album_clash"

    send_sigterm()
    write_file("list", "jones_p1a1.tif\nsmith_p1a1.tif")
    expect refused_start("--data data --issued list").contains("line 2 has an album that clashes")
    start_with([])
    expect ask("cam1", 0, "page jones 1") == "error unknown_album"
  })
}

test "a second list is refused, so that the first isn't ignored" {
  with_server(() => {
    send_sigterm()
    for album in ["a", "b"] { write_file(album, "{album}_p1a1.tif") }
    expect refused_untouched("--data data --issued a --issued b").contains("one list")
  })
}

test "a list that can't be read is named, and nothing is recorded or created" {
  with_server(() => {
    send_sigterm()
    file = each("lsit", "/tmp")
    expect refused_untouched("--data data --issued {file}").contains(file)
    expect refused_untouched("--data other --new --issued {file}").contains(file)
  })
}

// The server is stopped, and its folder has only smith_p1a1.
fn with_one_label_backed_up(scenario: fn()) {
  with_server(() => {
    expect ask("setup", 1, "append smith 1 1") == "ok smith_p1a1"
    send_sigterm()
    scenario()
  })
}

test "a line that has several names is refused" {
  names: List<Text> = ["smith_p1a1.tif", "smith_p2a1.tif", "smith_p3a1.tif"]
  separator = each("  ", "\t", ",", "\r", "\0", "")
  with_one_label_backed_up(() => {
    write_file("list", names.join(separator))
    log = refused_untouched("--data data --issued list")
    expect log.contains("line 1 ") and log.contains("one name on each line")
    expect log == refused_untouched("--data other --new --issued list")

    start_with([])
    expect ask("cam1", 0, "position smith_p2a1") == "error unknown_label"
    expect start_with_list(names) == "added 2 labels"
    expect ask("cam1", 1, "append smith 1 1") == "ok smith_p4a1"
  })
}

test "an ending may have anything but a whole label" {
  with_one_label_backed_up(() => {
    write_file("list", "smith_p2a1.tif\nsmith_p3a1.old_p4a1")
    expect refused_untouched("--data data --issued list").contains("line 2 ")

    names = ["smith_p2a1_raw.dng", "smith_p3a1 copy 2.jpg", "smith_p4a1_p9a1.tif", "smith_p5a1:5"]
    expect start_with_list(names.map(name => "{name}\r")) == "added 4 labels"
    expect ask("cam1", 1, "append smith 1 1") == "ok smith_p6a1"
    expect ask("cam1", 2, "append smith_p3a1.old_p4a1 1 1") == "error bad_arguments"
  })
}

test "names that are run together with no ending are read as one label, of another album" {
  with_one_label_backed_up(() => {
    write_file("list", "smith_p1a1smith_p2a1")
    expect refused_start("--data data --issued list").contains("line 1 has an album that clashes")

    server = start_command("--listen 127.0.0.1:8090 --data other --new --issued list")
    wait_for(1m, () => server.stdout().contains("listening on"))
    expect server.stdout().starts_with("new album smith_p1a1smith\nadded 1 label\nlistening on")
    expect ask("cam1", 0, "position smith_p2a1") == "error unknown_label"
  })
}

test "a list that has no labels is refused" {
  with_one_label_backed_up(() => {
    write_file("list", each("", "\n \t\r\n\n", "\u{feff}"))
    expect refused_untouched("--data data --issued list").contains("has no labels")
    expect refused_untouched("--data other --new --issued list").contains("has no labels")

    expect start_with_list(["smith_p1a1.tif"]) == "added 0 labels"
    expect ask("cam1", 0, "position smith_p1a1") == "ok 1 1"
  })
}

test "a list's new albums are named ahead of its count" {
  names: List<Text> = [
    "smith_p1a1.tif", "jones_p1a1.tif", "edited_smith_p2a1.tif", "jones_p2a1.tif",
  ]
  announced = "new album edited_smith\nnew album jones\n"
  if each(true, false) {
    with_one_label_backed_up(() => {
      expect start_with_list(names) == "{announced}added 3 labels"
      expect start_with_list(names) == "added 0 labels"
    })
  } else {
    with_empty_disk(() => {
      expect start_with_list(names, ["--new"]) == "{announced}new album smith\nadded 4 labels"
    })
  }
}

test "a list that had a prefixed name can be mended, and its stray label withdrawn" {
  with_one_label_backed_up(() => {
    expect start_with_list(["edited_smith_p2a1.tif"]) == "new album edited_smith\nadded 1 label"
    send_sigterm()
    expect start_with_list(["smith_p2a1.tif"]) == "added 1 label"
    expect_replies("cam1", [
      "withdraw edited_smith_p2a1 => ok 1",
      "append smith 1 1 => ok smith_p3a1",
      "list edited_smith - 9 => ok end edited_smith_p2a1:-",
    ])
  })
}

// These are in byte order, which isn't the order of their labels.
const similar_albums: List<Text> = ["1.2", "a", "a-2", "a.", "a_2", "ab", "edited_a"]

fn similar_album(pick: u8) -> Text { one_of(similar_albums, pick) }

test "every album that a list makes is named once, in byte order, before it's saved" (
  on_record: List<u8>,
  first: u8,
  others: List<u8>,
) {
  known = Set.of(on_record.map(similar_album))
  listed = ([first] + others).map(similar_album)
  made = similar_albums.filter(album => listed.has(album) and not known.has(album))
  with_server(() => {
    // An album is on record even if nothing in it stands.
    for id, album in known.keys() {
      expect ask("setup", id, "append {album} 1 1") == "ok {album}_p1a1"
      if id % 2 == 0 { expect ask("cam1", id, "withdraw {album}_p1a1") == "ok 1" }
    }

    send_sigterm()
    write_file("list", listed.map(album => "{album}_p2a1.tif").join("\n"))
    set_disk_fault(:slow(1s))
    server = start_command("--listen 127.0.0.1:8090 --data data --issued list")
    announced = made.map(album => "new album {album}\n").join("")
    if not made.is_empty() {
      wait_for(1m, () => server.stdout() != "")
      expect server.stdout() == announced
    }

    wait_for(1m, () => server.stdout().contains("listening on"))
    expect server.stdout().starts_with("{announced}added ")
  })
}

// This takes two changes to save. With all of it on record, its last label is page 3 of 3.
const long_list: List<Text> = ["a_p1as9999.tif", "a_p2a2.tif", "a_p3a1.tif"]

test "no request is answered while the list is being saved" {
  with_server(() => {
    send_sigterm()
    write_file("list", long_list.join("\n"))
    set_disk_fault(:slow(1s))
    _ = start_command("--listen 127.0.0.1:8090 --data data --issued list")

    udp_connect_to("cam1", 8090)
    var reply = List<u8>()
    while reply.is_empty() {
      reply = write_bytes("cam1", "cam1 0 position a_p3a1", 300ms).bytes()
    }

    expect reply == "cam1 0 ok 3 3\n"
  })
}

test "a list that a full disk cut short has to be given again" {
  with_server(() => {
    send_sigterm()
    files = List.filled_by(20_000, i => "album-{i}_p1a1")
    write_file("list", files.join("\n"))
    main_host().edit_disk(disk => { disk.free_bytes = 1_000_000 })
    server = start_command("--listen 127.0.0.1:8090 --data data --issued list")
    announced = List.filled_by(files.size, i => "new album album-{i}\n").sorted().join("")
    expect server.wait_for_exit(1m) == 1 and server.stdout() == announced

    main_host().edit_disk(disk => { disk.free_bytes = 1_000_000_000 })
    expect refused_start("--data data").contains("--issued")
    _ = start_with_list(files)
    start_with([])
    expect ask("cam1", 1, "append album-19999 1 1") == "ok album-19999_p2a1"
  })
}

test "a list that met a disk that was already full has to be given again" {
  with_one_label_backed_up(() => {
    write_file("list", "smith_p2a1.tif")
    write_file("empty", "")
    write_file("clashing", "smith_letters_p1a1.tif")
    main_host().edit_disk(disk => { disk.max_file_size = 0 })
    expect start_command("--listen 127.0.0.1:8090 --data data --issued list").wait_for_exit(1m) == 1

    main_host().edit_disk(disk => { disk.max_file_size = 1 << 30 })
    for options in ["", " --issued empty", " --issued clashing", ""] {
      _ = refused_start("--data data{options}")
    }

    expect start_with_list(["smith_p2a1.tif"]) == "added 1 label"
    expect ask("cam1", 1, "append smith 1 1") == "ok smith_p3a1"
  })
}

// Some disks refuse every write, and others begin to fail at any step of a start.
test "however the disk fails a start that has a list, the next one has the list or refuses" {
  is_new = each(false, true)
  fault = each(0..5)
  with_one_label_backed_up(() => {
    write_file("list", "smith_p2a1.tif")
    start_line = "--listen 127.0.0.1:8090 --data {if is_new { "other" } else { "data" }}"
    main_host().edit_disk(disk => match fault {
      0 => disk.max_file_size = 0
      1 => disk.free_bytes = 0
      2 => disk.fullness = each(:full, :filling)
      3 => disk.syncs_before_failure = each(0..30)
      else => disk.failing_changes = [each(0..60)]
    })

    first = start_command("{start_line} --issued list{if is_new { " --new" } else { "" }}")
    _ = first.wait_for_exit(1m)
    first.signal(:kill)
    main_host().edit_disk(disk => {
      disk.max_file_size = 1 << 30
      disk.free_bytes = 1_000_000_000
      disk.fullness = :not_full
      disk.syncs_before_failure = none
      disk.failing_changes = []
    })

    // If a new folder or its first file couldn't be made, there's nowhere to remember the list.
    paths = main_host().edit_disk(disk => disk.files.keys())
    is_out_of_reach = is_new and fault == 4 and not paths.any(path => path.starts_with("other/"))
    for option in ["", " --new"] {
      if is_out_of_reach and option == " --new" { continue }
      server = start_command(start_line + option)
      if server.wait_for_exit(1m) is some(code) {
        expect code == 2
      } else {
        expect ask("cam1", 0, "position smith_p2a1").starts_with("ok ")
        server.signal(:kill)
      }
    }
  })
}

test "a list that's refused, or whose folder is in use, doesn't hold up the next start" {
  with_one_label_backed_up(() => {
    write_file("list", each("smith_letters_p1a1.tif", "smith_p1at10000.tif"))
    expect refused_start("--data data --issued list").contains("line 1 ")

    start([])
    expect start_command("--listen 127.0.0.1:8091 --data data --issued list").wait_for_exit(1m) == 3
    send_sigterm()
    start([])
    expect ask("cam1", 1, "append smith 1 1") == "ok smith_p2a1"
  })
}

test "a list stays saved though its start then finds the port in use" {
  with_one_label_backed_up(() => {
    write_file("list", "smith_p2a1.tif")
    rival = start_command("--listen 127.0.0.1:8090 --data other --new")
    wait_for(1m, () => rival.stdout().contains("listening on"))
    server = start_command("--listen 127.0.0.1:8090 --data data --issued list")
    expect server.wait_for_exit(1m) == 1 and server.stdout() == "added 1 label\n"

    rival.signal(:kill)
    start([])
    expect ask("cam1", 1, "append smith 1 1") == "ok smith_p3a1"
  })
}

test "a list leaves a damaged folder as it was" {
  with_one_label_backed_up(() => {
    write_file("list", "smith_p2a1.tif")
    journals = files_in_folder().filter(((path, _)) => path is "data/state.0" | "data/state.1")
    (path, bytes) = journals.max_by(journal => journal.1.size) else panic("it has two")
    write_file(path, concat(["x".repeat(64), bytes[64..]]))
    damaged = files_in_folder()

    server = start_command("--listen 127.0.0.1:8090 --data data --issued list")
    expect server.wait_for_exit(1m) == 4 and server.stdout() == ""
    expect files_in_folder() == damaged
  })
}

// The folder is new, or else a backup that knows of no label.
fn expect_list_survives_faults(is_new: Bool) {
  write_file("list", long_list.join("\n"))
  options = if is_new { "--issued list --new" } else { "--issued list" }
  printed = simulate(() => {
    server = start_command("--listen 127.0.0.1:8090 --data data {options}")
    wait(1s)
    server.signal(:kill)
    server.stdout()
  })

  // A start script that has no list gets in first.
  power_loss()
  server = start_command("--listen 127.0.0.1:8090 --data data")
  if server.wait_for_exit(1s) is some(code) {
    expect code == 2 and printed is "" | "new album a\n"
  } else if ask("cam1", 0, "position a_p3a1") != "ok 3 3" {
    // The fault came before the old folder was touched, as if the list had never been given.
    expect not is_new and printed == ""
    expect ask("cam1", 0, "position a_p1a1") == "error unknown_label"
  }

  server.signal(:kill)
  _ = start_with_list(long_list, if server.stderr().contains("no data") { ["--new"] } else { [] })
  power_loss()
  start_with([])
  expect ask("cam1", 0, "position a_p3a1") == "ok 3 3"
  expect ask("cam1", 1, "retake a_p1a1") == "ok a_p1at10000"
}

test "whatever fails, a restored server never answers with only part of its list" {
  with_server(() => {
    send_sigterm()
    expect_list_survives_faults(is_new: false)
  })
}

test "whatever fails, a new server never answers without all of its list" {
  with_empty_disk(() => expect_list_survives_faults(is_new: true))
}

data Work { verb: u8, pick: u8 }

// Asks for labels beside those that are in `labels`, and returns the ones that it was given.
fn do_work(station: Str, work: [Work], labels: [Text]) -> List<Text> {
  var given = List<Text>()
  for id, Work { verb, pick } in work {
    label = one_of(labels + given, pick)
    requests = [
      "append a 1 2",
      "after {label} 2 1",
      "before {label} 1 2",
      "inside {label} 1 1",
      "back {label}",
      "retake {label}",
    ]
    reply = ask(station, id, one_of(requests, verb))
    if reply == "error has_back" { continue }
    words = reply.strip_prefix("ok ") else panic("it was refused: {reply}")
    given.extend(words.words().map(word => copy word))
  }

  given
}

test "whatever a restore forgets, no label that has a file is issued again" (
  backed_up: List<Work>,
  lost: List<Work>,
  deleted: List<u8>,
) {
  with_server(() => {
    expect ask("setup", 1, "append a 1 1") == "ok a_p1a1"
    first: List<Text> = ["a_p1a1"]
    older = first + do_work("before", backed_up, first)
    backup = back_up()
    start([])
    issued = older + do_work("lost", lost, older)

    restore(backup)
    gone = deleted.map(pick => one_of(issued, pick))
    scanned = issued.filter(label => not gone.has(label))
    if scanned.is_empty() {
      start([])  // There's nothing to list.
    } else {
      _ = start_with_list(scanned.reversed().map(label => "{label}.tif"))
    }

    // The same work is the likeliest to be given the same labels.
    for label in do_work("after", lost, older) { expect not scanned.has(label) }
    for label in scanned { expect ask("cam1", 0, "position {label}").starts_with("ok ") }
  })
}

// ## An album from start to finish

// Each line is a request and its reply. The station has to be a new one.
fn expect_replies(station: Str, lines: [Text]) {
  for id, line in lines {
    (request, reply) = line.cut_text(" => ")
    expect ask(station, id, request) == reply
  }
}

test "an album's pages follow its withdrawals and retakes, through a kill and a list" {
  with_server(() => {
    appended = "ok smith_p1a1 smith_p1b1 smith_p2a1 smith_p2b1"
      + " smith_p3a1 smith_p3b1 smith_p4a1 smith_p4b1"
    withdrawal = "withdraw smith_p4a1 smith_p4b1 smith_p1b1 smith_p4a1"
    expect ask("cam1", 1, "append smith 4 2") == appended
    expect ask("cam1", 2, withdrawal) == "ok 3"
    expect_replies("unused-labels", [
      "position smith_p3b1 => ok 5 5",
      "position smith_p1b1 => error withdrawn",
      "neighbors smith_p3a1 => ok smith_p2a1 -",
      "append smith 1 1 => ok smith_p5a1",
    ])

    expect_replies("blurred-take", [
      "retake smith_p2a1 => ok smith_p2a2",
      "page smith 2 => ok smith_p2a2",
      "withdraw smith_p2a2 smith_p1b1 => ok 1",
      "page smith 2 => ok smith_p2a1",
      "position smith_p2a2 => ok 2 6",
      "retake smith_p2a1 => ok smith_p2a3",
      "page smith 7 => error no_page",
      "page smith 0 => error no_page",
    ])

    expect_replies("withdrawn-back", [
      "back smith_p1a1 => error has_back",
      "retake smith_p1b1 => ok smith_p1b2",
      "position smith_p1b1 => ok 2 7",
    ])

    expect_replies("contents", [
      "inside smith_p4a1 1 1 => ok smith_p4cp1a1",
      "withdraw smith_p3a1 => ok 1",
      "neighbors smith_p4a1 => ok smith_p3b1 smith_p4cp1a1",
      "neighbors smith_p4cp1a1 => ok smith_p3b1 smith_p5a1",
    ])

    expect_replies("lists", [
      "list smith - 6 => ok more smith_p1a1:1 smith_p1b1:- smith_p1b2:2 smith_p2a1:3"
        + " smith_p2a2:- smith_p2a3:3",
      "list smith smith_p2a3 7 => ok end smith_p2b1:4 smith_p3a1:- smith_p3b1:5 smith_p4a1:-"
        + " smith_p4b1:- smith_p4cp1a1:6 smith_p5a1:7",
      "list smith smith_p5a1 1 => ok end",
      "list lee - 1 => error unknown_album",
      "append lee 1 1 => ok lee_p1a1",
      "withdraw lee_p1a1 => ok 1",
      "list lee - 1 => ok end lee_p1a1:-",
      "page lee 1 => error no_page",
      "list smith lee_p1a1 1 => error unknown_label",
      "list smith - 101 => error bad_arguments",
      "page smith two => error bad_arguments",
      "withdraw => error bad_arguments",
    ])

    expect_replies("before-the-kill", [
      "withdraw smith_p1a1 smith_p9a1 => error unknown_label",
      "page smith 1 => ok smith_p1a1",
      "reinstate smith_p4b1 smith_p1a1 => ok 1",
    ])

    kill()
    start([])
    expect ask("cam1", 1, "append smith 4 2") == appended
    expect ask("cam1", 2, withdrawal) == "ok 3"
    expect ask("cam1", 2, "reinstate smith_p4a1") == "error id_in_use"
    expect_replies("after-the-kill", [
      "position smith_p4b1 => ok 6 8",
      "position smith_p4a1 => error withdrawn",
    ])

    send_sigterm()
    expect start_with_list(["smith_p3a1.tif", "smith_p4a2.tif"]) == "added 1 label"
    expect ask("cam1", 3, "list smith smith_p2b1 5")
      == "ok more smith_p3a1:- smith_p3b1:5 smith_p4a1:- smith_p4a2:6 smith_p4b1:7"
  })
}

test "albums go by their accession numbers in every request, through a kill and a list" {
  with_server(() => {
    appended = "ok 1987.12.3_p1a1 1987.12.3_p1b1 1987.12.3_p2a1 1987.12.3_p2b1"
    expect ask("cam3", 1, "append 1987.12.3 2 2") == appended
    expect_replies("labels", [
      "append ph_2004_17 2 1 => ok ph_2004_17_p1a1 ph_2004_17_p2a1",
      "after ph_2004_17_p1a1 1 1 => ok ph_2004_17_p1p1a1",
      "inside ph_2004_17_p2a1 1 1 => ok ph_2004_17_p2cp1a1",
      "back ph_2004_17_p1a1 => ok ph_2004_17_p1b1",
      "retake ph_2004_17_p1a1 => ok ph_2004_17_p1a2",
    ])

    expect_replies("lookups", [
      "withdraw ph_2004_17_p1p1a1 1987.12.3_p2b1 => ok 2",
      "position ph_2004_17_p2a1 => ok 3 4",
      "neighbors ph_2004_17_p2a1 => ok ph_2004_17_p1a1 ph_2004_17_p2cp1a1",
      "page ph_2004_17 1 => ok ph_2004_17_p1a2",
      "list 1987.12.3 - 9 => ok end 1987.12.3_p1a1:1 1987.12.3_p1b1:2 1987.12.3_p2a1:3"
        + " 1987.12.3_p2b1:-",
    ])

    expect_replies("similar-names", [
      "append 1987-12-3 1 1 => ok 1987-12-3_p1a1",
      "append ph_2004_18 1 1 => ok ph_2004_18_p1a1",
      "position ph_2004_18_p1a1 => ok 1 1",
      "neighbors ph_2004_18_p1a1 => ok - -",
      "page 1987.12.4 1 => error unknown_album",
    ])

    longest = "1987.12.3.1987.12.3.1987.12.3.1987.12.34"
    expect_replies("limits", [
      "append .1987 1 1 => error bad_arguments",
      "append _1987 1 1 => error bad_arguments",
      "append PH_2004_17 1 1 => error bad_arguments",
      "append 1987/12 1 1 => error bad_arguments",
      "append {longest}5 1 1 => error bad_arguments",
      "append {longest} 1 1 => ok {longest}_p1a1",
    ])

    kill()
    write_file("list", "ph_2004_17.tif")
    expect refused_start("--data data --issued list").contains("line 1 ")
    files: List<Text> = ["1987.12.3_p3b1.tif", "ph_2004_17_p3a1_raw.dng", "ph_2004_17_p1a2.tif"]
    expect start_with_list(files) == "added 3 labels"
    expect ask("cam3", 1, "append 1987.12.3 2 2") == appended
    expect_replies("after-the-list", [
      "append 1987.12.3 1 1 => ok 1987.12.3_p4a1",
      "append ph_2004_17 1 1 => ok ph_2004_17_p4a1",
    ])
  })
}

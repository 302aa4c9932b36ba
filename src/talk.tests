// Scenes of requests that are sent again, or that meet a crash or a disk fault.
import tasks
import server/scenarios {
  checkpoint, kill, power_loss, send_sigterm, set_disk_fault, start, udp_connect_to, wait, wait_for,
  write_bytes,
}
import ./scene {
  ask, ask_as, ask_from, expect_replies, send, server_port, with_server, with_two_leaves,
}

with scenarios
with scene.FreshIds = scene.Counter {}

// ## Requests that are sent again

test "a late copy of a refused request is refused again" {
  with_server(() => {
    expect_replies([
      "cam1 1: after a_p1a1 1 1 => error unknown_label",
      "cam1 2: append a 1 1 => ok a_p1a1",
      "cam1 1: after a_p1a1 1 1 => error unknown_label",
    ])
  })
}

test "a repeated request gets the same labels, from any address and after any time" {
  with_server(() => {
    expect_replies([
      "cam1 1: append a 2 1 => ok a_p1a1 a_p2a1",
      "cam2 1: append a 1 1 => ok a_p3a1",
    ])
    power_loss()
    start([])
    scenarios.move_clock(scenarios.day * 4000)
    expect send("elsewhere", "cam1  1 append a 02 1\r\n") == "cam1 1 ok a_p1a1 a_p2a1\n"
    expect ask_as("cam1", 2, "append a 1 1") == "ok a_p4a1"
  })
}

test "an id can't be used for a different request" {
  with_server(() => {
    expect_replies([
      "cam1 1: append a 1 1 => ok a_p1a1",
      "cam1 1: append a 1 2 => error id_in_use",
      "cam1 1: append b 1 1 => error id_in_use",
      "cam1 1: append a 1 1 => ok a_p1a1",
    ])
  })
}

test "a station and an id may have capitals, and are compared exactly" {
  with_server(() => {
    id = "AEA621FE-C985-4C03-B720-C11C35DA34B0"
    for _ in 0..2 {
      expect send("cam1", "Cam1 {id} append lee 1 1") == "Cam1 {id} ok lee_p1a1\n"
    }

    lower = id.lower_ascii()
    expect send("cam1", "Cam1 {lower} append lee 1 1") == "Cam1 {lower} ok lee_p2a1\n"
    expect send("cam1", "cam1 {id} append lee 1 1") == "cam1 {id} ok lee_p3a1\n"
  })
}

test "copies of a request that arrive together issue one batch" {
  with_server(() => {
    replies = simulate(only: [], () => {
      tasks.map_index(3, i => send("copy-{i}", "cam1 1 append a 1 1"))
    })

    expect replies.all(reply => reply == "cam1 1 ok a_p1a1\n")
    expect ask("append a 1 1") == "ok a_p2a1"
  })
}

test "a copy isn't answered while the first is still being saved" {
  with_server(() => {
    set_disk_fault(:slow(5s))
    udp_connect_to("cam1", server_port)
    for _ in 0..2 {
      expect write_bytes("cam1", "cam1 1 append a 1 1", 1s).bytes().is_empty()
    }

    expect send("cam1", "").starts_with("cam1 1 ok a_p1a1\n")
  })
}

// ## Restarts and a full disk

test "a label isn't issued again after a power failure or a shutdown" {
  with_server(() => {
    expect ask("append a 1 1") == "ok a_p1a1"
    power_loss()
    start([])
    expect ask("append a 1 1") == "ok a_p2a1"

    since = checkpoint()
    send_sigterm()
    expect since.exit_codes() == [0]
    start([])
    expect ask("append a 1 1") == "ok a_p3a1"
  })
}

test "every kind of request gets its first answer after a restart, and issues nothing more" {
  exchanges: List<Text> = [
    "cam1 0: retake a_p1b1 => error unknown_label",
    "cam1 1: back a_p1a1 => ok a_p1b1",
    "cam1 2: back a_p1a1 => error has_back",
    "cam1 3: retake a_p1b1 => ok a_p1b2",
    "cam1 4: retake a_p1a1 => ok a_p1a2",
    "cam1 5: after a_p1a2 1 1 => ok a_p1p1a1",
    "cam1 6: before a_p1b2 1 1 => ok a_p0a1",
    "cam1 7: inside a_p1b1 1 2 => ok a_p1cp1a1 a_p1cp1b1",
  ]

  with_two_leaves(() => {
    expect_replies(exchanges)

    match each(0..3) {
      0 => kill()
      1 => power_loss()
      else => send_sigterm()
    }

    start([])
    expect_replies(exchanges)
    expect_replies([
      "position a_p2a1 => ok 7 7",
      "retake a_p1a1 => ok a_p1a3",
      "retake a_p1b1 => ok a_p1b3",
    ])
  })
}

test "a shutdown waits for a request that has begun" {
  with_server(() => {
    set_disk_fault(:slow(1s))
    (reply, _) = tasks.all(
      () => ask("append a 1 1"),
      () => {
        wait(100ms)
        send_sigterm()
      },
    )
    expect reply == "ok a_p1a1"
  })
}

test "a full disk refuses new labels, and still repeats old ones" {
  with_server(() => {
    expect ask_as("cam1", 1, "append a 1 1") == "ok a_p1a1"
    set_disk_fault(:full)
    expect_replies(["cam1 2: append a 1 1 => error full", "cam1 1: append a 1 1 => ok a_p1a1"])
    set_disk_fault(:ok)
    expect ask_as("cam1", 2, "append a 1 1") == "ok a_p2a1"
  })
}

// ## A fault at any step

// Two stations send a request while something fails, a third sends it afterward, and a fourth comes
// last. `replies` is what the four would get if they asked in turn and nothing failed. The test
// runs many times, with a crash, a power loss, a full disk or a failed sync at each step.
fn expect_survives_faults(request: Str, replies: [Text], replay: Str = "") {
  heard = simulate(replay: replay, () => tasks.map_index(2, i => ask_as("cam{i}", 1, request)))

  // A server that crashed may still be starting, and a datagram that's sent meanwhile is lost.
  wait_for(1m, () => ask_as("probe", 0, "position z_p1a1") == "error unknown_label")

  // Another station gets in first, and would take any labels that had been forgotten.
  other = ask_as("cam2", 1, request)
  power_loss()
  start([])

  // The network may have repeated a reply, which would still be waiting at the first socket.
  retried = List.filled_by(2, i => ask_from("retry-{i}", "cam{i}", 1, request))
  for i, reply in heard {
    expect reply == retried[i] or reply is "" | "error full" | "error unavailable"
  }

  expect (retried + [other]).sorted() == replies[..3].sorted()
  expect ask_as("cam2", 1, request) == other
  expect ask_as("cam3", 1, request) == replies[3]
}

test "whatever fails, labels that were sent are kept, and asking again issues no others" {
  with_server(() => expect_survives_faults("append a 2 1", [
    "ok a_p1a1 a_p2a1", "ok a_p3a1 a_p4a1", "ok a_p5a1 a_p6a1", "ok a_p7a1 a_p8a1",
  ]))
}

test "whatever fails, a batch after an item is issued once, and whole" {
  with_two_leaves(() => expect_survives_faults("after a_p1a1 2 1", [
    "ok a_p1p1a1 a_p1p2a1",
    "ok a_p1k9a1 a_p1p0a1",
    "ok a_p1k7a1 a_p1k8a1",
    "ok a_p1k5a1 a_p1k6a1",
  ]))
}

test "whatever fails, a batch before an item is issued once, and whole" {
  with_two_leaves(() => expect_survives_faults("before a_p2a1 1 2", [
    "ok a_p1p1a1 a_p1p1b1",
    "ok a_p1p2a1 a_p1p2b1",
    "ok a_p1p3a1 a_p1p3b1",
    "ok a_p1p4a1 a_p1p4b1",
  ]))
}

test "whatever fails, a batch inside an item is issued once, and whole" {
  with_two_leaves(() => expect_survives_faults("inside a_p1a1 2 1", [
    "ok a_p1cp1a1 a_p1cp2a1",
    "ok a_p1cp3a1 a_p1cp4a1",
    "ok a_p1cp5a1 a_p1cp6a1",
    "ok a_p1cp7a1 a_p1cp8a1",
  ]))
}

test "whatever fails, just one station gets a back, and it gets it again when it asks again" {
  with_two_leaves(() => expect_survives_faults("back a_p1a1", [
    "ok a_p1b1", "error has_back", "error has_back", "error has_back",
  ]))
}

test "whatever fails, each request for a retake gets one take, and no take is skipped" {
  with_two_leaves(() => expect_survives_faults("retake a_p1a1", [
    "ok a_p1a2", "ok a_p1a3", "ok a_p1a4", "ok a_p1a5",
  ]))
}

test "whatever fails, just one of the stations that withdraw the same labels changes them" {
  with_two_leaves(() => expect_survives_faults("withdraw a_p1a1 a_p2a1", [
    "ok 2", "ok 0", "ok 0", "ok 0",
  ]))
}

test "whatever fails, a withdrawal or a reinstatement takes effect whole, and only once" {
  (verb, opposite) = each(("withdraw", "reinstate"), ("reinstate", "withdraw"))
  labels = "a_p1a1 a_p2a2 a_p2a1"
  with_two_leaves(() => {
    expect ask("retake a_p2a1") == "ok a_p2a2"
    expect ask("{opposite} {labels}").starts_with("ok ")
    standing = "ok end a_p1a1:1 a_p2a1:2 a_p2a2:2"
    withdrawn = "ok end a_p1a1:- a_p2a1:- a_p2a2:-"
    (undone, done) = if verb == "withdraw" { (standing, withdrawn) } else { (withdrawn, standing) }

    heard = simulate(() => ask_as("cam1", 1, "{verb} {labels}"))
    power_loss()
    start([])
    was_saved = ask("list a - 9") == done
    expect (was_saved and heard == "ok 3") or heard is "" | "error full" | "error unavailable"

    // Another station undoes it, so the request would show if it took effect a second time.
    expect ask_as("cam2", 1, "{opposite} {labels}") == if was_saved { "ok 3" } else { "ok 0" }
    expect ask_from("retry", "cam1", 1, "{verb} {labels}") == "ok 3"
    expect ask("list a - 9") == if was_saved { undone } else { done }
  })
}

test "a request that met a full disk is carried out once, though its refusal arrived twice" {
  with_two_leaves(
    () => expect_survives_faults(
      "retake a_p1a1",
      ["ok a_p1a2", "ok a_p1a3", "ok a_p1a4", "ok a_p1a5"],
      replay: "disk_full(write, 1), repeated(datagram, 3)",
    )
  )
}

test "batches are kept through a crash just after their replies, though the restart is slow" {
  with_two_leaves(
    () => expect_survives_faults(
      "before a_p2a1 1 2",
      [
        "ok a_p1p1a1 a_p1p1b1",
        "ok a_p1p2a1 a_p1p2b1",
        "ok a_p1p3a1 a_p1p3b1",
        "ok a_p1p4a1 a_p1p4b1",
      ],
      replay: "crash(end_of_work, 1), order(103702453)",
    )
  )
}

// A copy finds the first one's receipt before it's on disk, and that save may yet fail.
test "whatever fails, a copy or a query never shows labels that weren't kept" {
  with_two_leaves(() => {
    datagrams = ["cam1 1 append a 1 1", "cam1 1 append a 1 1", "cam1 2 neighbors a_p2a1"]
    heard = simulate(() => tasks.map_index(3, i => send("socket-{i}", datagrams[i])))

    // Another station gets in first, and would take the label if it had been forgotten.
    power_loss()
    start([])
    other = ask_as("cam2", 1, "append a 1 1")
    retried = ask_as("cam1", 1, "append a 1 1")
    expect [other, retried].sorted() == ["ok a_p3a1", "ok a_p4a1"]

    for reply in heard[..2] {
      if reply is "" | "cam1 1 error full\n" | "cam1 1 error unavailable\n" { continue }
      expect reply == "cam1 1 ok a_p3a1\n" and retried == "ok a_p3a1"
    }

    if heard[2] is not "" | "cam1 2 ok a_p1a1 -\n" {
      expect heard[2] == "cam1 2 ok a_p1a1 a_p3a1\n" and retried == "ok a_p3a1"
    }
  })
}

// These tests run the real main on a simulated network, disk and clock.
import server/scenarios { checkpoint, power_loss, send_sigterm, start, udp_connect_to, write_bytes }

with scenarios

fn with_server(scenario: fn()) {
  scenarios.run(main, settings: ["--listen", "127.0.0.1:8090", "--data", "data"], scenario)
}

// Sends a datagram from the named socket, and returns the reply, which is empty if none came.
fn send(socket: Str, datagram: [u8]) -> Text {
  udp_connect_to(socket, 8090)
  write_bytes(socket, datagram, 15s).bytes().utf8_lossy()
}

// Sends a station's request, and returns the reply without its header.
fn ask(station: Str, id: Int, request: Str) -> Text {
  send(station, "{station} {id} {request}").trim_prefix("{station} {id} ").trim_end()
}

test "each album's leaves are numbered in the order that they're appended" {
  with_server(() => {
    expect send("cam1", "cam1 1 append smith 2 2\n")
      == "cam1 1 ok smith_p1a1 smith_p1b1 smith_p2a1 smith_p2b1\n"
    expect ask("cam2", 1, "append smith-2 1 1") == "ok smith-2_p1a1"
    expect ask("cam2", 2, "append smith 1 1") == "ok smith_p3a1"
  })
}

test "a malformed request is refused" {
  with_server(() => {
    expect ask("cam1", 1, "shred smith") == "error unknown_command"
    for arguments in ["", "a 1", "a 1 1 1", "A 1 1", "a 0 1", "a 101 1", "a -1 1", "a 1 3"] {
      expect ask("cam1", 1, "append {arguments}") == "error bad_arguments"
    }

    expect ask("cam1", 1, "append a 1 1") == "ok a_p1a1"
  })
}

test "a datagram that isn't a request gets no reply" {
  with_server(() => {
    for text in ["cam1 1", "GET / HTTP/1.1", "cam1 1 ok a_p1a1", "cam1 1 error no_room"] {
      expect send("stranger", text) == ""
    }

    expect send("stranger", [0, 1, 0xff]) == ""
    expect send("stranger", "cam1 1 append a 1 1".pad_end(513)) == ""
    expect send("cam1", "cam1 1 append a 1 1".pad_end(512)) == "cam1 1 ok a_p1a1\n"
  })
}

test "a label isn't issued again after a power failure or a shutdown" {
  with_server(() => {
    expect ask("cam1", 1, "append a 1 1") == "ok a_p1a1"
    power_loss()
    start([])
    expect ask("cam1", 2, "append a 1 1") == "ok a_p2a1"

    since = checkpoint()
    send_sigterm()
    expect since.exit_codes() == [0]
    start([])
    expect ask("cam1", 3, "append a 1 1") == "ok a_p3a1"
  })
}

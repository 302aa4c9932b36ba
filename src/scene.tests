// Helpers for scenes, which are tests that run the real main on a simulated network, disk and
// clock.
import server/scenarios {
  checkpoint, HostProcess, main_host, read_file_bytes, remove_file, send_sigterm, start,
  start_command, udp_connect_to, wait_for, write_bytes, write_file,
}
import ./main

// ## Starting

pub const server_port = 8090

fn address_of(port: Int) -> Text { "127.0.0.1:{port}" }

// Starts the server, or restarts it. Later starts get the same options, even those after a fault.
pub fn start_with(options: [Text]) {
  start(["--listen", address_of(server_port), "--data", "data"] + options)
}

// Starts the server with a list of file names, and returns what it printed before it listened.
pub fn start_with_list(file_names: [Text], options: [Text] = []) -> Text {
  write_file("list", file_names.join("\n"))
  since = checkpoint()
  start_with(["--issued", "list"] + options)
  wait_for(1m, () => since.output().contains("listening on"))  // `start` doesn't wait for a list.
  since.output().cut_text("listening on").0.trim_end()
}

// Starts a process that the test watches for itself, and returns at once.
pub fn launch(arguments: Str, port: Int = server_port) -> HostProcess {
  start_command("--listen {address_of(port)} {arguments}")
}

pub fn wait_until_listening(server: HostProcess) {
  wait_for(1m, () => server.stdout().contains("listening on"))
}

// Returns the log of a start that has to exit with code 2.
pub fn refused_start(arguments: Str) -> Text {
  server = launch(arguments)
  expect server.wait_for_exit(1m) == 2 and server.stdout() == ""
  server.stderr()
}

// Returns the log of a start that has to exit with code 2, and leave the disk as it was.
pub fn refused_untouched(arguments: Str) -> Text {
  changes = main_host().edit_disk(disk => disk.changes_tried)
  log = refused_start(arguments)
  expect main_host().edit_disk(disk => disk.changes_tried) == changes
  log
}

// ## Asking

// Sends a datagram from the named socket, and returns the reply, which is empty if none came.
pub fn send(socket: Str, datagram: [u8]) -> Text {
  udp_connect_to(socket, server_port)
  write_bytes(socket, datagram, 15s).bytes().utf8_lossy()
}

// Sends a station's request, and returns the reply without its header.
pub fn ask_from(socket: Str, station: Str, id: Int, request: Str) -> Text {
  send(socket, "{station} {id} {request}").trim_prefix("{station} {id} ").trim_end()
}

// This is for a test that repeats an id, or in which several stations ask at once.
pub fn ask_as(station: Str, id: Int, request: Str) -> Text {
  ask_from(station, station, id, request)
}

pub data Counter { last: Int = 0 }

fn Counter.next(edit self) -> Int {
  @last += 1
  @last
}

// Each file of scenes provides this.
pub shared port FreshIds = Counter { next }

// Sends a request that has a new id.
pub fn ask(request: Str) -> Text { ask_as("anyone", FreshIds.next(), request) }

// Each line is "REQUEST => REPLY", which gets a new id, or else "STATION ID: REQUEST => REPLY".
pub fn expect_replies(lines: [Text]) {
  for line in lines {
    question = line.cut_text(" => ").0
    expect "{question} => {reply_to(question)}" == line
  }
}

fn reply_to(question: Str) -> Text {
  (header, rest) = question.cut_text(": ")
  request = rest else return ask(question)
  (station, id) = header.cut(' ')
  ask_as(station, id?.to_int() else panic("{header} has no id"), request)
}

// ## Where a scene begins

pub fn with_empty_disk(scenario: fn()) { scenarios.run(main.main, autostart: false, scenario) }

pub fn with_server(scenario: fn()) {
  with_empty_disk(() => {
    start_with(["--new"])
    start_with([])
    scenario()
  })
}

pub fn with_two_leaves(scenario: fn()) {
  with_server(() => {
    expect ask("append a 2 1") == "ok a_p1a1 a_p2a1"
    scenario()
  })
}

// The server is stopped, and its folder has only smith_p1a1.
pub fn with_one_label_backed_up(scenario: fn()) {
  with_server(() => {
    expect ask("append smith 1 1") == "ok smith_p1a1"
    send_sigterm()
    scenario()
  })
}

// ## Backups

pub type Backup = List<(Text, List<u8>)>

pub fn files_in_folder() -> Backup {
  paths = main_host().edit_disk(disk => disk.files.keys()).filter(path => path.starts_with("data/"))
  paths.map(path => (copy path, read_file_bytes(path) else panic("{path} is missing")))
}

// Stops the server, and copies the files in its folder.
pub fn back_up() -> Backup {
  send_sigterm()
  files_in_folder()
}

// Stops the server, and replaces the files in its folder.
pub fn restore(backup: Backup) {
  for (path, _) in back_up() { remove_file(path) }
  for (path, bytes) in backup { write_file(path, bytes) }
}

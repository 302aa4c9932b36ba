// Scenes of which folders the server starts on, and of what a start that fails leaves there.
import server/scenarios {
  kill, main_host, power_loss, read_file_bytes, remove_file, send_sigterm, set_disk_fault, start,
  udp_connect_to, wait, write_bytes, write_file,
}
import ./scene {
  ask, ask_as, expect_replies, files_in_folder, launch, refused_start, refused_untouched,
  server_port, start_with, start_with_list, wait_until_listening, with_empty_disk,
  with_one_label_backed_up, with_server,
}

with scenarios
with scene.FreshIds = scene.Counter {}

// ## Whether the folder holds data

test "the first start takes --new, and no later one does" {
  with_empty_disk(() => {
    expect refused_untouched("--data data").contains("data is missing or holds no data")
    if each(true, false) {
      main_host().edit_disk(disk => { disk.folders["data"] = true })
      expect refused_untouched("--data data").contains("data is missing or holds no data")
    }

    start_with(["--new"])
    labels = "ok smith_p1a1 smith_p1b1 smith_p2a1 smith_p2b1"
    expect ask_as("cam1", 1, "append smith 2 2") == labels
    if each(true, false) { send_sigterm() } else { kill() }

    expect refused_untouched("--data data --new").contains("data already holds data")
    start_with(each([], ["DATA_THERE=1"]))
    expect_replies(["append smith 1 1 => ok smith_p3a1", "cam1 1: append smith 2 2 => {labels}"])
  })
}

test "--new is refused after the first start, even if no label was issued" {
  with_server(() => {
    send_sigterm()
    expect refused_untouched("--data data --new").contains("Start without --new")
  })
}

test "a mistyped folder is refused, and isn't created" {
  with_server(() => {
    expect ask("append smith 1 1") == "ok smith_p1a1"
    send_sigterm()
    log = refused_start("--data dtaa")
    expect log.contains("dtaa") and log.contains("--new")
    expect not main_host().edit_disk(disk => disk.is_folder("dtaa"))
  })
}

test "a list doesn't stand in for --new, or excuse it" {
  with_server(() => {
    send_sigterm()
    write_file("list", "a_p1a1.tif")
    expect refused_untouched("--data dtaa --issued list").contains("holds no data")
    expect refused_untouched("--data data --issued list --new").contains("already holds data")
  })
}

// ## A folder that's damaged

// Removes a file, or keeps just its first bytes, as a copy that went wrong might.
fn lose_file(path: Str, bytes_left: Size?) {
  bytes = read_file_bytes(path) else panic("{path} is missing")
  if bytes_left is some(size) {
    write_file(path, bytes.first_items(size))
  } else {
    remove_file(path)
  }
}

test "whatever the folder has lost, the server either knows its labels or doesn't start" {
  with_server(() => {
    expect ask("append a 1 1") == "ok a_p1a1"
    send_sigterm()

    for name in ["state.0", "state.1"] {
      if each(true, false) { lose_file("data/{name}", each(none, 0, 1, 64)) }
    }

    if each(true, false) {
      for name in ["state.end", "state.repeats", "state.room"] { remove_file("data/{name}") }
    }

    write_file("data/README.txt", "This isn't the server's.")
    server = launch("--data data")
    if server.wait_for_exit(1m) is some(code) {
      expect code is 2 | 4 and server.stdout() == ""
    } else {
      expect ask("append a 1 1") == "ok a_p2a1"
    }
  })
}

test "a list leaves a damaged folder as it was" {
  with_one_label_backed_up(() => {
    write_file("list", "smith_p2a1.tif")
    journals = files_in_folder().filter(((path, _)) => path is "data/state.0" | "data/state.1")
    (path, bytes) = journals.max_by(journal => journal.1.size) else panic("it has two")
    write_file(path, concat(["x".repeat(64), bytes[64..]]))
    damaged = files_in_folder()

    server = launch("--data data --issued list")
    expect server.wait_for_exit(1m) == 4 and server.stdout() == ""
    expect files_in_folder() == damaged
  })
}

// ## A start that fails while it has a list

// Some disks refuse every write, and others begin to fail at any step of a start.
type DiskTrouble =
  | no_file_may_grow
  | no_space_left
  | reports_full
  | syncs_begin_to_fail
  | one_change_fails

fn break_disk(trouble: DiskTrouble) {
  main_host().edit_disk(disk => match trouble {
    :no_file_may_grow => disk.max_file_size = 0
    :no_space_left => disk.free_bytes = 0
    :reports_full => disk.fullness = each(:full, :filling)
    :syncs_begin_to_fail => disk.syncs_before_failure = each(0..30)
    :one_change_fails => disk.failing_changes = [each(0..60)]
  })
}

fn mend_disk() {
  main_host().edit_disk(disk => {
    disk.max_file_size = 1 << 30
    disk.free_bytes = 1_000_000_000
    disk.fullness = :not_full
    disk.syncs_before_failure = none
    disk.failing_changes = []
  })
}

// This takes two changes to save. With all of it on record, its last label is page 3 of 3.
const long_list: List<Text> = ["a_p1as9999.tif", "a_p2a2.tif", "a_p3a1.tif"]

test "no request is answered while the list is being saved" {
  with_server(() => {
    send_sigterm()
    write_file("list", long_list.join("\n"))
    set_disk_fault(:slow(1s))
    _ = launch("--data data --issued list")

    udp_connect_to("cam1", server_port)
    var reply = List<u8>()
    while reply.is_empty() {
      reply = write_bytes("cam1", "cam1 0 position a_p3a1", 300ms).bytes()
    }

    expect reply == "cam1 0 ok 3 3\n"
  })
}

test "a list that a full disk cut short has to be given again" {
  with_server(() => {
    send_sigterm()
    files = List.filled_by(20_000, i => "album-{i}_p1a1")
    write_file("list", files.join("\n"))
    main_host().edit_disk(disk => { disk.free_bytes = 1_000_000 })
    server = launch("--data data --issued list")
    announced = List.filled_by(files.size, i => "new album album-{i}\n").sorted().join("")
    expect server.wait_for_exit(1m) == 1 and server.stdout() == announced

    mend_disk()
    expect refused_start("--data data").contains("--issued")
    _ = start_with_list(files)
    start_with([])
    expect ask("append album-19999 1 1") == "ok album-19999_p2a1"
  })
}

test "a list that met a disk that was already full has to be given again" {
  with_one_label_backed_up(() => {
    write_file("list", "smith_p2a1.tif")
    write_file("empty", "")
    write_file("clashing", "smith_letters_p1a1.tif")
    break_disk(:no_file_may_grow)
    expect launch("--data data --issued list").wait_for_exit(1m) == 1

    mend_disk()
    for options in ["", " --issued empty", " --issued clashing", ""] {
      _ = refused_start("--data data{options}")
    }

    expect start_with_list(["smith_p2a1.tif"]) == "added 1 label"
    expect ask("append smith 1 1") == "ok smith_p3a1"
  })
}

test "however the disk fails a start that has a list, the next one has the list or refuses" {
  (folder, is_new) = each(("data", false), ("other", true))
  trouble = each(DiskTrouble.all)
  with_one_label_backed_up(() => {
    write_file("list", "smith_p2a1.tif")
    break_disk(trouble)
    first = launch("--data {folder} --issued list{if is_new { " --new" } else { "" }}")
    _ = first.wait_for_exit(1m)
    first.signal(:kill)
    mend_disk()

    // If a new folder or its first file couldn't be made, there's nowhere to remember the list.
    paths = main_host().edit_disk(disk => disk.files.keys())
    is_out_of_reach =
      is_new and trouble is :one_change_fails and not paths.any(path => path.starts_with("other/"))
    for option in ["", " --new"] {
      if is_out_of_reach and option == " --new" { continue }
      server = launch("--data {folder}{option}")
      if server.wait_for_exit(1m) is some(code) {
        expect code == 2
      } else {
        expect ask("position smith_p2a1").starts_with("ok ")
        server.signal(:kill)
      }
    }
  })
}

test "a list that's refused, or whose folder is in use, doesn't hold up the next start" {
  with_one_label_backed_up(() => {
    write_file("list", each("smith_letters_p1a1.tif", "smith_p1at10000.tif"))
    expect refused_start("--data data --issued list").contains("line 1 ")

    start([])
    expect launch("--data data --issued list", port: server_port + 1).wait_for_exit(1m) == 3
    send_sigterm()
    start([])
    expect ask("append smith 1 1") == "ok smith_p2a1"
  })
}

test "a list stays saved though its start then finds the port in use" {
  with_one_label_backed_up(() => {
    write_file("list", "smith_p2a1.tif")
    rival = launch("--data other --new")
    wait_until_listening(rival)
    server = launch("--data data --issued list")
    expect server.wait_for_exit(1m) == 1 and server.stdout() == "added 1 label\n"

    rival.signal(:kill)
    start([])
    expect ask("append smith 1 1") == "ok smith_p3a1"
  })
}

// The folder is new, or else a backup that knows of no label.
fn expect_list_survives_faults(is_new: Bool) {
  write_file("list", long_list.join("\n"))
  options = if is_new { "--issued list --new" } else { "--issued list" }
  printed = simulate(() => {
    server = launch("--data data {options}")
    wait(1s)
    server.signal(:kill)
    server.stdout()
  })

  // A start script that has no list gets in first.
  power_loss()
  server = launch("--data data")
  if server.wait_for_exit(1s) is some(code) {
    expect code == 2 and printed is "" | "new album a\n"
  } else if ask("position a_p3a1") != "ok 3 3" {
    // The fault came before the old folder was touched, as if the list had never been given.
    expect not is_new and printed == ""
    expect ask("position a_p1a1") == "error unknown_label"
  }

  server.signal(:kill)
  _ = start_with_list(long_list, if server.stderr().contains("no data") { ["--new"] } else { [] })
  power_loss()
  start_with([])
  expect_replies(["position a_p3a1 => ok 3 3", "retake a_p1a1 => ok a_p1at10000"])
}

test "whatever fails, a restored server never answers with only part of its list" {
  with_server(() => {
    send_sigterm()
    expect_list_survives_faults(is_new: false)
  })
}

test "whatever fails, a new server never answers without all of its list" {
  with_empty_disk(() => expect_list_survives_faults(is_new: true))
}

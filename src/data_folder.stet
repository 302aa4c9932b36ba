// Decides whether the server may start on a data folder. The store would start afresh in any folder
// that lacks its files, and so issue the same labels again.
import io
import settings

// The store writes to each of its two journals in turn, and each begins with a header of this size.
const journal_header_size = 64

// Fails, with exit code 2, unless `is_new` is right about the folder. It changes nothing.
pub fn check(folder: Path, is_new: Bool) {
  if holds_data(folder) != is_new { return }
  fail settings.invalid(
    "--data",
    if is_new {
      "folder {folder} already holds data. Start without --new, which is only for the first start"
    } else {
      "folder {folder} is missing or holds no data. Check the path, or add --new for a first start"
    },
  )
}

// This only looks at the files, since opening the store would change them.
fn holds_data(folder: Path) -> Bool {
  has_records("{folder}/state.0") or has_records("{folder}/state.1")
}

fn has_records(journal: Path) -> Bool {
  io.stat(journal) is some(file) and file.size > journal_header_size
}

// ## A list that's being saved
// A long list takes many changes, so a crash can leave part of it on record. A file marks the
// folder meanwhile. It isn't a row in the store, since it has to be there before a new store is.

fn list_marker(folder: Path) -> Path { "{folder}/unfinished-list" }

pub fn begin_list(folder: Path) {
  io.make_folders(folder) catch e {
    if io.exists(folder) { mark(folder) }  // Only its sync failed.
    fail e
  }

  mark(folder)
}

// The marker is empty, so that it fits on a full disk. Some disks then refuse even an empty file,
// so the store's reserve of space is renamed instead. The store makes another when it's next
// opened.
fn mark(folder: Path) {
  marker = list_marker(folder)
  _ = io.open_to_write(marker, durable: false) catch e {
    io.rename("{folder}/state.room", marker, durable: false) catch _ { fail e }
    io.sync_parent(marker)
    fail e
  }

  io.sync_parent(marker)
}

pub fn finish_list(folder: Path) { io.remove(list_marker(folder)) }

// Fails, with exit code 2, if the last list that was begun wasn't finished.
pub fn check_list_is_finished(folder: Path) {
  if not io.exists(list_marker(folder)) { return }
  fail settings.invalid(
    "--data",
    "folder {folder} may lack part of its last list. Start with --issued and that list again",
  )
}

// Decides whether the server may start on a data folder. The store would start afresh in any folder
// that lacks its files, and so issue the same labels again.
import io
import settings

// The store writes to each of its two journals in turn, and each begins with a header of this size.
const journal_header_size = 64

// Fails, with exit code 2, unless `is_new` is right about the folder. It changes nothing.
pub fn check(folder: Path, is_new: Bool) {
  if holds_data(folder) != is_new { return }
  fail settings.invalid(
    "--data",
    if is_new {
      "folder {folder} already holds data. Start without --new, which is only for the first start"
    } else {
      "folder {folder} is missing or holds no data. Check the path, or add --new for a first start"
    },
  )
}

// This only looks at the files, since opening the store would change them.
fn holds_data(folder: Path) -> Bool {
  has_records("{folder}/state.0") or has_records("{folder}/state.1")
}

fn has_records(journal: Path) -> Bool {
  io.stat(journal) is some(file) and file.size > journal_header_size
}

// ## The mark of a list that isn't saved yet
// A long list takes many changes, so a crash can leave part of it on record. A file marks the
// folder meanwhile. It isn't a row in the store, since it has to be there before a new store is,
// and it's empty, so that it fits on a full disk.

fn marker_of(folder: Path) -> Path { "{folder}/unfinished-list" }

// Marks the folder by any means, and makes it if it's missing. If the disk refuses a step, this
// fails even once the mark is there, since such a disk can't be trusted to hold the list.
pub fn mark(folder: Path) {
  // If the folder is there all the same, only its sync failed.
  folder_error = error_of(() => io.make_folders(folder))
  if folder_error is some(e) and not io.exists(folder) { fail e }

  marker = marker_of(folder)
  marker_error = error_of(() => { _ = io.open_to_write(marker, durable: false) })
  if marker_error is some(e) and not mark_with_reserve(folder) { fail e }

  io.sync_parent(marker)
  if (marker_error else folder_error) is some(e) { fail e }
}

// Some disks refuse even an empty file, so this renames the store's reserve of space, and returns
// whether it could. The store makes another when it's next opened.
fn mark_with_reserve(folder: Path) -> Bool {
  error_of(() => io.rename("{folder}/state.room", marker_of(folder), durable: false)) is none
}

fn error_of(step: fn() fails io.Error) -> io.Error? {
  step() catch e { return e }
  none
}

pub fn unmark(folder: Path) { io.remove(marker_of(folder)) }

// Fails, with exit code 2, if the folder is marked.
pub fn check_unmarked(folder: Path) {
  if not io.exists(marker_of(folder)) { return }
  fail settings.invalid(
    "--data",
    "folder {folder} may lack part of its last list. Start with --issued and that list again",
  )
}

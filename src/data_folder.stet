// Decides whether the server may start on a data folder. The store would start afresh in any folder
// that lacks its files, and so issue the same labels again.
import io
import settings

// The store writes to each of its two journals in turn, and each begins with a header of this size.
const journal_header_size = 64

// Fails, with exit code 2, unless `is_new` is right about the folder. It changes nothing.
pub fn check(folder: Path, is_new: Bool) {
  if holds_data(folder) != is_new { return }
  fail settings.invalid(
    "--data",
    if is_new {
      "folder {folder} already holds data. Start without --new, which is only for the first start"
    } else {
      "folder {folder} is missing or holds no data. Check the path, or add --new for a first start"
    },
  )
}

// This only looks at the files, since opening the store would change them.
fn holds_data(folder: Path) -> Bool {
  has_records("{folder}/state.0") or has_records("{folder}/state.1")
}

fn has_records(journal: Path) -> Bool {
  io.stat(journal) is some(file) and file.size > journal_header_size
}

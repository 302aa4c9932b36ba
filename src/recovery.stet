// Carries out --issued, which tells the server of labels that its data folder has forgotten.
import io
import settings
import server/rules
import ./catalog { Catalog, Label }
import ./listing { BadLine }
import ./state { database }

// Fails with exit code 2 if the file can't be read.
pub fn read_list(file: Path) -> List<u8> {
  io.read(file) catch e { fail settings.invalid("--issued", "{e}") }
}

// Fails with exit code 2 if the list has a bad line.
pub fn labels_in(list: [u8], on_record: Catalog) -> List<Label> {
  listing.read_labels(list, on_record) catch BadLine { number, text, fault } {
    fail settings.invalid("--issued", "line {number} {fault.explanation}: {text}")
  }
}

// Returns once all of the list's labels are safely on disk. If a line is bad, none is saved.
pub fn put_on_record(list: [u8]) {
  labels = labels_in(list, database.state().catalog)
  count_before = database.state().catalog.label_count()

  var saved = 0
  while saved < labels.size {
    rest = labels[saved..]
    saved += database.change(rules.no_caller(), (state, _) => state.put_some_on_record(rest))
  }

  added = database.state().catalog.label_count() - count_before
  Console.line(if added == 1 { "added 1 label" } else { "added {added} labels" })
}

// Carries out --issued, which tells the server of labels that its data folder has forgotten. `main`
// has the order of these steps.
import cli
import io
import settings
import server/rules
import ./catalog { Catalog, Label }
import ./issued_file { BadLine, IssuedFile }
import ./state { database }

// Returns the list, if one was given, and refuses it if it's bad whatever is on record. In an old
// folder, a high take or a clash has to wait for `labels_to_save`.
pub fn read_issued_file(files: [cli.File], is_new: Bool) -> IssuedFile? {
  if files.size > 1 {
    fail refusal("it takes one list, so join these into one file")
  }

  file = try files.first()
  var issued = IssuedFile(io.read(file.path()) catch e { fail refusal("{e}") })
  issued.check(Catalog.new()) catch e {
    may_suit_the_store = not is_new and e is BadLine(bad) and bad.fault.depends_on_record()
    if not may_suit_the_store { fail refusal("{e}") }
  }

  issued
}

// Refuses the list if it doesn't suit what's on record.
pub fn labels_to_save(take issued: IssuedFile) -> List<Label> {
  var labels = issued.into_labels(database.state().catalog) catch e { fail refusal("{e}") }

  // A change is much quicker if its rows are next to each other.
  labels.sort_by(label => label.text[..])
  labels
}

// This makes the server exit with code 2.
fn refusal(reason: LogLine) -> settings.Invalid { settings.invalid("--issued", reason) }

// Returns how many labels were added, once all of them are safely on disk.
pub fn put_on_record(labels: [Label]) -> Int {
  count_before = database.state().catalog.label_count()
  var saved = 0
  while saved < labels.size {
    rest = labels[saved..]
    saved += database.change(rules.no_caller(), (state, _) => state.put_some_on_record(rest))
  }

  database.state().catalog.label_count() - count_before
}

// A file name that has a prefix reads as another album's, which only the owner can tell.
pub fn name_new_albums(labels: [Label], on_record: Catalog) {
  var albums = labels.map(label => label.album())
  albums.sort()
  albums.dedup()
  for album in albums {
    if not on_record.has_album(album) { Console.print("new album {album}") }
  }

  _ = Stdout.flush()
}

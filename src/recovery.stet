// Carries out --issued, which tells the server of labels that its data folder has forgotten.
import cli
import io
import settings
import server/rules
import ./catalog { Catalog, Label }
import ./data_folder
import ./listing { BadLine, IssuedFile }
import ./state { database }

// Returns the list, if one was given. It's called before the store is opened, so that a
// bad list leaves the folder alone. In an old folder, a high take or a clash has to wait for the
// store.
pub fn read_list(files: [cli.File], is_new: Bool) -> IssuedFile? {
  if files.size > 1 {
    fail refusal("it takes one list, so join these into one file")
  }

  file = try files.first()
  list = listing.read(io.read(file.path()) catch e { fail refusal("{e}") })
  list.check(Catalog.new()) catch e {
    may_suit_the_store = not is_new and e is BadLine(bad) and bad.fault.depends_on_record()
    if not may_suit_the_store { fail refusal("{e}") }
  }

  list
}

// This makes the server exit with code 2.
fn refusal(reason: LogLine) -> settings.Invalid { settings.invalid("--issued", reason) }

// Returns once all of the list's labels are safely on disk. If a line is bad, none is saved.
pub fn put_on_record(folder: Path, take list: IssuedFile) {
  var labels = list.into_labels(database.state().catalog) catch e { fail refusal("{e}") }

  // A change is much quicker if its rows are next to each other.
  labels.sort_by(label => label.text[..])
  count_before = database.state().catalog.label_count()
  data_folder.begin_list(folder)
  name_new_albums(labels, database.state().catalog)

  var saved = 0
  while saved < labels.size {
    rest = labels[saved..]
    saved += database.change(rules.no_caller(), (state, _) => state.put_some_on_record(rest))
  }

  data_folder.finish_list(folder)
  added = database.state().catalog.label_count() - count_before
  Console.line(if added == 1 { "added 1 label" } else { "added {added} labels" })
}

// A file name that has a prefix reads as another album's, which only the owner can tell.
fn name_new_albums(labels: [Label], on_record: Catalog) {
  var albums = labels.map(label => label.album())
  albums.sort()
  albums.dedup()
  for album in albums {
    if not on_record.has_album(album) { Console.print("new album {album}") }
  }

  _ = Stdout.flush()
}

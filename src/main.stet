// labels --listen HOST:PORT --data FOLDER [--new] [--issued FILE]
//
// A UDP server that issues permanent, sortable labels for scanned pages. README.md has the
// protocol.
import cli
import error
import net
import serving
import system
import tasks
import server/saved_state
import ./data_folder
import ./issued_file
import ./recovery
import ./state { database }
import ./talk

data Options {
  listen: net.Address,     // where stations send their requests
  data: cli.File,          // the folder that holds the issued labels
  new: Bool,               // make the first start, on a folder that holds no data
  issued: List<cli.File>,  // one list of file names, whose labels are put on record
}

// `issued` is a list so that a second file can be refused. It would otherwise replace the first.
Options is cli.Cli { issued as "--issued" }

// The store is never opened, and so never created, unless its folder has passed the check.
claim before saved_state.Database.open_in(_, folder, _) { data_folder.check(folder, _) returned _ }

// No request is read after a list has failed, or until the folder is known to be unmarked.
claim before talk.serve(_) {
  recovery.labels_to_save never failed
    and data_folder.mark never failed
    and recovery.put_on_record never failed
    and data_folder.unmark never failed
    and (data_folder.check_unmarked returned _ or data_folder.unmark returned _)
}

// Only a saved list that has labels, and no bad line, can make up for one that was cut short.
claim before data_folder.unmark(_) {
  recovery.put_on_record returned _
    and any issued_file.IssuedFile.into_labels returned labels { not labels.is_empty() }
}

// These are the steps of a start. A folder is *marked* while it may lack part of a list that it was
// given, and a start that has no list then refuses it.
//
// The exit code is 2 for a bad option, folder or list, 3 if the data is in use, 4 if it's
// damaged, and 1 for any other failure.
fn main() {
  system.private_file_modes()
  options = cli.read<Options>("labels")
  folder = options.data.path()

  // 1. Check the folder, and read the list. A failure changes nothing.
  data_folder.check(folder, options.new)
  var issued = recovery.read_issued_file(options.issued, options.new)
  has_list = issued is not none

  // 2. With a list, mark a new folder before it has a store. Otherwise a crash could leave an empty
  //    store that a later start would accept.
  if options.new and has_list { data_folder.mark(folder) }

  // 3. Open the store. A folder that's in use or damaged is left as it was. If the disk may be at
  //    fault, step 5 is still taken, so that a full disk can't make the server forget a list.
  store = database.open_in(folder) catch e {
    if may_be_disk_fault(e) { mark_or_check_unmarked(folder, has_list) }
    fail e
  }

  with saved_state.Store = take store {
    database.upkeep().run(() => {
      // 4. Check the list against what's on record. If it's refused, none of it is saved, and an
      //    old folder is marked only if it already was.
      var to_save = if issued.take() is some(file) { recovery.labels_to_save(file) } else { none }

      // 5. With a list, mark the folder. Without one, refuse a folder that's marked.
      mark_or_check_unmarked(folder, has_list: to_save is not none)

      // 6. Save the list. A failure leaves the folder marked, with any part of the list on record.
      if to_save.take() is some(labels) {
        recovery.name_new_albums(labels, database.state().catalog)
        added = recovery.put_on_record(labels)
        data_folder.unmark(folder)
        Console.line(if added == 1 { "added 1 label" } else { "added {added} labels" })
      }

      // 7. Serve. The list is on record for good, even if this fails.
      serve_until_stopped(options.listen)
    })
  }
}

fn mark_or_check_unmarked(folder: Path, has_list: Bool) {
  if has_list { data_folder.mark(folder) } else { data_folder.check_unmarked(folder) }
}

// A bad setting, a folder that's in use or damaged, and a shutdown each have an exit code of their
// own. Any other failure has this one, whichever way the disk reported it.
const other_failure_code = 1

fn may_be_disk_fault(e: error.Error) -> Bool { e.exit_code() == other_failure_code }

fn serve_until_stopped(address: net.Address) {
  _serving = serving.begin()
  socket = net.listen_udp(address.host, address.port)
  Console.line("listening on {address}")

  was_told_to_stop = tasks.cancel_when(
    () => {
      talk.serve(socket)
      tasks.is_canceled()
    },
    () => { _ = Signal.wait_for_term() },
  )
  if not was_told_to_stop { fail error.other("the socket failed") }
}

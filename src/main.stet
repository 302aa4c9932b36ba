// labels --listen HOST:PORT --data FOLDER [--new] [--issued FILE]
//
// A UDP server that issues permanent, sortable labels for scanned pages. README.md has the
// protocol.
import cli
import error
import net
import serving
import system
import tasks
import server/saved_state
import ./data_folder
import ./listing
import ./recovery
import ./state { database }
import ./talk

data Options {
  listen: net.Address,     // where stations send their requests
  data: cli.File,          // the folder that holds the issued labels
  new: Bool,               // make the first start, on a folder that holds no data
  issued: List<cli.File>,  // one list of file names, whose labels are put on record
}

// `issued` is a list so that a second file can be refused. It would otherwise replace the first.
Options is cli.Cli { issued as "--issued" }

// The store is never opened, and so never created, unless its folder has passed the check.
claim before saved_state.Database.open_in(_, folder, _) { data_folder.check(folder, _) returned _ }

// No request is read after a list has failed, or unless the last one that was begun was finished.
claim before talk.serve(_) {
  recovery.put_on_record never failed and data_folder.check_list_is_finished returned _
}

// Only a list that has labels, and no bad line, can make up for one that was cut short.
claim before data_folder.finish_list(_) {
  any listing.IssuedFile.into_labels returned labels { not labels.is_empty() }
}

fn serve_until_stopped(address: net.Address) {
  _serving = serving.begin()
  socket = net.listen_udp(address.host, address.port)
  Console.line("listening on {address}")

  was_told_to_stop = tasks.cancel_when(
    () => {
      talk.serve(socket)
      tasks.is_canceled()
    },
    () => { _ = Signal.wait_for_term() },
  )
  if not was_told_to_stop { fail error.other("the socket failed") }
}

// The exit code is 2 for a bad option, folder or list, 3 if the data is in use, 4 if it's
// damaged, and 1 for any other failure.
fn main() {
  system.private_file_modes()
  options = cli.read<Options>("labels")
  folder = options.data.path()
  data_folder.check(folder, options.new)
  var list = recovery.read_list(options.issued, options.new)

  // Otherwise a crash could leave a new store that's empty, and that a later start would accept.
  if options.new and list is not none { data_folder.begin_list(folder) }

  store = database.open_in(folder) catch e {
    // A full disk can keep the store from opening, and a list mustn't be forgotten that way.
    if e.exit_code() == 1 {
      if list is none {
        data_folder.check_list_is_finished(folder)
      } else {
        data_folder.begin_list(folder)
      }
    }

    fail e
  }

  with saved_state.Store = take store {
    database.upkeep().run(() => {
      if list.take() is some(file) { recovery.put_on_record(folder, file) }
      data_folder.check_list_is_finished(folder)
      serve_until_stopped(options.listen)
    })
  }
}

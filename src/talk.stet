// Receives datagrams and answers them. Labels are sent only once they're safely on disk.
import net
import tasks
import server/rules
import ./protocol { Command, Header, Message }
import ./refusal { Answer }
import ./state { database }

// Further requests wait in the socket's buffer. If that overflows, their stations send them again.
const max_requests_in_progress = 256

const request_timeout = 10s

data Datagram { sender: net.Peer, bytes: List<u8> }

// Runs until it's canceled or the socket fails, and then finishes the requests that have begun.
pub fn serve(socket: net.Socket) {
  tasks.workers<Datagram>(
    max_tasks: max_requests_in_progress,
    limits: tasks.request_limits,
    () => receive(socket),
    datagram => tasks.uncanceled(request_timeout, () => handle(socket, datagram)),
  )
}

fn receive(socket: net.Socket) -> tasks.Next<Datagram> {
  var bytes = List<u8>()
  match Udp.receive(socket, edit bytes, protocol.max_request_size) {
    :ok(_, sender) => :ok(Datagram { sender, bytes })
    :refused | :timed_out => :not_yet
    :closed | :canceled | :malformed => :done
  }
}

fn handle(socket: net.Socket, datagram: Datagram) {
  message = protocol.read_message(datagram.bytes) else return

  // A reply that can't be sent is like one that's lost, and the station asks again.
  _ = Udp.reply(socket, datagram.sender, message.header.reply(respond(message)))
}

fn respond(message: Message) -> Answer {
  request = protocol.parse(message.words) catch refusal { return :refused(refusal) }
  match request {
    :command(command) => save_and_answer(message.header, command)
    :query(query) => Answer.ok(database.state().look_up(query)) catch refusal {
      Answer.refused(refusal)
    }
  }
}

fn save_and_answer(header: Header, command: Command) -> Answer {
  database.change(rules.no_caller(), (state, _) => state.answer(header, command)) catch e {
    Log.line("can't save a change: {e}")
    :refused(if e.status == 507 { :full } else { :unavailable })
  }
}

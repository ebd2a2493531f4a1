// Receives each request, saves what it changes, and then replies.
import logging
import net
import tasks
import server/rules
import ./protocol { Outcome, Request }
import ./state { database }

// Requests that wait for the disk together share one sync. Any more wait in the socket's buffer.
const max_requests_at_once = 1024

data Received { request: Request, peer: net.Peer }

// Serves until it's canceled or the socket fails.
pub fn serve(socket: net.Socket) {
  tasks.workers<Received>(
    max_tasks: max_requests_at_once,
    limits: tasks.request_limits,
    () => receive(socket),
    received => handle(socket, received),
  )
}

fn receive(socket: net.Socket) -> tasks.Next<Received> {
  var bytes = List<u8>()
  match Udp.receive(socket, edit bytes, protocol.datagram_size) {
    :ok(_, peer) => {
      request = protocol.parse_request(bytes) else return :not_yet
      :ok(Received { request, peer })
    }
    :refused | :timed_out => :not_yet
    :closed | :canceled | :malformed => :done
  }
}

fn handle(socket: net.Socket, received: Received) {
  Received { request, peer } = received
  outcome = save(request)

  // If the reply is lost, the client sends its request again.
  _ = Udp.reply(socket, peer, protocol.encode_reply(request, outcome))
}

// Returns once the change is on disk.
fn save(request: Request) -> Outcome {
  database.change(rules.no_caller(), (state, _) => state.apply(request)) catch e {
    logging.error("can't save a request", [("error", "{e}")])
    return :try_again
  }

  :accepted
}

// Receives each request, saves what it changes, and then replies.
import logging
import net
import tasks
import server/rules
import ./clients { Clients }
import ./protocol { Outcome, Request }
import ./refusals
import ./state { database }

// Requests that wait for the disk together share one sync. Any more wait in the socket's buffer.
const max_requests_at_once = 1024

// This is more than a request's size, so that a datagram that's too long is logged as malformed.
const max_udp_size = 65_535

data Received { request: Request, peer: net.Peer }

// Serves until it's canceled or the socket fails.
pub fn serve(socket: net.Socket, clients: Clients) {
  tasks.workers<Received>(
    max_tasks: max_requests_at_once,
    limits: tasks.request_limits,
    () => receive(socket, clients),
    received => handle(socket, clients, received),
  )
}

// Tags are checked here, so that a flood of forgeries can't take up the workers.
fn receive(socket: net.Socket, clients: Clients) -> tasks.Next<Received> {
  var bytes = List<u8>()
  match Udp.receive(socket, edit bytes, max_udp_size) {
    :ok(_, peer) => {
      request = protocol.parse_request(clients, bytes) catch reason {
        refusals.log_dropped(peer, reason)
        return :not_yet
      }

      :ok(Received { request, peer })
    }
    :refused | :timed_out => :not_yet
    :closed | :canceled | :malformed => :done
  }
}

fn handle(socket: net.Socket, clients: Clients, received: Received) {
  Received { request, peer } = received
  outcome = denial(clients, request) else save(request)
  if outcome is not :accepted { refusals.log_refused(peer, request, outcome) }

  // If the reply is lost, the client sends its request again.
  _ = Udp.reply(socket, peer, protocol.encode_reply(request, outcome))
}

// Says why the sender may not make this request, or returns none if it may.
fn denial(clients: Clients, request: Request) -> Outcome? {
  if request.sender.role is not :publisher { return :forbidden }
  if not clients.is_subscriber(request.subscriber) { return :unknown_subscriber }
  none
}

// Returns once the change is on disk.
fn save(request: Request) -> Outcome {
  database.change(rules.no_caller(), (state, _) => state.apply(request)) catch e {
    logging.error("can't save a request", [("error", "{e}")])
    return :try_again
  }

  :accepted
}

// Receives each request, saves what it changes, and then replies and notifies the subscriber.
import net
import tasks
import server/rules
import ./clients { Client, Clients, Role }
import ./deliveries { Routes }
import ./protocol { Refusal, Request }
import ./refusals
import ./state { database }

// Requests that wait for the disk together share one sync. Any more wait in the socket's buffer.
const max_requests_at_once = 1024

// This is more than a request's size, so that a datagram that's too long is logged as malformed.
const max_udp_size = 65_535

data Received { request: Request, peer: net.Peer }

// Serves until it's canceled or the socket fails.
pub fn serve(socket: net.Socket, clients: Clients) {
  tasks.workers<Received>(
    max_tasks: max_requests_at_once,
    limits: tasks.request_limits,
    () => receive(socket, clients),
    received => handle(socket, clients, received),
  )
}

// Tags are checked here, so that a flood of forgeries can't take up the workers. It loops past them
// itself, since returning `:not_yet` for each one slows the pool to some 600 datagrams a second.
fn receive(socket: net.Socket, clients: Clients) -> tasks.Next<Received> {
  loop {
    var bytes = List<u8>()
    peer = match Udp.receive(socket, edit bytes, max_udp_size) {
      :ok(_, sender) => sender
      :refused | :timed_out => return :not_yet
      :closed | :canceled | :malformed => return :done
    }

    request = protocol.parse_request(clients, bytes) catch reason {
      refusals.log_dropped(peer, reason)
      continue
    }

    return :ok(Received { request, peer })
  }
}

fn handle(socket: net.Socket, clients: Clients, received: Received) {
  Received { request, peer } = received
  subscriber = carry_out(clients, request) catch refusal {
    refusals.log_refused(peer, request, refusal)
    return reply(socket, received, refusal)
  }

  if request.sender.role is :subscriber {
    Routes.note_request(subscriber.id, request.counter, peer)
  }

  // A notice from before the mask may still be waiting for the socket, and mustn't follow the
  // reply.
  if request.action is :mask(bits) and not deliveries.wait_for_sends(subscriber.id, bits) { return }

  reply(socket, received, none)
  deliveries.send_if_due(socket, subscriber)
}

// Returns the request's subscriber, once the change is on disk.
fn carry_out(clients: Clients, request: Request) -> Client fails Refusal {
  needed_role: Role = if request.action is :post(_) { :publisher } else { :subscriber }
  if request.sender.role != needed_role { fail :forbidden }
  subscriber = clients.subscriber(request.subscriber) else fail :unknown_subscriber
  refusal = database.change(rules.no_caller(), (state, _) => state.apply(request)) catch e {
    refusals.log_unsaved(e)
    fail :try_again
  }

  if refusal is some(reason) { fail reason }
  subscriber
}

// If the reply is lost, the client sends its request again.
fn reply(socket: net.Socket, to: Received, refusal: Refusal?) {
  _ = Udp.reply(socket, to.peer, protocol.encode_reply(to.request, refusal))
}

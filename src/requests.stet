// Receives each request, saves what it changes, and then replies and notifies the subscriber.
import net
import tasks
import server/rules
import server/saved_state
import ./clients { Client, Clients, Role }
import ./deliveries { Routes }
import ./protocol { Refusal, Request }
import ./questions
import ./refusals
import ./state { State, database }

// Requests that wait for the disk together share one sync. Any more wait in the socket's buffer.
const max_requests_at_once = 1024

// This is more than a request's size, so that a datagram that's too long is logged as malformed.
const max_udp_size = 65_535

data Received { request: Request, peer: net.Peer }

// Serves until it's canceled or the socket fails.
pub fn serve(socket: net.Socket, clients: Clients) {
  tasks.workers<Received>(
    max_tasks: max_requests_at_once,
    limits: tasks.request_limits,
    () => receive(socket, clients),
    received => handle(socket, clients, received),
  )
}

// Tags are checked here, so that a flood of forgeries can't take up the workers. It loops past them
// itself, since returning `:not_yet` for each one slows the pool to some 600 datagrams a second.
fn receive(socket: net.Socket, clients: Clients) -> tasks.Next<Received> {
  // It hands on the request that was in the latest datagram, with that datagram's sender.
  claim before protocol.parse_request(listed, bytes) {
    identical(listed, clients) and last Udp.receive(_, into, _) returned :ok(_, _) and into == bytes
  }

  claim if result is :ok(received) {
    last protocol.parse_request returned request
      and request == received.request
      and last Udp.receive returned :ok(_, sender)
      and sender == received.peer
  }

  loop {
    var bytes = List<u8>()
    peer = match Udp.receive(socket, edit bytes, max_udp_size) {
      :ok(_, sender) => sender
      :refused | :timed_out => return :not_yet
      :closed | :canceled | :malformed => return :done
    }

    request = protocol.parse_request(clients, bytes) catch reason {
      refusals.log_dropped(peer, reason)
      continue
    }

    return :ok(Received { request, peer })
  }
}

fn handle(socket: net.Socket, clients: Clients, received: Received) {
  claim before carry_out(listed, request) {
    identical(listed, clients) and request == received.request
  }

  // A reply says that a request was accepted only once it has been carried out, and otherwise gives
  // the reason that it was refused for.
  claim before reply(_, to, refusal) {
    to == received
      and if refusal is some(reason) {
        any carry_out failed cause { cause == reason }
      } else {
        carry_out returned _
      }
  }

  // Only a subscriber's own accepted request gives it an address.
  claim before Routes.note_request(id, counter, peer) {
    carry_out returned _
      and received.request.sender.role is :subscriber
      and id == received.request.sender.id
      and counter == received.request.counter
      and peer == received.peer
  }

  // Each of those is noted before it's confirmed, so its subscriber isn't left without an address.
  claim before reply(_, _, refusal) {
    refusal is not none or received.request.sender.role is :publisher or Routes.note_request called
  }

  // A mask is confirmed only when no notice that shows its bits is still being sent.
  claim before reply(_, _, refusal) {
    if refusal is none and received.request.purpose is :action(:mask(bits, _)) {
      deliveries.wait_for_sends(received.request.subscriber, bits) returned true
    }
  }

  // A subscriber's question is answered where it came from, and nothing else is done about it.
  spec is_question =
    received.request.purpose is :question(_) and received.request.sender.role is :subscriber
  claim (questions.answer called) == is_question
  claim before questions.answer(_, peer, listed, question, lowest) {
    peer == received.peer
      and identical(listed, clients)
      and question == received.request
      and question.purpose == :question(lowest)
  }

  claim if is_question {
    carry_out never called and reply never called and deliveries.send_if_due never called
  }

  // Unless the server is stopping, any other gets a reply, and each accepted one any notice due.
  claim is_question or deliveries.wait_for_sends returned false or reply called
  claim after carry_out returned subscriber {
    deliveries.wait_for_sends returned false
      or deliveries.send_if_due(subscriber: subscriber) called
  }

  Received { request, peer } = received
  if request.purpose is :question(lowest) and request.sender.role is :subscriber {
    return questions.answer(socket, peer, clients, request, lowest)
  }

  subscriber = carry_out(clients, request) catch refusal {
    refusals.log_refused(peer, request, refusal)
    return reply(socket, received, refusal)
  }

  if request.sender.role is :subscriber {
    Routes.note_request(subscriber.id, request.counter, peer)
  }

  // A notice from before the mask may still be waiting for the socket, and has to leave first.
  if request.purpose is :action(:mask(bits, _))
      and not deliveries.wait_for_sends(subscriber.id, bits) {
    return
  }

  reply(socket, received, none)
  deliveries.send_if_due(socket, subscriber)
}

// Returns the request's subscriber, once the change is on disk.
fn carry_out(clients: Clients, request: Request) -> Client fails Refusal {
  // Only a publisher may post, only to a listed subscriber, and it may do nothing else.
  spec is_allowed = request.purpose is :action(asked)
    and (request.sender.role is :publisher) == (asked is :post(_))
    and clients.get(request.subscriber)?.role == Role.subscriber
  claim before State.apply(_, applied, performed, _) {
    is_allowed and applied == request and request.purpose == :action(performed)
  }

  // An allowed request always reaches the store, and succeeds only if that accepts and saves it.
  claim if is_allowed { saved_state.Database.change called }
  claim if succeeds {
    State.apply returned none and saved_state.Database<State>.change<Refusal?> returned none
  }

  claim if succeeds { result == clients.get(request.subscriber) }

  // Any answer but `try_again` is final, so it's given only once the store has a record of it. A
  // refusal is the one that `apply` gave, or else is for a request that isn't allowed.
  claim fails :try_again or saved_state.Database.change returned _
  claim before State.refuse(_, refused) { not is_allowed and refused == request }
  claim if fails reason and reason is not :try_again {
    if is_allowed { State.apply returned some(reason) } else { State.refuse returned true }
  }

  // The only number in a refusal is the one that `apply` gave, which is the sender's own counter.
  claim if fails :old_counter(latest) { State.apply returned some(Refusal.old_counter(latest)) }

  // A subscriber's question never comes here, and a publisher may not ask one.
  :action(action) = request.purpose else fail turn_down(request, :forbidden)
  needed_role: Role = if action is :post(_) { :publisher } else { :subscriber }
  if request.sender.role != needed_role { fail turn_down(request, :forbidden) }
  subscriber =
    clients.subscriber(request.subscriber) else fail turn_down(request, :unknown_subscriber)

  // Waits and masks go by the system's clock, and `tx.now` stands still when that's set back a
  // little.
  refusal = database.change(
    rules.no_caller(),
    (state, _) => state.apply(request, action, Clock.now()),
  ) catch e {
    refusals.log_unsaved(e)
    fail :try_again
  }

  if refusal is some(reason) { fail reason }
  subscriber
}

// Returns the reason once the refusal is on disk, or `try_again` if it may not be.
fn turn_down(request: Request, reason: Refusal) -> Refusal {
  was_recorded = database.change(rules.no_caller(), (state, _) => state.refuse(request)) catch e {
    refusals.log_unsaved(e)
    return :try_again
  }

  if was_recorded { reason } else { :try_again }
}

// If the reply is lost, the client sends its request again.
fn reply(socket: net.Socket, to: Received, refusal: Refusal?) {
  claim before Udp.reply(_, peer, bytes) {
    peer == to.peer and bytes == protocol.encode_reply(to.request, refusal)
  }

  _ = Udp.reply(socket, to.peer, protocol.encode_reply(to.request, refusal))
}

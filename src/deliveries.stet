// Sends each subscriber its notices, at its fixed address if it has one. Any other address is kept
// only in memory, so after a restart such a subscriber hears nothing until its next request.
import addr
import logging
import net
import queue
import tasks
import server/saved_state
import ./clients { Client, ClientId, Clients }
import ./mailbox { Bits, Mailbox, Notice, Sequence }
import ./protocol
import ./state { State, database }

const first_resend_delay = 1s
const max_resend_delay = 30s
const check_interval = 250ms

// If this many are waiting, the socket's buffer is full, and another would only wait too.
const max_sends_at_once = 1024

pub shared port Routes = RouteTable {
  add_fixed,
  note_request,
  peer,
  is_due,
  take_due,
  subscribers,
  begin_sending,
  end_sending,
  is_sending,
}

const send_ended = tasks.Notify.new()

// The latest notice that went to a subscriber, and how long to wait before it's sent again.
data Sent { sequence: Sequence, at: MonotonicTime, delay: Duration } where delay <= max_resend_delay

// Where the first copy of a subscriber's latest accepted request came from, and its counter.
data Origin { peer: net.Peer, counter: u64 }

type Route { origin: Origin? = none, sent: Sent? = none }

type Destination = fixed(addr.Endpoint) | learned(net.Peer)

pub type RouteTable {
  routes: Map<ClientId, Route> = Map(),

  // The notices whose sends haven't returned. A send waits while the socket's buffer is full.
  sending: List<(ClientId, Bits)> = [],
}
  claim every method except [note_request] {
    every id: ClientId { @origin(id) == (old self).origin(id) }
  }

pub unique type Sending { subscriber: ClientId, bits: Bits }
  cleanup Routes.end_sending(subscriber, bits)

fn RouteTable.origin(self, subscriber: ClientId) -> Origin? { @routes.get(subscriber)?.origin }

pub fn RouteTable.new() -> RouteTable { RouteTable {} }

// Gives a subscriber a route before it has made any request. If its notice is empty, that counts
// as sent, so nothing is due until there's a new one.
pub fn RouteTable.add_fixed(edit self, subscriber: ClientId, notice: Notice, now: MonotonicTime) {
  // An agent that hears nothing can rely on it that nothing is pending or masked.
  claim @is_due(subscriber, notice, now) == (notice.bits != 0 or notice.masked != 0)
  claim @routes.get(subscriber) is some(route)
    and (route.sent is none) == @is_due(subscriber, notice, now)
  claim every other: ClientId {
    other == subscriber or @routes.get(other) == (old @routes).get(other)
  }

  sent = Sent { sequence: notice.sequence, at: now, delay: first_resend_delay }
  is_empty = notice.bits == 0 and notice.masked == 0
  @routes.get_or_insert(subscriber, Route {}).sent = if is_empty { sent } else { none }
}

// A new request makes a notice due, and shows where its subscriber is unless that's fixed. A copy
// of one does neither, or anyone who had overheard it could divert the subscriber's alarms.
pub fn RouteTable.note_request(edit self, subscriber: ClientId, counter: u64, peer: net.Peer) {
  spec was = (old self).routes.get(subscriber)
  claim @routes.get(subscriber)
    == if was?.origin is some(latest) and counter <= latest.counter {
      was
    } else {
      some(Route { origin: Origin { peer, counter } })
    }

  claim every other: ClientId {
    other == subscriber or @routes.get(other) == (old @routes).get(other)
  }

  if @origin(subscriber) is some(latest) and counter <= latest.counter { return }
  @routes[subscriber] = Route { origin: Origin { peer, counter } }
}

pub fn RouteTable.peer(self, subscriber: ClientId) -> net.Peer? {
  claim result == @routes.get(subscriber)?.origin?.peer

  @origin(subscriber)?.peer
}

// A new notice is due at once. One that shows any bits may have been lost, so it's due again after
// a delay.
pub fn RouteTable.is_due(self, subscriber: ClientId, notice: Notice, now: MonotonicTime) -> Bool {
  sent = @routes.get(subscriber)?.sent else return true
  sent.sequence != notice.sequence or (notice.bits != 0 and now >= sent.at + sent.delay)
}

// If the notice is due, counts it as sent and returns true. Each resend doubles the next delay.
pub fn RouteTable.take_due(
  edit self,
  subscriber: ClientId,
  notice: Notice,
  now: MonotonicTime,
) -> Bool {
  claim result == (old self).is_due(subscriber, notice, now)
  claim every id: ClientId {
    if id == subscriber and result {
      @routes.get(id)?.sent is some(sent) and sent.sequence == notice.sequence and sent.at == now
    } else {
      @routes.get(id) == (old @routes).get(id)
    }
  }

  // A notice is held back only if it was the last one sent, and either it shows nothing or that was
  // under 30 s ago.
  claim if not result {
    (old @routes).get(subscriber)?.sent is some(sent)
      and sent.sequence == notice.sequence
      and (notice.bits == 0 or now < sent.at + 30s)
  }

  if not @is_due(subscriber, notice, now) { return false }
  edit route = @routes.get_or_insert(subscriber, Route {})
  var delay = first_resend_delay
  if route.sent is some(sent) and sent.sequence == notice.sequence {
    delay = min(sent.delay * 2, max_resend_delay)
  }

  route.sent = Sent { sequence: notice.sequence, at: now, delay }
  true
}

pub fn RouteTable.subscribers(self) -> List<ClientId> { @routes.keys() }

pub fn RouteTable.begin_sending(edit self, subscriber: ClientId, bits: Bits) -> Sending {
  @sending.push((subscriber, bits))
  Sending { subscriber, bits }
}

pub fn RouteTable.end_sending(edit self, subscriber: ClientId, bits: Bits) {
  if @sending.find((subscriber, bits)) is some(at) { @sending.swap_remove(at) }
  send_ended.wake_all()
}

// True if a notice that shows any of these bits is still being sent to the subscriber.
pub fn RouteTable.is_sending(self, subscriber: ClientId, bits: Bits) -> Bool {
  @sending.any(((id, shown)) => id == subscriber and shown & bits != 0)
}

// Waits until no notice that shows any of these bits is being sent. Returns false if it's canceled.
pub fn wait_for_sends(subscriber: ClientId, bits: Bits) -> Bool {
  send_ended.wait_until(() => not Routes.is_sending(subscriber, bits))
}

// True if the bytes show the subscriber every pending bit that it hasn't masked, and no other.
spec fn is_notice_of(bytes: [u8], subscriber: Client, mailbox: Mailbox) -> Bool {
  words = [mailbox.sequence, mailbox.pending & ~mailbox.masked, mailbox.masked]
  protocol.is_datagram(bytes, 130, subscriber, words)
}

// This has to come before any request is served.
pub fn add_fixed_routes(clients: Clients) {
  for id in clients.with_fixed_addresses() {
    Routes.add_fixed(id, database.state().mailbox(id).notice(), Clock.monotonic())
  }
}

fn destination_of(subscriber: Client) -> Destination? {
  if subscriber.fixed_address is some(address) { return :fixed(address) }
  :learned(try Routes.peer(subscriber.id))
}

// With `settings.load`, the limits could allow just the listed addresses. But 10,000 of them would
// take seconds to load and to send to, and the list couldn't be kept in the data folder.
fn host_of(address: addr.Endpoint) -> net.Host { net.any_host("{address.address}") }

// The notice is read from what's on disk, so its sequence can't be used again after a crash.
pub fn send_if_due(socket: net.Socket, subscriber: Client) {
  // What's sent is the notice of the subscriber's saved mailbox, and it goes to its own address.
  claim before Udp.reply(_, to, bytes) {
    last saved_state.Database<State>.state returned saved
      and is_notice_of(bytes, subscriber, saved.mailbox(subscriber.id))
      and last Routes.peer(id) returned some(address)
      and id == subscriber.id
      and address == to
  }

  claim before Udp.send(from, host, port, bytes) {
    last saved_state.Database<State>.state returned saved
      and is_notice_of(bytes, subscriber, saved.mailbox(subscriber.id))
      and subscriber.fixed_address is some(address)
      and host == net.any_host("{address.address}")
      and Int(port) == address.port
      and from == socket
  }

  // No datagram can choose where a subscriber's notices go if its address is fixed.
  claim before Udp.reply(_, _, _) { subscriber.fixed_address is none }

  // Every notice that's due is sent.
  claim before Routes.take_due(id, checked, now) {
    id == subscriber.id
      and last saved_state.Database<State>.state returned saved
      and checked == saved.mailbox(id).notice()
      and last Clock.monotonic returned time
      and time == now
  }

  claim Routes.take_due called or (subscriber.fixed_address is none and Routes.peer returned none)
  claim (Routes.take_due returned true) == (Udp.send called or Udp.reply called)

  destination = destination_of(subscriber) else return
  notice = database.state().mailbox(subscriber.id).notice()
  if not Routes.take_due(subscriber.id, notice, Clock.monotonic()) { return }
  _sending = Routes.begin_sending(subscriber.id, notice.bits)
  datagram = protocol.encode_notice(subscriber, notice)
  was_sent = match destination {
    :fixed(address) => Udp.send(socket, host_of(address), net.Port(address.port), datagram) is :sent
    :learned(peer) => Udp.reply(socket, peer, datagram) is :sent
  }

  fields: [(LogLine, LogLine); 3] = [
    ("subscriber", "{subscriber.id}"),
    ("sequence", "{notice.sequence}"),
    ("bits", "0x{notice.bits.hex(16)}"),
  ]

  if was_sent {
    logging.info("sent a notice", fields)
  } else {
    logging.warn("can't send a notice", fields)
  }
}

// Sends any notice that's due to each subscriber that `find` passes on. Each send has its own task,
// so that one which waits doesn't hold up the other subscribers.
pub fn send_as_found(socket: net.Socket, clients: Clients, find: fn(fn(take ClientId) -> Bool)) {
  queue.Queue<ClientId>.new(1).feed_workers(
    max_tasks: max_sends_at_once,
    find,
    id => send_if_due(socket, clients.subscriber(id) else panic("only subscribers get notices")),
  ) catch queue.Unfinished { .. } {}  // The server is stopping, and the alarms are still pending.
}

// Runs until it's canceled. Its first check sends the fixed addresses their notices at startup.
pub fn keep_resending(socket: net.Socket, clients: Clients) {
  send_as_found(socket, clients, keep_finding_due)
}

fn keep_finding_due(start_sending: fn(take ClientId) -> Bool) {
  loop {
    for id in Routes.subscribers() {
      // A subscriber is skipped while its earlier notice is held up, so that isn't overtaken.
      is_ready = Routes.is_due(id, database.state().mailbox(id).notice(), Clock.monotonic())
        and not Routes.is_sending(id, Bits.max_value())
      if is_ready and not start_sending(id) { return }
      if not tasks.yield_now() { return }
    }

    if tasks.sleep(check_interval) is not :woke { return }
  }
}

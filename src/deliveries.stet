// Sends each subscriber its notices. Addresses are kept only in memory, so after a restart a
// subscriber hears nothing until its next request.
import logging
import net
import tasks
import server/saved_state
import ./clients { Client, ClientId, Clients }
import ./mailbox { Bits, Mailbox, Notice, Sequence }
import ./protocol
import ./state { State, database }

const first_resend_delay = 1s
const max_resend_delay = 30s
const check_interval = 250ms

pub shared port Routes = RouteTable {
  note_request,
  take_due,
  subscribers,
  begin_sending,
  end_sending,
  is_sending,
}

const send_ended = tasks.Notify.new()

// The latest notice that went to a subscriber, and how long to wait before it's sent again.
data Sent { sequence: Sequence, at: MonotonicTime, delay: Duration } where delay <= max_resend_delay

// `counter` is that of the request which gave the address.
type Route { peer: net.Peer, counter: u64, sent: Sent? = none }

pub type RouteTable {
  routes: Map<ClientId, Route> = Map(),

  // The notices whose sends haven't returned. A send waits while the socket's buffer is full.
  sending: List<(ClientId, Bits)> = [],
}
  claim every method except [note_request] {
    every id: ClientId { @address(id) == (old self).address(id) }
  }

pub unique type Sending { subscriber: ClientId, bits: Bits }
  cleanup Routes.end_sending(subscriber, bits)

spec fn RouteTable.address(self, subscriber: ClientId) -> net.Peer? {
  @routes.get(subscriber)?.peer
}

pub fn RouteTable.new() -> RouteTable { RouteTable {} }

// A new request shows where its subscriber is, and makes a notice due. A copy of one does neither,
// or anyone who had overheard it could divert the subscriber's alarms.
pub fn RouteTable.note_request(edit self, subscriber: ClientId, counter: u64, peer: net.Peer) {
  spec was = (old self).routes.get(subscriber)
  claim @routes.get(subscriber)
    == if was is some(route) and counter <= route.counter {
      was
    } else {
      some(Route { peer, counter })
    }

  claim every other: ClientId {
    other == subscriber or @routes.get(other) == (old @routes).get(other)
  }

  if @routes.get(subscriber) is some(route) and counter <= route.counter { return }
  @routes[subscriber] = Route { peer, counter }
}

// If the notice is due, counts it as sent and returns where to send it. A new one is due at once.
// One that shows any bits may have been lost, so it's due again after a delay that keeps doubling.
pub fn RouteTable.take_due(
  edit self,
  subscriber: ClientId,
  notice: Notice,
  now: MonotonicTime,
) -> net.Peer? {
  // It goes only to the subscriber's own address, and only then is it counted as sent.
  claim result is none or result == (old self).address(subscriber)
  claim every id: ClientId {
    if id == subscriber and result is not none {
      @routes.get(id)?.sent is some(sent) and sent.sequence == notice.sequence and sent.at == now
    } else {
      @routes.get(id) == (old @routes).get(id)
    }
  }

  // If there's an address, a notice is held back only if it was the last one sent, and either it
  // shows nothing or that was under 30 s ago.
  claim if result is none and (old @routes).get(subscriber) is some(route) {
    route.sent is some(sent)
      and sent.sequence == notice.sequence
      and (notice.bits == 0 or now < sent.at + 30s)
  }

  edit route = @routes.get(subscriber) else return none
  var delay = first_resend_delay
  if route.sent is some(sent) and sent.sequence == notice.sequence {
    if notice.bits == 0 or now < sent.at + sent.delay { return none }
    delay = min(sent.delay * 2, max_resend_delay)
  }

  route.sent = Sent { sequence: notice.sequence, at: now, delay }
  route.peer
}

pub fn RouteTable.subscribers(self) -> List<ClientId> { @routes.keys() }

pub fn RouteTable.begin_sending(edit self, subscriber: ClientId, bits: Bits) -> Sending {
  @sending.push((subscriber, bits))
  Sending { subscriber, bits }
}

pub fn RouteTable.end_sending(edit self, subscriber: ClientId, bits: Bits) {
  if @sending.find((subscriber, bits)) is some(at) { @sending.swap_remove(at) }
  send_ended.wake_all()
}

// True if a notice that shows any of these bits is still being sent to the subscriber.
pub fn RouteTable.is_sending(self, subscriber: ClientId, bits: Bits) -> Bool {
  @sending.any(((id, shown)) => id == subscriber and shown & bits != 0)
}

// Waits until no notice that shows any of these bits is being sent. Returns false if it's canceled.
pub fn wait_for_sends(subscriber: ClientId, bits: Bits) -> Bool {
  send_ended.wait_until(() => not Routes.is_sending(subscriber, bits))
}

// True if the bytes show the subscriber every pending bit that it hasn't masked, and no other.
spec fn is_notice_of(bytes: [u8], subscriber: Client, mailbox: Mailbox) -> Bool {
  words = [mailbox.sequence, mailbox.pending & ~mailbox.masked, mailbox.masked]
  protocol.is_datagram(bytes, 130, subscriber, words)
}

// The notice is read from what's on disk, so its sequence can't be used again after a crash.
pub fn send_if_due(socket: net.Socket, subscriber: Client) {
  // What's sent is the notice of the subscriber's saved mailbox, and it goes to its own address.
  claim before Udp.reply(_, to, bytes) {
    last saved_state.Database<State>.state returned saved
      and is_notice_of(bytes, subscriber, saved.mailbox(subscriber.id))
      and last Routes.take_due(id, _, _) returned some(address)
      and id == subscriber.id
      and address == to
  }

  // No datagram can choose where a subscriber's notices go if its address is fixed.
  claim before Udp.reply(_, _, _) { subscriber.fixed_address is none }

  // Every notice that's due is sent.
  claim before Routes.take_due(id, checked, now) {
    id == subscriber.id
      and last saved_state.Database<State>.state returned saved
      and checked == saved.mailbox(id).notice()
      and last Clock.monotonic returned time
      and time == now
  }

  claim Routes.take_due called
  claim Routes.take_due returned none or Udp.reply called

  notice = database.state().mailbox(subscriber.id).notice()
  peer = Routes.take_due(subscriber.id, notice, Clock.monotonic()) else return
  _sending = Routes.begin_sending(subscriber.id, notice.bits)
  result = Udp.reply(socket, peer, protocol.encode_notice(subscriber, notice))
  fields: [(LogLine, LogLine); 3] = [
    ("subscriber", "{subscriber.id}"),
    ("sequence", "{notice.sequence}"),
    ("bits", "0x{notice.bits.hex(16)}"),
  ]

  if result is :sent {
    logging.info("sent a notice", fields)
  } else {
    logging.warn("can't send a notice", fields)
  }
}

// Runs until it's canceled.
pub fn keep_resending(socket: net.Socket, clients: Clients) {
  while tasks.sleep(check_interval) is :woke {
    for id in Routes.subscribers() {
      send_if_due(socket, clients.subscriber(id) else panic("only a subscriber has a route"))
      if not tasks.yield_now() { return }
    }
  }
}

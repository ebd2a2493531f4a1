// Sends each subscriber its notices. Addresses are kept only in memory, so after a restart a
// subscriber hears nothing until its next request.
import logging
import net
import ./clients { Client, ClientId }
import ./mailbox { Notice, Sequence }
import ./protocol
import ./state { database }

pub shared port Routes = RouteTable { note_request, take_due }

// `counter` is that of the request which gave the address.
type Route { peer: net.Peer, counter: u64, sent: Sequence? = none }

pub type RouteTable { routes: Map<ClientId, Route> = Map() }

pub fn RouteTable.new() -> RouteTable { RouteTable {} }

// A new request shows where its subscriber is, and makes a notice due. A copy of one does neither,
// or anyone who had overheard it could divert the subscriber's alarms.
pub fn RouteTable.note_request(edit self, subscriber: ClientId, counter: u64, peer: net.Peer) {
  if @routes.get(subscriber) is some(route) and counter <= route.counter { return }
  @routes[subscriber] = Route { peer, counter }
}

// If the notice is due, counts it as sent and returns where to send it.
pub fn RouteTable.take_due(edit self, subscriber: ClientId, notice: Notice) -> net.Peer? {
  edit route = @routes.get(subscriber) else return none
  if route.sent == notice.sequence { return none }
  route.sent = notice.sequence
  route.peer
}

// The notice is read from what's on disk, so its sequence can't be used again after a crash.
pub fn send_if_due(socket: net.Socket, subscriber: Client) {
  notice = database.state().mailbox(subscriber.id).notice()
  peer = Routes.take_due(subscriber.id, notice) else return
  result = Udp.reply(socket, peer, protocol.encode_notice(subscriber, notice))
  fields: [(LogLine, LogLine); 3] = [
    ("subscriber", "{subscriber.id}"),
    ("sequence", "{notice.sequence}"),
    ("bits", "0x{notice.bits.hex(16)}"),
  ]

  if result is :sent {
    logging.info("sent a notice", fields)
  } else {
    logging.warn("can't send a notice", fields)
  }
}

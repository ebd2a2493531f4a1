// Tells a supervisor which of its subscribers' alarms are overdue.
import net
import server/saved_state
import ./clients { ClientId, Clients }
import ./deliveries { Routes }
import ./protocol { Overdue, Request }
import ./schedule { Schedule }
import ./state { State, database }

// If the report is lost, the supervisor asks again.
pub fn answer(
  socket: net.Socket,
  peer: net.Peer,
  clients: Clients,
  question: Request,
  lowest: u64,
) {
  // It saves nothing, moves no address and sends only the report, to where the question came from.
  claim never uses saved_state.Database.change
  claim never uses Routes
  claim never uses Udp except [Udp.reply]
  claim Udp.reply.calls.size == 1
  claim before Udp.reply(_, to, bytes) {
    to == peer
      and last first_overdue(listed, asker, from) returned found
      and identical(listed, clients)
      and asker == question.sender.id
      and from == lowest
      and bytes == protocol.encode_report(question, found)
  }

  overdue = first_overdue(clients, question.sender.id, lowest)
  _ = Udp.reply(socket, peer, protocol.encode_report(question, overdue))
}

fn first_overdue(clients: Clients, asker: ClientId, lowest: u64) -> Overdue? {
  // It tells only of a subscriber that the asker supervises, and of bits that its mailbox shows.
  claim if result is some(found) {
    clients.get(found.subscriber)?.escalation?.to == asker
      and last saved_state.Database<State>.state returned state
      and found.bits & ~state.shown(found.subscriber) == 0
  }

  saved = database.state()
  now = Clock.now()
  subscriber = try Schedule.next_overdue(saved, now, asker, try ClientId.of(lowest))
  escalation = clients.escalation_between(subscriber, supervisor: asker)
    else panic("the schedule is made from the list")

  shown = saved.shown(subscriber)
  bits = Schedule.waits_of(saved, subscriber).overdue(shown, escalation.after, now)
  Overdue { subscriber, bits }
}

// Tells a supervisor which of its subscribers' alarms are overdue.
import net
import ./clients { ClientId, Clients }
import ./protocol { Overdue, Request }
import ./schedule { Schedule }
import ./state { database }

// If the report is lost, the supervisor asks again.
pub fn answer(
  socket: net.Socket,
  peer: net.Peer,
  clients: Clients,
  question: Request,
  lowest: u64,
) {
  overdue = first_overdue(clients, question.sender.id, lowest)
  _ = Udp.reply(socket, peer, protocol.encode_report(question, overdue))
}

fn first_overdue(clients: Clients, asker: ClientId, lowest: u64) -> Overdue? {
  saved = database.state()
  now = Clock.now()
  subscriber = try Schedule.next_overdue(saved, now, asker, try ClientId.of(lowest))
  escalation = clients.get(subscriber)?.escalation else panic("the schedule is made from the list")

  // If the asker has none left, the schedule goes on to the next supervisor's subscribers.
  if escalation.to != asker { return none }

  shown = saved.mailbox(subscriber).notice().bits
  bits = Schedule.waits_of(saved, subscriber).overdue(shown, escalation.after, now)
  Overdue { subscriber, bits }
}

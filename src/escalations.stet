// Posts to a subscriber's supervisor when one of its alarms is overdue.
import logging
import net
import server/rules
import ./clients { ClientId, Clients }
import ./schedule { Due, Schedule }
import ./state { State, database }
import ./timed_jobs

// Runs until it's canceled.
pub fn keep_escalating(socket: net.Socket, clients: Clients) {
  timed_jobs.keep_saving(
    socket,
    clients,
    failure_message: "can't save escalations or waits",
    find_due: limit => Schedule.due(database.state(), Clock.now(), limit),
    save: due => save_and_log(clients, due),
  )
}

// Returns the supervisor if it was posted to. The schedule only proposes. What's overdue is decided
// in the change, which also records that it was escalated.
fn save_and_log(clients: Clients, due: Due) -> ClientId? {
  claim before State.escalate(_, subscriber, _) { clients.get(due.id) == subscriber }

  escalated = database.change(rules.no_caller(), (state, _) => {
    spec before = state
    if due.rewound is some(waits) { state.rewind_like(due.id, waits) }

    // Waits are rewound for an id that isn't listed too.
    made = state.escalate(try clients.get(due.id), Clock.now())

    // The store's rule about escalated waits is only proved reliably if it's stated for both edits
    // together.
    prove every id: ClientId { state.keeps_escalated(before, id) }
    made
  })

  made = try escalated
  logging.warn("escalated overdue alarms", [
    ("subscriber", "{made.subscriber}"),
    ("supervisor", "{made.supervisor}"),
    ("bits", "0x{made.overdue.hex(16)}"),
  ])
  made.supervisor
}

// Posts to a subscriber's supervisor when one of its alarms is overdue.
import logging
import net
import server/rules
import ./clients { ClientId, Clients }
import ./schedule { Schedule }
import ./state { State, database }
import ./timed_jobs
import ./waits { Waits }

// Runs until it's canceled.
pub fn keep_escalating(socket: net.Socket, clients: Clients) {
  timed_jobs.keep_saving(
    socket,
    clients,
    failure_message: "can't save escalations or waits",
    find_due: limit => Schedule.jobs_due(database.state(), Clock.now(), limit),
    save: job => match job {
      :escalate(id, unsaved) => escalate(clients, id, unsaved)
      :save_rewound(id, rewound) => {
        save_rewound(id, rewound)
        none
      }
    },
  )
}

// Returns the supervisor if it was posted to. The schedule only proposes. What's overdue is decided
// in the change, which also records that it was escalated.
fn escalate(clients: Clients, id: ClientId, unsaved: Waits?) -> ClientId? {
  claim before State.escalate(_, subscriber, _) { clients.get(id) == subscriber }

  escalated = database.change(rules.no_caller(), (state, _) => {
    spec before = state
    if unsaved is some(rewound) { state.rewind_like(id, rewound) }
    made = state.escalate(try clients.get(id), Clock.now())

    // The store's rule about escalated waits is only proved reliably if it's stated for both edits
    // together.
    prove every other: ClientId { state.keeps_escalated(before, other) }
    made
  })

  made = try escalated
  logging.warn("escalated overdue alarms", [
    ("subscriber", "{made.subscriber}"),
    ("supervisor", "{made.supervisor}"),
    ("bits", "0x{made.overdue.hex(16)}"),
  ])
  made.supervisor
}

// Saves the new starts of waits after the clock was set back, so that they outlast a restart.
fn save_rewound(id: ClientId, rewound: Waits) {
  database.change(rules.no_caller(), (state, _) => state.rewind_like(id, rewound))
}

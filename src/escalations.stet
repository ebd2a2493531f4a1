// Posts to a subscriber's supervisor when one of its alarms is overdue.
import error
import logging
import net
import tasks
import server/rules
import ./clients { Client, ClientId, Clients }
import ./deliveries
import ./schedule { Due, Schedule }
import ./state { Escalated, State, database }

const check_interval = 100ms

// The store logs each write that fails, so a full disk isn't tried at every check.
const retry_delay = 500ms

// Those that are saved together share one sync, and requests get their turns between them.
const max_saves_at_once = 256

type Outcome = escalated(Escalated) | nothing_to_escalate | unsaved(error.Error)

// Runs until it's canceled.
pub fn keep_escalating(socket: net.Socket, clients: Clients) {
  deliveries.send_as_found(socket, clients, start_sending => {
    var was_failing = false
    while tasks.yield_now() {
      due = Schedule.due(database.state(), Clock.now(), max_saves_at_once)

      // A shutdown waits for this, or an escalation could be saved and never logged.
      outcomes = tasks.uncanceled(forever, () => tasks.map(due, it => save_and_log(clients, it)))
      var supervisors = Set<ClientId>(), failure: error.Error? = none
      for outcome in outcomes {
        match outcome {
          :escalated(made) => supervisors.add(made.supervisor)
          :unsaved(e) => failure = e
          :nothing_to_escalate => {}
        }
      }

      for supervisor in supervisors { _ = start_sending(supervisor) }
      if failure is some(e) and not was_failing {
        logging.error("can't save escalations or waits", [("error", "{e}")])
      }

      was_failing = failure is not none
      if was_failing { _ = tasks.sleep(retry_delay) }
      if due.is_empty() { _ = tasks.sleep(check_interval) }
    }
  })
}

// The schedule only proposes. What's overdue is decided in the change, which also marks it.
fn save_and_log(clients: Clients, due: Due) -> Outcome {
  claim before State.escalate(_, subscriber, _) { clients.get(due.id) == subscriber }

  escalated = database.change(rules.no_caller(), (state, _) => {
    spec before = state
    if due.rewound is some(waits) { state.rewind_like(due.id, waits) }

    // Waits are rewound for an id that isn't listed too.
    made = state.escalate(try clients.get(due.id), Clock.now())

    // The store's rule about marks is only proved reliably if it's stated for both edits together.
    prove every id: ClientId { state.keeps_marks(before, id) }
    made
  }) catch e {
    return :unsaved(e)
  }

  made = escalated else return :nothing_to_escalate
  logging.warn("escalated overdue alarms", [
    ("subscriber", "{made.subscriber}"),
    ("supervisor", "{made.supervisor}"),
    ("bits", "0x{made.overdue.hex(16)}"),
  ])
  :escalated(made)
}

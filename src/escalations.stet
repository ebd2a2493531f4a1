// Posts to a subscriber's supervisor when one of its alarms is overdue.
import logging
import net
import tasks
import server/rules
import ./clients { Client, ClientId, Clients }
import ./deliveries
import ./schedule { Due, Schedule }
import ./state { Escalated, State, database }

const check_interval = 100ms

// Requests wait for a change, so when thousands fall due together they're saved a few at a time.
const max_subscribers_per_change = 256

// Runs until it's canceled.
pub fn keep_escalating(socket: net.Socket, clients: Clients) {
  deliveries.send_as_found(socket, clients, start_sending => {
    var is_failing = false
    while tasks.yield_now() {
      due = Schedule.due(database.state(), Clock.now(), max_subscribers_per_change)
      if due.is_empty() {
        _ = tasks.sleep(check_interval)
        continue
      }

      // A shutdown waits for this, or an escalation could be saved and never logged.
      made = tasks.uncanceled(forever, () => save_and_log(clients, due)) catch e {
        if not is_failing {
          logging.error("can't save escalations or waits", [("error", "{e}")])
        }

        is_failing = true
        _ = tasks.sleep(check_interval)
        continue
      }

      is_failing = false
      for supervisor in Set.of(made.map(it => it.supervisor)) { _ = start_sending(supervisor) }
    }
  })
}

// The schedule only proposes. What's overdue is decided in the change, which also marks it.
fn save_and_log(clients: Clients, due: [Due]) -> List<Escalated> {
  made = database.change(rules.no_caller(), (state, _) => {
    var made = List<Escalated>()
    for Due { id, rewound } in due {
      if rewound is some(waits) { state.rewind_like(id, waits) }
      subscriber = clients.get(id) else continue  // Waits are rewound for an unlisted id too.
      if state.escalate(subscriber, Clock.now()) is some(escalated) { made.push(escalated) }
    }

    made
  })

  for escalated in made {
    logging.warn("escalated overdue alarms", [
      ("subscriber", "{escalated.subscriber}"),
      ("supervisor", "{escalated.supervisor}"),
      ("bits", "0x{escalated.overdue.hex(16)}"),
    ])
  }

  made
}

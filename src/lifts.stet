// Lifts each mask that has a time limit, once its time is up.
import error
import logging
import net
import tasks
import server/rules
import ./clients { ClientId, Clients }
import ./deliveries
import ./state { State, database }

const check_interval = 100ms

// The store logs each write that fails, so a full disk isn't tried at every check.
const retry_delay = 500ms

// Those that are saved together share one sync, and requests get their turns between them.
const max_saves_at_once = 256

type Outcome = lifted(ClientId) | nothing_to_lift | unsaved(error.Error)

// Runs until it's canceled.
pub fn keep_lifting(socket: net.Socket, clients: Clients) {
  deliveries.send_as_found(socket, clients, start_sending => {
    var was_failing = false
    while tasks.yield_now() {
      due = database.state().with_masks_run_out(Clock.now(), max_saves_at_once)

      // A shutdown waits for this, or a lift could be saved and never logged.
      outcomes = tasks.uncanceled(forever, () => tasks.map(due, id => save_and_log(id)))
      var failure: error.Error? = none
      for outcome in outcomes {
        match outcome {
          // Masks run out for an id that's off the list too, but it has nowhere to be told.
          :lifted(id) => if clients.subscriber(id) is not none { _ = start_sending(id) }
          :unsaved(e) => failure = e
          :nothing_to_lift => {}
        }
      }

      if failure is some(e) and not was_failing {
        logging.error("can't save lifts", [("error", "{e}")])
      }

      was_failing = failure is not none
      if was_failing { _ = tasks.sleep(retry_delay) }
      if due.is_empty() { _ = tasks.sleep(check_interval) }
    }
  })
}

// What has run out is decided in the change, since a request may have changed the limits meanwhile.
fn save_and_log(subscriber: ClientId) -> Outcome {
  bits = database.change(
    rules.no_caller(),
    (state, _) => state.lift(subscriber, Clock.now()),
  ) catch e {
    return :unsaved(e)
  }

  if bits == 0 { return :nothing_to_lift }
  logging.info("lifted a mask", [("subscriber", "{subscriber}"), ("bits", "0x{bits.hex(16)}")])
  :lifted(subscriber)
}

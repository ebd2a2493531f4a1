// The loop that saves the changes which fall due as time passes, such as escalations and lifts.
import error
import logging
import net
import tasks
import ./clients { ClientId, Clients }
import ./deliveries

const check_interval = 100ms

// The store logs each write that fails, so a full disk isn't tried at every check.
const retry_delay = 500ms

// Those that are saved together share one sync, and requests get their turns between them.
const max_saves_at_once = 256

type Outcome = saved(changed: ClientId?) | unsaved(error.Error)

// Runs until it's canceled. `find_due` returns at most the given number of jobs, and has to go on
// returning one until it's saved. `save` returns the subscriber whose notice it may have changed.
// `failure_message` is logged once for each spell in which saves fail.
pub fn keep_saving<Job>(
  socket: net.Socket,
  clients: Clients,
  failure_message: LogLine,
  find_due: fn(Size) -> List<Job>,
  save: concurrent fn(Job) -> ClientId? fails error.Error,
) {
  deliveries.send_as_found(socket, clients, start_sending => {
    var was_failing = false
    while tasks.yield_now() {
      due = find_due(max_saves_at_once)

      // A shutdown waits for this, or a change could be saved and never logged.
      outcomes = tasks.uncanceled(forever, () => tasks.map(due, job => {
        Outcome.saved(save(job) catch e { return :unsaved(e) })
      }))

      var changed = Set<ClientId>(), failure: error.Error? = none
      for outcome in outcomes {
        match outcome {
          :saved(some(id)) => changed.add(id)
          :saved(none) => {}
          :unsaved(e) => failure = e
        }
      }

      // A mailbox can change while its id is off the list, but then there's nobody to tell.
      for id in changed {
        if clients.subscriber(id) is not none { _ = start_sending(id) }
      }

      if failure is some(e) and not was_failing {
        logging.error(failure_message, [("error", "{e}")])
      }

      was_failing = failure is not none
      if was_failing { _ = tasks.sleep(retry_delay) }
      if due.is_empty() { _ = tasks.sleep(check_interval) }
    }
  })
}

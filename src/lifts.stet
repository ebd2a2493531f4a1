// Lifts each mask that has a time limit, once its time is up.
import logging
import net
import server/rules
import ./clients { ClientId, Clients }
import ./state { database }
import ./timed_jobs

// Runs until it's canceled.
pub fn keep_lifting(socket: net.Socket, clients: Clients) {
  timed_jobs.keep_saving(
    socket,
    clients,
    failure_message: "can't save lifts",
    find_due: limit => database.state().with_masks_run_out(Clock.now(), limit),
    save: subscriber => lift(subscriber),
  )
}

// Returns the subscriber if any of its bits were lifted. What has run out is decided in the change,
// since a request may have changed the limits meanwhile.
fn lift(subscriber: ClientId) -> ClientId? {
  bits = database.change(rules.no_caller(), (state, _) => state.lift(subscriber, Clock.now()))
  if bits == 0 { return none }
  logging.info("lifted a mask", [("subscriber", "{subscriber}"), ("bits", "0x{bits.hex(16)}")])
  subscriber
}

// Logs the datagrams that the server refuses. Anyone can send those, so beyond a limit they're only
// counted, or a flood could fill the disk with log lines.
import error
import logging
import net
import tasks
import ./clients { ClientId }
import ./protocol { Dropped, Refusal, Request }

const max_lines_per_second = 100

pub shared port Refusals = Tally { admit_line, take_skipped }

pub type Tally { this_second: Size = 0 }

pub fn Tally.new() -> Tally { Tally {} }

pub fn Tally.admit_line(edit self) -> Bool {
  @this_second += 1
  @this_second <= max_lines_per_second
}

pub fn Tally.take_skipped(edit self) -> Size {
  max(replace(edit @this_second, 0) - max_lines_per_second, 0)
}

// Runs until it's canceled.
pub fn keep_reporting_skipped() {
  while not tasks.is_canceled() {
    _ = tasks.sleep(1s)
    skipped = Refusals.take_skipped()
    if skipped > 0 {
      logging.warn("left refusals out of the log", [("lines", "{skipped}")])
    }
  }
}

pub fn log_dropped(peer: net.Peer, reason: Dropped) {
  match reason {
    :malformed => log(peer, "malformed", none)
    :unknown_client(id) => log(peer, "unknown_client", id)
    :wrong_tag(id) => log(peer, "wrong_tag", id)
  }
}

pub fn log_refused(peer: net.Peer, request: Request, refusal: Refusal) {
  reason = match refusal {
    :try_again => "try_again"
    :forbidden => "forbidden"
    :unknown_subscriber => "unknown_subscriber"
    :old_counter(_) => "old_counter"
    :future_sequence => "future_sequence"
  }

  log(peer, reason, request.sender.id)
}

pub fn log_unsaved(failure: error.Error) {
  if Refusals.admit_line() {
    logging.error("can't save a request", [("error", "{failure}")])
  }
}

fn log(peer: net.Peer, reason: Str, client: ClientId?) {
  if not Refusals.admit_line() { return }
  var fields: List<(LogLine, LogLine)> = [("reason", "{reason}")]
  if client is some(id) { fields.push(("client", "{id}")) }
  if peer.endpoint() is some(endpoint) { fields.push(("from", "{endpoint}")) }
  logging.warn("refused a datagram", fields)
}

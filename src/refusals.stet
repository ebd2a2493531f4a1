// Logs the datagrams that the server refuses.
import logging
import net
import ./clients { ClientId }
import ./protocol { Dropped, Refusal, Request }

pub fn log_dropped(peer: net.Peer, reason: Dropped) {
  match reason {
    :malformed => log(peer, "malformed", none)
    :unknown_client(id) => log(peer, "unknown_client", id)
    :wrong_tag(id) => log(peer, "wrong_tag", id)
  }
}

pub fn log_refused(peer: net.Peer, request: Request, refusal: Refusal) {
  reason = match refusal {
    :try_again => "try_again"
    :forbidden => "forbidden"
    :unknown_subscriber => "unknown_subscriber"
    :old_counter(_) => "old_counter"
    :future_sequence => "future_sequence"
  }

  log(peer, reason, request.sender.id)
}

fn log(peer: net.Peer, reason: Str, client: ClientId?) {
  var fields: List<(LogLine, LogLine)> = [("reason", "{reason}")]
  if client is some(id) { fields.push(("client", "{id}")) }
  if peer.endpoint() is some(endpoint) { fields.push(("from", "{endpoint}")) }
  logging.warn("refused a datagram", fields)
}

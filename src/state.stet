// What's saved on disk, and how a request changes it.
import server/saved_state
import server/store
import ./clients { ClientId }
import ./mailbox { Mailbox }
import ./protocol { Refusal, Request }

// Counters are kept for each subscriber, so that a publisher's posts to several can overtake each
// other. They're kept for each secret, so that changing a stolen one also undoes a huge counter.
data CounterKey { subscriber: ClientId, sender: ClientId, fingerprint: u64 }
CounterKey is Ordered

data LatestRequest { counter: u64, tag: u64 }

pub type State {
  mailboxes: store.Table<ClientId, Mailbox> = store.Table(),
  latest_requests: store.Table<CounterKey, LatestRequest> = store.Table(),
}

pub State is store.Tables

pub State is saved_state.Stored {
  fn rules(before: State, after: State, edit tx: saved_state.Tx) {
    // If a sequence were used twice, an old acknowledgement could pass for a new one.
    only_advances = after.mailboxes.all_changes(
      before.mailboxes,
      (_, earlier, later) => later is some(now) and now.sequence >= (earlier?.sequence else 0),
    )
    tx.guard_rule("no mailbox is removed, and no sequence goes back", only_advances)
  }
}

pub const database = saved_state.Database<State>.new()

pub fn State.mailbox(self, subscriber: ClientId) -> Mailbox {
  @mailboxes.get(subscriber) else Mailbox()
}

fn counter_key(request: Request) -> CounterKey {
  sender = request.sender
  CounterKey {
    subscriber: request.subscriber,
    sender: sender.id,
    fingerprint: sender.fingerprint(),
  }
}

// A repeat of the sender's latest request succeeds without being carried out again, since its first
// reply may have been lost.
pub fn State.apply(edit self, request: Request) fails Refusal {
  key = counter_key(request)
  this_request = LatestRequest { counter: request.counter, tag: request.tag }
  if @latest_requests.get(key) is some(latest) {
    if latest == this_request { return }
    if request.counter <= latest.counter { fail :old_counter(latest.counter) }
  }

  var mailbox = @mailbox(request.subscriber)
  match request.action {
    :subscribe => {}
    :post(bits) => mailbox.post(bits)
  }

  // Most requests only renew a subscription, so don't write a mailbox that hasn't changed.
  if mailbox != @mailbox(request.subscriber) { @mailboxes.put(request.subscriber, mailbox) }
  @latest_requests.put(key, this_request)
}

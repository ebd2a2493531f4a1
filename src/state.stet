// What's saved on disk, and how an action changes it. The parts have the store's rules, and the
// code for requests, escalations and lifts, each of which comes down to one call of `perform`.
part state/rules, state/counters, state/requests, state/waits, state/time_limits

import server/saved_state
import server/store
import ./clients { Client, ClientId }
import ./mailbox { Action, Bits, Mailbox }
import ./protocol { Refusal, Request }
import ./time_limits { TimeLimits }
import ./waits { Waits }

pub type State {
  mailboxes: store.Table<ClientId, Mailbox> = store.Table(),
  latest_requests: store.Table<CounterKey, LatestRequest> = store.Table(),

  // How many counters began with a call of `refuse`, for each sender and secret's fingerprint.
  counters_from_refusals: store.Table<(ClientId, u64), Int> = store.Table(),

  // A subscriber's row is put whenever the bits that its mailbox shows change. The store
  // remembers only this many edits if it knows that the keys are short.
  waits: store.Table<ClientId, Waits> = store.Table(max_key_bytes: 16, max_history: 10_000),

  // A subscriber has a row only while one of its masked bits has a limit.
  time_limits: store.Table<ClientId, TimeLimits, store.InMemory, LimitIndexes> = store.Table(),
}

pub State is store.Tables

pub const database = saved_state.Database<State>.new()

pub fn State.mailbox(self, subscriber: ClientId) -> Mailbox {
  claim if @mailboxes.row(subscriber) is some(saved) {
    result == saved
  } else {
    result.pending == 0 and result.masked == 0
  }

  @mailboxes.get(subscriber) else Mailbox()
}

pub fn State.shown(self, subscriber: ClientId) -> Bits { @mailbox(subscriber).notice().bits }

// Every subscriber that has a saved mailbox, whether or not it's listed.
pub fn State.subscribers(self) -> List<ClientId> { @mailboxes.all().keys() }

// True if every other subscriber's mailbox, waits and time limits are as they were.
spec fn State.keeps_other_subscribers(self, earlier: State, subscriber: ClientId) -> Bool {
  every id: ClientId {
    if id != subscriber {
      @mailbox(id) == earlier.mailbox(id)
        and @waits_of(id) == earlier.waits_of(id)
        and @limits_of(id) == earlier.limits_of(id)
    }
  }
}

// Performs the action on the subscriber's mailbox, and has its waits and time limits match.
fn State.perform(edit self, subscriber: ClientId, action: Action, now: Moment) -> Bool {
  claim @waits_follow(old self, subscriber, now)
  claim @limits_follow(old self, subscriber, action, now)
  claim every id: ClientId { @keeps_escalated(old self, id) } by {
    escalated_bits_are_kept(
      (old self).waits_of(id).escalated,
      @waits_of(id).escalated,
      (old self).shown(id),
      @shown(id),
      0,
    )
  }

  before = @mailbox(subscriber)
  var mailbox = copy before
  was_accepted = mailbox.perform(action)

  // Most requests only renew a subscription, so don't write a mailbox that hasn't changed.
  if mailbox != before { @mailboxes.put(subscriber, mailbox) }

  was_shown = before.notice().bits
  shown = mailbox.notice().bits
  if shown != was_shown {
    var waits = @waits_of(subscriber)
    waits.follow(was_shown, shown, mailbox.sequence, now)
    @waits.put(subscriber, waits)
  }

  match action {
    :mask(bits, some(limit)) => {
      var limits = @limits_of(subscriber)
      limits.add_mask(bits, end: now + limit, already_masked: before.masked)
      @save_limits(subscriber, limits)
    }
    :mask(bits, none) | :unmask(bits) => {
      var limits = @limits_of(subscriber)
      limits.remove(bits)
      @save_limits(subscriber, limits)
    }
    :subscribe | :post(_) | :acknowledge(_, _) => {}
  }

  was_accepted
}

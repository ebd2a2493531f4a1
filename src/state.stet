// What's saved on disk, and how a request, an escalation or a lift changes it.
import server/saved_state
import server/store
import ./clients { Client, ClientId }
import ./mailbox { Action, Bits, Mailbox }
import ./protocol { Refusal, Request }
import ./time_limits { TimeLimits }
import ./waits { Waits }

// Counters are kept for each subscriber, so that a publisher's posts to several can overtake each
// other. They're kept for each secret, so that changing a stolen one also undoes a huge counter.
data CounterKey { subscriber: ClientId, sender: ClientId, fingerprint: u64 }
CounterKey is Ordered

data LatestRequest { counter: u64, tag: u64, was_accepted: Bool }

// A refused post can name any id, so without a limit one client could fill the store with counters.
const max_counters_from_refusals = 10_000

data LimitIndexes { first_end: store.Index<Moment> }

LimitIndexes is store.Indexes<ClientId, TimeLimits> {
  fn add_keys(edit self, _subscriber: ClientId, limits: TimeLimits) {
    if limits.first_end() is some(end) { @first_end.add(end) }
  }
}

pub type State {
  mailboxes: store.Table<ClientId, Mailbox> = store.Table(),
  latest_requests: store.Table<CounterKey, LatestRequest> = store.Table(),

  // How many counters began with a call of `refuse`, for each sender and secret's fingerprint.
  counters_from_refusals: store.Table<(ClientId, u64), Int> = store.Table(),

  // A subscriber's row is put whenever the bits that its mailbox shows change. The store
  // remembers only this many edits if it knows that the keys are short.
  waits: store.Table<ClientId, Waits> = store.Table(max_key_bytes: 16, max_history: 10_000),

  // A subscriber has a row only while one of its masked bits has a limit.
  time_limits: store.Table<ClientId, TimeLimits, store.InMemory, LimitIndexes> = store.Table(),
}

pub State is store.Tables

pub State is saved_state.Stored {
  fn rules(before: State, after: State, edit tx: saved_state.Tx) {
    // If a sequence were used twice, an old acknowledgement could pass for a new one.
    only_advances = after.mailboxes.all_changes(
      before.mailboxes,
      (_, earlier, later) => later is some(now) and now.sequence >= (earlier?.sequence else 0),
    )
    kept_only_advances =
      tx.keeps_rule("no mailbox is removed, and no sequence goes back", only_advances)
    proved require kept_only_advances

    masked_bits_wait = after.mailboxes.all_changes(before.mailboxes, (_, earlier, later) => {
      was = earlier else return true
      later is some(now) and was.pending & was.masked & ~now.pending == 0
    })

    kept_masked_bits_wait = tx.keeps_rule("no masked bit is cleared", masked_bits_wait)
    proved require kept_masked_bits_wait

    // If a counter were forgotten, a copy of an old request would pass for a new one.
    counters_rise = after.latest_requests.all_changes(
      before.latest_requests,
      (_, earlier, later) => later is some(now) and now.counter >= (earlier?.counter else 0),
    )
    kept_counters_rise = tx.keeps_rule("no counter is removed or goes back", counters_rise)
    proved require kept_counters_rise

    // If this were forgotten while its alarm still waited, the alarm would be escalated again.
    marks_stay = after.waits.all_changes(before.waits, (id, earlier, later) => {
      forgotten = (earlier?.escalated else 0) & ~(later?.escalated else 0)
      forgotten == 0 or forgotten & before.shown(id) & after.shown(id) == 0
    })

    kept_marks_stay = tx.keeps_rule("a wait stays escalated until it ends", marks_stay)
    proved require kept_marks_stay
  }
}

pub const database = saved_state.Database<State>.new()

pub fn State.mailbox(self, subscriber: ClientId) -> Mailbox {
  claim if @mailboxes.row(subscriber) is some(saved) {
    result == saved
  } else {
    result.pending == 0 and result.masked == 0
  }

  @mailboxes.get(subscriber) else Mailbox()
}

pub fn State.shown(self, subscriber: ClientId) -> Bits { @mailbox(subscriber).notice().bits }

pub fn State.waits_of(self, subscriber: ClientId) -> Waits {
  claim result.escalated == (@waits.row(subscriber)?.escalated else 0)

  @waits.get(subscriber) else Waits()
}

fn State.limits_of(self, subscriber: ClientId) -> TimeLimits {
  @time_limits.get(subscriber) else TimeLimits()
}

// Every subscriber that has a saved mailbox, whether or not it's listed.
pub fn State.subscribers(self) -> List<ClientId> { @mailboxes.all().keys() }

pub fn State.waits_position(self) -> Int { @waits.watch_position() }

// The subscribers whose waits have changed since that position, or none if the store has forgotten.
pub fn State.waits_edited_since(self, position: Int) -> List<ClientId>? {
  var edited = List<ClientId>()
  if @waits.edits_since(position, (id, _) => edited.push(id)) { edited } else { none }
}

// True if this subscriber's waits have followed the bits that its mailbox shows.
spec fn State.waits_follow(self, earlier: State, id: ClientId, now: Moment) -> Bool {
  @waits_of(id).follows(earlier.waits_of(id), earlier.shown(id), @shown(id), now)
}

// True if this bit is masked, and no lift would unmask it at that time.
spec fn State.covers(self, subscriber: ClientId, k: Int, time: Moment) -> Bool {
  has_bit(@mailbox(subscriber).masked, k) and not @limits_of(subscriber).is_up(k, time)
}

spec fn State.keeps_other_limits(self, earlier: State, subscriber: ClientId) -> Bool {
  every id: ClientId { id == subscriber or @limits_of(id) == earlier.limits_of(id) }
}

fn State.set_limit(edit self, subscriber: ClientId, bits: Bits, end: Moment?) {
  claim @limits_of(subscriber).replaces((old self).limits_of(subscriber), bits, end)
  claim @keeps_other_limits(old self, subscriber)
  claim identical(self, State { ..old self, time_limits: @time_limits })

  before = @limits_of(subscriber)
  var limits = copy before
  limits.set(bits, end)
  if limits == before { return }
  if limits == TimeLimits() {
    @time_limits.remove(subscriber)
  } else {
    @time_limits.put(subscriber, limits)
  }
}

// Performs the action on the subscriber's mailbox, and has its waits and time limits match.
fn State.perform(edit self, subscriber: ClientId, action: Action, now: Moment) -> Bool {
  claim every id: ClientId { @keeps_marks(old self, id) } by {
    marks_are_kept(
      (old self).waits_of(id).escalated,
      @waits_of(id).escalated,
      (old self).shown(id),
      @shown(id),
      0,
    )
  }

  before = @mailbox(subscriber)
  var mailbox = copy before
  was_accepted = mailbox.perform(action)

  // Most requests only renew a subscription, so don't write a mailbox that hasn't changed.
  if mailbox != before { @mailboxes.put(subscriber, mailbox) }

  was_shown = before.notice().bits
  shown = mailbox.notice().bits
  if shown != was_shown {
    var waits = @waits_of(subscriber)
    waits.follow(was_shown, shown, mailbox.sequence, now)
    @waits.put(subscriber, waits)
  }

  match action {
    :mask(bits, some(limit)) => {
      end = now + limit
      masked_for_longer = before.masked & ~@limits_of(subscriber).run_out(end)
      @set_limit(subscriber, bits & ~masked_for_longer, end)
    }
    :mask(bits, none) | :unmask(bits) => @set_limit(subscriber, bits, none)
    :subscribe | :post(_) | :acknowledge(_, _) => {}
  }

  was_accepted
}

// At most `limit` subscribers that have a mask whose time is up, starting with the earliest.
pub fn State.with_masks_run_out(self, now: Moment, limit: Size) -> List<ClientId> {
  @time_limits.all_by(it => it.first_end).through(now).limit(limit).keys()
}

// Unmasks the subscriber's bits whose time is up, and returns them.
pub fn State.lift(edit self, subscriber: ClientId, now: Moment) -> Bits {
  spec was = (old self).mailbox(subscriber)
  spec limits = (old self).limits_of(subscriber)

  // It's an unmask, made now, of just the bits whose time is up. The others keep their limits.
  claim every k in 0..64 { has_bit(result, k) == limits.is_up(k, now) }
  claim @mailbox(subscriber) == was.after(:unmask(result))
  claim @waits_follow(old self, subscriber, now)
  claim @limits_of(subscriber).replaces(limits, result, none)

  // No mask outlasts its time, none ends before it or without a limit, and no alarm is lost.
  claim every k in 0..64 {
    has_bit(@mailbox(subscriber).masked, k) == (has_bit(was.masked, k) and not limits.is_up(k, now))
  }

  claim @mailbox(subscriber).pending == was.pending

  // It changes nothing of anyone else's, and no counter.
  claim every id: ClientId {
    id == subscriber
      or (@mailbox(id) == (old self).mailbox(id) and @waits_of(id) == (old self).waits_of(id))
  }

  claim @keeps_other_limits(old self, subscriber)
  claim identical(@latest_requests, old @latest_requests)

  // No wait that goes on stops counting as escalated.
  claim every id: ClientId { @keeps_marks(old self, id) }

  bits = @limits_of(subscriber).run_out(now)
  _ = @perform(subscriber, :unmask(bits), now)
  bits
}

pub fn State.rewind_like(edit self, subscriber: ClientId, rewound: Waits) {
  claim identical(@mailboxes, old @mailboxes) and identical(@time_limits, old @time_limits)
  claim every id: ClientId { @waits_of(id).escalated == (old self).waits_of(id).escalated }
  claim every id: ClientId { @shown(id) == (old self).shown(id) }

  _ = @waits.update(subscriber, waits => waits.rewind_like(rewound))
}

pub data Escalated { subscriber: ClientId, supervisor: ClientId, overdue: Bits }

pub spec fn State.keeps_marks(self, earlier: State, id: ClientId) -> Bool {
  forgotten = (earlier.waits.row(id)?.escalated else 0) & ~(@waits.row(id)?.escalated else 0)
  forgotten & earlier.shown(id) & @shown(id) == 0
}

proof fn marks_are_kept(earlier: Bits, later: Bits, was_shown: Bits, shown: Bits, added: Bits) {
  require later == earlier
    or later == earlier | added
    or later & shown == earlier & was_shown & shown
  claim earlier & ~later & was_shown & shown == 0
}

spec fn State.overdue_bits(self, subscriber: Client, now: Moment) -> Bits {
  listed = subscriber.escalation else return 0
  @waits_of(subscriber.id).overdue(@shown(subscriber.id), listed.after, now)
}

// Posts to the subscriber's supervisor, if it has an overdue alarm that hasn't been escalated.
pub fn State.escalate(edit self, subscriber: Client, now: Moment) -> Escalated? {
  spec id = subscriber.id
  spec overdue_bits = (old self).overdue_bits(subscriber, now)

  // It posts just when an overdue wait hasn't been escalated, and otherwise changes nothing.
  claim (result is none) == (overdue_bits & ~(old self).waits_of(id).escalated == 0)
  claim if result is none { identical(self, old self) }

  // That's one post of the listed bit to the supervisor, which starts a wait as any post does.
  claim if result is some(made) {
    subscriber.escalation is some(listed)
      and made == Escalated { subscriber: id, supervisor: listed.to, overdue: overdue_bits }
      and @mailbox(listed.to) == (old self).mailbox(listed.to).after(:post(1 << listed.bit))
      and @waits_follow(old self, listed.to, now)
  }

  // The post covers every wait that's overdue, and no other.
  claim @waits_of(id).escalated == (old self).waits_of(id).escalated | overdue_bits

  // No other mailbox changes, and least of all the subscriber's own.
  claim @mailbox(id) == (old self).mailbox(id)
  claim every other: ClientId {
    other == subscriber.escalation?.to or @mailbox(other) == (old self).mailbox(other)
  }

  claim every other: ClientId {
    other == id
      or other == subscriber.escalation?.to
      or @waits_of(other) == (old self).waits_of(other)
  }

  claim identical(@time_limits, old @time_limits)

  // No wait that goes on stops counting as escalated.
  claim every other: ClientId { @keeps_marks(old self, other) }

  escalation = try subscriber.escalation
  var waits = @waits_of(subscriber.id)
  overdue = try waits.escalate(@shown(subscriber.id), escalation.after, now)
  @waits.put(subscriber.id, waits)
  _ = @perform(escalation.to, :post(1 << escalation.bit), now)
  prove every other: ClientId { @keeps_marks(old self, other) } by {
    marks_are_kept(
      (old self).waits_of(other).escalated,
      @waits_of(other).escalated,
      (old self).shown(other),
      @shown(other),
      overdue,
    )
  }

  Escalated { subscriber: subscriber.id, supervisor: escalation.to, overdue }
}

fn counter_key(request: Request) -> CounterKey {
  sender = request.sender
  CounterKey {
    subscriber: request.subscriber,
    sender: sender.id,
    fingerprint: sender.fingerprint(),
  }
}

spec fn State.is_new(self, request: Request) -> Bool {
  latest = @latest_requests.row(counter_key(request)) else return true
  request.counter > latest.counter
}

spec fn acknowledged_bits(action: Action) -> u64 {
  if action is :acknowledge(_, bits) { bits } else { 0 }
}

// Returns none if the request is accepted. So is a repeat of the sender's latest request, since its
// first reply may have been lost, but that isn't carried out again.
pub fn State.apply(edit self, request: Request, action: Action, now: Moment) -> Refusal? {
  spec was = (old self).mailbox(request.subscriber)
  spec is_new = (old self).is_new(request)

  // Nobody else's mailbox changes, and a refused or replayed request changes none.
  claim every id: ClientId {
    id == request.subscriber or @mailbox(id) == (old self).mailbox(id)
  }

  claim if result is not none or not is_new { @mailbox(request.subscriber) == was }

  // A new request does to the saved mailbox just what `perform` does, and is refused only if it
  // quotes a sequence that's still to come.
  spec is_early = action is :acknowledge(quoted, _) and quoted > was.sequence
  claim if is_new { @mailbox(request.subscriber) == was.after(action) }
  claim if is_new {
    if is_early { result is some(:future_sequence) } else { result is none }
  }

  // One that isn't new is confirmed only if it's the latest one again, and that was accepted.
  claim if not is_new and (old self).latest_requests.row(counter_key(request)) is some(latest) {
    is_repeat =
      latest.was_accepted and latest.counter == request.counter and latest.tag == request.tag
    result == if is_repeat { none } else { some(Refusal.old_counter(latest.counter)) }
  }

  claim if is_new {
    @latest_requests.row(counter_key(request))
      == LatestRequest { counter: request.counter, tag: request.tag, was_accepted: result is none }
  }

  // A request is new only once, and uses up the counters below its own. None becomes new again.
  claim every same_or_older: Request {
    if same_or_older.sender == request.sender
        and same_or_older.subscriber == request.subscriber
        and same_or_older.counter <= request.counter {
      not @is_new(same_or_older)
    }
  }

  claim not @is_new(request)
  claim every other: Request { (old self).is_new(other) or not @is_new(other) }

  // It uses up no counter of another sender's, or for another subscriber.
  claim every other: Request {
    if other.sender.id != request.sender.id or other.subscriber != request.subscriber {
      @is_new(other) == (old self).is_new(other)
    }
  }

  // A new post is kept, and only an acknowledgement that names a bit takes it away.
  claim if is_new and action is :post(bits) {
    result is none and @mailbox(request.subscriber).pending & bits == bits
  }

  claim was.pending & ~@mailbox(request.subscriber).pending & ~acknowledged_bits(action) == 0

  // It never takes away one that's masked.
  claim was.pending & was.masked & ~@mailbox(request.subscriber).pending == 0

  // A wait starts when its bit is newly shown, and nothing restarts it while that's so.
  claim @waits_follow(old self, request.subscriber, now)
  claim every id: ClientId {
    id == request.subscriber or @waits_of(id) == (old self).waits_of(id)
  }

  claim every id: ClientId { @keeps_marks(old self, id) }

  // A bit is covered while any of its masks lasts. Only an unmask that names it cuts that short.
  claim every k in 0..64 {
    every time: Moment {
      was_covered = (old self).covers(request.subscriber, k, time)
      @covers(request.subscriber, k, time) == match action {
        :mask(bits, limit) if is_new and has_bit(bits, k) => was_covered
          or if limit is some(length) { time < now + length } else { true }
        :unmask(bits) if is_new and has_bit(bits, k) => false
        else => was_covered
      }
    }
  }

  // A new unmask, or a new mask without a limit, takes its bits' limits away. Only those and a new
  // mask with a limit change any.
  spec limits = (old self).limits_of(request.subscriber)
  claim match action {
    :mask(_, some(_)) if is_new => true  // The claim above says when each bit then runs out.
    :mask(bits, none) | :unmask(bits) if is_new =>
      @limits_of(request.subscriber).replaces(limits, bits, none)
    else => @limits_of(request.subscriber) == limits
  }

  claim @keeps_other_limits(old self, request.subscriber)

  Request { counter, tag, subscriber, .. } = request
  key = counter_key(request)
  if @latest_requests.get(key) is some(latest) and counter <= latest.counter {
    is_repeat = latest == LatestRequest { counter, tag, was_accepted: true }
    return if is_repeat { none } else { :old_counter(latest.counter) }
  }

  was_accepted = @perform(subscriber, action, now)

  // A refused acknowledgement uses up its counter too. Otherwise a late copy of it would clear
  // alarms once the sequence had caught up.
  @latest_requests.put(key, LatestRequest { counter, tag, was_accepted })
  if was_accepted { none } else { :future_sequence }
}

// Uses up the counter of a request that the list of clients doesn't allow. Otherwise a copy of it
// would be carried out once the list had changed. Returns false if its sender is out of room.
pub fn State.refuse(edit self, request: Request) -> Bool {
  claim every id: ClientId { @mailbox(id) == (old self).mailbox(id) }
  claim identical(@waits, old @waits) and identical(@time_limits, old @time_limits)
  claim if result { not @is_new(request) }

  // No request becomes new again, and the counters for other senders and subscribers are untouched.
  claim every other: Request { (old self).is_new(other) or not @is_new(other) }
  claim every other: Request {
    if other.sender.id != request.sender.id or other.subscriber != request.subscriber {
      @is_new(other) == (old self).is_new(other)
    }
  }

  // No copy of it will be confirmed as a repeat, unless it had been accepted before.
  claim @latest_requests.row(counter_key(request))
    == if result and (old self).is_new(request) {
      some(LatestRequest { counter: request.counter, tag: request.tag, was_accepted: false })
    } else {
      (old self).latest_requests.row(counter_key(request))
    }

  Request { counter, tag, .. } = request
  key = counter_key(request)
  if @latest_requests.get(key) is some(latest) {
    if counter <= latest.counter { return true }
  } else {
    owner = (key.sender, key.fingerprint)
    so_far = @counters_from_refusals.get(owner) else 0
    if so_far >= max_counters_from_refusals { return false }
    @counters_from_refusals.put(owner, so_far + 1)
  }

  @latest_requests.put(key, LatestRequest { counter, tag, was_accepted: false })
  true
}

// Each subscriber's saved waits, and the escalation of those that are overdue.
part of state

pub fn State.waits_of(self, subscriber: ClientId) -> Waits {
  claim result.escalated == (@waits.row(subscriber)?.escalated else 0)

  @waits.get(subscriber) else Waits()
}

pub fn State.waits_position(self) -> Int { @waits.watch_position() }

// The subscribers whose waits have changed since that position, or none if the store has forgotten.
pub fn State.waits_edited_since(self, position: Int) -> List<ClientId>? {
  var edited = List<ClientId>()
  if @waits.edits_since(position, (id, _) => edited.push(id)) { edited } else { none }
}

// True if this subscriber's waits have followed the bits that its mailbox shows.
spec fn State.waits_follow(self, earlier: State, id: ClientId, now: Moment) -> Bool {
  @waits_of(id).follows(earlier.waits_of(id), earlier.shown(id), @shown(id), now)
}

// Gives the subscriber's saved waits the earlier starts that they have in this rewound copy.
pub fn State.rewind_like(edit self, subscriber: ClientId, rewound: Waits) {
  claim identical(@mailboxes, old @mailboxes) and identical(@time_limits, old @time_limits)
  claim every id: ClientId { @waits_of(id).escalated == (old self).waits_of(id).escalated }
  claim every id: ClientId { @shown(id) == (old self).shown(id) }

  _ = @waits.update(subscriber, waits => waits.rewind_like(rewound))
}

pub data Escalated { subscriber: ClientId, supervisor: ClientId, overdue: Bits }

// True if each of this subscriber's waits that had been escalated, and that goes on, still counts
// as escalated. This is the store's rule that no wait can be escalated twice, for one subscriber.
pub spec fn State.keeps_escalated(self, earlier: State, id: ClientId) -> Bool {
  forgotten = (earlier.waits.row(id)?.escalated else 0) & ~(@waits.row(id)?.escalated else 0)
  forgotten & earlier.shown(id) & @shown(id) == 0
}

// The arithmetic behind `keeps_escalated`. A change leaves `Waits.escalated` alone, adds to it, or
// drops only the bits whose waits have ended, and none of those forgets a wait that goes on.
proof fn escalated_bits_are_kept(
  earlier: Bits,
  later: Bits,
  was_shown: Bits,
  shown: Bits,
  added: Bits,
) {
  require later == earlier
    or later == earlier | added
    or later & shown == earlier & was_shown & shown
  claim earlier & ~later & was_shown & shown == 0
}

spec fn State.overdue_bits(self, subscriber: Client, now: Moment) -> Bits {
  listed = subscriber.escalation else return 0
  @waits_of(subscriber.id).overdue(@shown(subscriber.id), listed.after, now)
}

// Posts to the subscriber's supervisor, if it has an overdue alarm that hasn't been escalated.
pub fn State.escalate(edit self, subscriber: Client, now: Moment) -> Escalated? {
  spec id = subscriber.id
  spec overdue_bits = (old self).overdue_bits(subscriber, now)

  // It posts just when an overdue wait hasn't been escalated, and otherwise changes nothing.
  claim (result is none) == (overdue_bits & ~(old self).waits_of(id).escalated == 0)
  claim if result is none { identical(self, old self) }

  // That's one post of the listed bit to the supervisor, which starts a wait as any post does.
  claim if result is some(made) {
    subscriber.escalation is some(listed)
      and made == Escalated { subscriber: id, supervisor: listed.to, overdue: overdue_bits }
      and @mailbox(listed.to) == (old self).mailbox(listed.to).after(:post(1 << listed.bit))
      and @waits_follow(old self, listed.to, now)
  }

  // The post covers every wait that's overdue, and no other.
  claim @waits_of(id).escalated == (old self).waits_of(id).escalated | overdue_bits

  // No other mailbox changes, and least of all the subscriber's own.
  claim @mailbox(id) == (old self).mailbox(id)
  claim every other: ClientId {
    other == subscriber.escalation?.to or @mailbox(other) == (old self).mailbox(other)
  }

  claim every other: ClientId {
    other == id
      or other == subscriber.escalation?.to
      or @waits_of(other) == (old self).waits_of(other)
  }

  claim identical(@time_limits, old @time_limits)

  // No wait that goes on stops counting as escalated.
  claim every other: ClientId { @keeps_escalated(old self, other) }

  escalation = try subscriber.escalation
  var waits = @waits_of(subscriber.id)
  overdue = try waits.escalate(@shown(subscriber.id), escalation.after, now)
  @waits.put(subscriber.id, waits)
  _ = @perform(escalation.to, :post(1 << escalation.bit), now)
  prove every other: ClientId { @keeps_escalated(old self, other) } by {
    escalated_bits_are_kept(
      (old self).waits_of(other).escalated,
      @waits_of(other).escalated,
      (old self).shown(other),
      @shown(other),
      overdue,
    )
  }

  Escalated { subscriber: subscriber.id, supervisor: escalation.to, overdue }
}

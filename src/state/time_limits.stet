// Each subscriber's saved time limits, and the lifting of the masks that have run out.
part of state

data LimitIndexes { first_end: store.Index<Moment> }

LimitIndexes is store.Indexes<ClientId, TimeLimits> {
  fn add_keys(edit self, _subscriber: ClientId, limits: TimeLimits) {
    if limits.first_end() is some(end) { @first_end.add(end) }
  }
}

fn State.limits_of(self, subscriber: ClientId) -> TimeLimits {
  @time_limits.get(subscriber) else TimeLimits()
}

// True if this bit is masked, and no lift would unmask it at that time.
spec fn State.covers(self, subscriber: ClientId, k: Int, time: Moment) -> Bool {
  has_bit(@mailbox(subscriber).masked, k) and not @limits_of(subscriber).is_up(k, time)
}

// True if this subscriber's masks last as they should after this action, which was performed `now`.
spec fn State.limits_follow(
  self,
  earlier: State,
  id: ClientId,
  action: Action,
  now: Moment,
) -> Bool {
  // A bit is covered while any of its masks lasts. Only an unmask that names it cuts that short.
  covers_follow = every k in 0..64 {
    every time: Moment {
      was_covered = earlier.covers(id, k, time)
      @covers(id, k, time) == match action {
        :mask(bits, limit) if has_bit(bits, k) => was_covered
          or if limit is some(length) { time < now + length } else { true }
        :unmask(bits) if has_bit(bits, k) => false
        else => was_covered
      }
    }
  }

  // No limit is left over to end a later mask, and a mask with a limit touches only its own bits'.
  limits = @limits_of(id)
  covers_follow and match action {
    :mask(bits, none) | :unmask(bits) => limits.replaces(earlier.limits_of(id), bits, none)
    :mask(bits, some(_)) => limits.keeps_all_but(earlier.limits_of(id), bits)
    :subscribe | :post(_) | :acknowledge(_, _) => limits == earlier.limits_of(id)
  }
}

fn State.save_limits(edit self, subscriber: ClientId, take limits: TimeLimits) {
  claim @limits_of(subscriber) == old limits
  claim every id: ClientId {
    id == subscriber or @limits_of(id) == (old self).limits_of(id)
  }

  claim identical(self, State { ..old self, time_limits: @time_limits })

  if limits == @limits_of(subscriber) { return }
  if limits == TimeLimits() {
    @time_limits.remove(subscriber)
  } else {
    @time_limits.put(subscriber, limits)
  }
}

// At most `limit` subscribers that have a mask whose time is up, starting with the earliest.
pub fn State.with_masks_run_out(self, now: Moment, limit: Size) -> List<ClientId> {
  @time_limits.all_by(it => it.first_end).through(now).limit(limit).keys()
}

// Unmasks the subscriber's bits whose time is up, and returns them.
pub fn State.lift(edit self, subscriber: ClientId, now: Moment) -> Bits {
  spec was = (old self).mailbox(subscriber)
  spec limits = (old self).limits_of(subscriber)

  // It's an unmask, made now, of just the bits whose time is up. The others keep their limits.
  claim every k in 0..64 { has_bit(result, k) == limits.is_up(k, now) }
  claim @mailbox(subscriber) == was.after(:unmask(result))
  claim @waits_follow(old self, subscriber, now)
  claim @limits_of(subscriber).replaces(limits, result, none)

  // No mask outlasts its time, none ends before it or without a limit, and no alarm is lost.
  claim every k in 0..64 {
    has_bit(@mailbox(subscriber).masked, k) == (has_bit(was.masked, k) and not limits.is_up(k, now))
  }

  claim @mailbox(subscriber).pending == was.pending

  // It changes nothing of anyone else's, and no counter.
  claim @keeps_other_subscribers(old self, subscriber)
  claim identical(@latest_requests, old @latest_requests)

  // No wait that goes on stops counting as escalated.
  claim every id: ClientId { @keeps_escalated(old self, id) }

  bits = @limits_of(subscriber).run_out(now)
  _ = @perform(subscriber, :unmask(bits), now)
  bits
}

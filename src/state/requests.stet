// How a request that the list of clients allows is carried out, at most once.
part of state

spec fn acknowledged_bits(action: Action) -> u64 {
  if action is :acknowledge(_, bits) { bits } else { 0 }
}

// Returns none if the request is accepted. So is a repeat of the sender's latest request, since its
// first reply may have been lost, but that isn't carried out again.
pub fn State.apply(edit self, request: Request, action: Action, now: Moment) -> Refusal? {
  spec was = (old self).mailbox(request.subscriber)
  spec is_new = (old self).is_new(request)

  // Nobody else's mailbox changes, and a refused or replayed request changes none.
  claim every id: ClientId {
    id == request.subscriber or @mailbox(id) == (old self).mailbox(id)
  }

  claim if result is not none or not is_new { @mailbox(request.subscriber) == was }

  // A new request does to the saved mailbox just what `perform` does, and is refused only if it
  // quotes a sequence that's still to come.
  spec is_early = action is :acknowledge(quoted, _) and quoted > was.sequence
  claim if is_new { @mailbox(request.subscriber) == was.after(action) }
  claim if is_new {
    if is_early { result is some(:future_sequence) } else { result is none }
  }

  // One that isn't new is confirmed only if it's the latest one again, and that was accepted.
  claim if not is_new and (old self).latest_requests.row(counter_key(request)) is some(latest) {
    is_repeat =
      latest.was_accepted and latest.counter == request.counter and latest.tag == request.tag
    result == if is_repeat { none } else { some(Refusal.old_counter(latest.counter)) }
  }

  claim if is_new {
    @latest_requests.row(counter_key(request))
      == LatestRequest { counter: request.counter, tag: request.tag, was_accepted: result is none }
  }

  // A request is new only once, and uses up the counters below its own. None becomes new again.
  claim every same_or_older: Request {
    if same_or_older.sender == request.sender
        and same_or_older.subscriber == request.subscriber
        and same_or_older.counter <= request.counter {
      not @is_new(same_or_older)
    }
  }

  claim not @is_new(request)
  claim every other: Request { (old self).is_new(other) or not @is_new(other) }

  // It uses up no counter of another sender's, or for another subscriber.
  claim every other: Request {
    if other.sender.id != request.sender.id or other.subscriber != request.subscriber {
      @is_new(other) == (old self).is_new(other)
    }
  }

  // A new post is kept, and only an acknowledgement that names a bit takes it away.
  claim if is_new and action is :post(bits) {
    result is none and @mailbox(request.subscriber).pending & bits == bits
  }

  claim was.pending & ~@mailbox(request.subscriber).pending & ~acknowledged_bits(action) == 0

  // It never takes away one that's masked.
  claim was.pending & was.masked & ~@mailbox(request.subscriber).pending == 0

  // A wait starts when its bit is newly shown, and nothing restarts it while that's so.
  claim @waits_follow(old self, request.subscriber, now)
  claim every id: ClientId {
    id == request.subscriber or @waits_of(id) == (old self).waits_of(id)
  }

  claim every id: ClientId { @keeps_escalated(old self, id) }

  // A bit is covered while any of its masks lasts. Only an unmask that names it cuts that short.
  claim every k in 0..64 {
    every time: Moment {
      was_covered = (old self).covers(request.subscriber, k, time)
      @covers(request.subscriber, k, time) == match action {
        :mask(bits, limit) if is_new and has_bit(bits, k) => was_covered
          or if limit is some(length) { time < now + length } else { true }
        :unmask(bits) if is_new and has_bit(bits, k) => false
        else => was_covered
      }
    }
  }

  // A new unmask, or a new mask without a limit, takes its bits' limits away. Only those and a new
  // mask with a limit change any.
  spec limits = (old self).limits_of(request.subscriber)
  claim match action {
    :mask(_, some(_)) if is_new => true  // The claim above says when each bit then runs out.
    :mask(bits, none) | :unmask(bits) if is_new =>
      @limits_of(request.subscriber).replaces(limits, bits, none)
    else => @limits_of(request.subscriber) == limits
  }

  claim @keeps_other_limits(old self, request.subscriber)

  Request { counter, tag, subscriber, .. } = request
  key = counter_key(request)
  if @latest_requests.get(key) is some(latest) and counter <= latest.counter {
    is_repeat = latest == LatestRequest { counter, tag, was_accepted: true }
    return if is_repeat { none } else { :old_counter(latest.counter) }
  }

  was_accepted = @perform(subscriber, action, now)

  // A refused acknowledgement uses up its counter too. Otherwise a late copy of it would clear
  // alarms once the sequence had caught up.
  @latest_requests.put(key, LatestRequest { counter, tag, was_accepted })
  if was_accepted { none } else { :future_sequence }
}

// How a request that the list of clients allows is carried out, at most once.
part of state

// Returns none if the request is accepted. So is a repeat of the sender's latest request, since its
// first reply may have been lost, but that isn't carried out again.
pub fn State.apply(edit self, request: Request, action: Action, now: Moment) -> Refusal? {
  spec id = request.subscriber
  spec was = (old self).mailbox(id)
  spec is_new = (old self).is_new(request)
  spec is_early = action is :acknowledge(quoted, _) and quoted > was.sequence

  // A request that isn't new changes nothing.
  claim if not is_new {
    identical(self, old self) and result == (old self).answer_to_old(request)
  }

  // A new one performs its action, unless it quotes a sequence that's still to come.
  claim if is_new {
    result == (if is_early { some(Refusal.future_sequence) } else { none })
      and @mailbox(id) == was.after(action)
      and @limits_follow(old self, id, action, now)
      and @has_recorded(request, was_accepted: not is_early)
  }

  claim @waits_follow(old self, id, now)
  claim every other: ClientId { @keeps_escalated(old self, other) }
  claim @keeps_other_subscribers(old self, id)
  claim @has_used_counters_up_to(request) and @keeps_other_counters(old self, request)

  // No alarm is lost. Only an accepted acknowledgement clears a bit, and never a masked one.
  spec acknowledged = if action is :acknowledge(_, bits) { bits & ~was.masked } else { 0 }
  claim if result is not none { @mailbox(id) == was }
  claim if is_new and action is :post(bits) { @mailbox(id).pending & bits == bits }
  claim was.pending & ~@mailbox(id).pending & ~acknowledged == 0

  Request { counter, tag, subscriber, .. } = request
  key = counter_key(request)
  if @latest_requests.get(key) is some(latest) and counter <= latest.counter {
    is_repeat = latest == LatestRequest { counter, tag, was_accepted: true }
    return if is_repeat { none } else { :old_counter(latest.counter) }
  }

  was_accepted = @perform(subscriber, action, now)

  // A refused acknowledgement uses up its counter too. Otherwise a late copy of it would clear
  // alarms once the sequence had caught up.
  @latest_requests.put(key, LatestRequest { counter, tag, was_accepted })
  if was_accepted { none } else { :future_sequence }
}

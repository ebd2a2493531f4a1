// Each sender's latest request about each subscriber, which tells a new request from a replay.
part of state

// Counters are kept for each subscriber, so that a publisher's posts to several can overtake each
// other. They're kept for each secret, so that changing a stolen one also undoes a huge counter.
data CounterKey { subscriber: ClientId, sender: ClientId, fingerprint: u64 }
CounterKey is Ordered

data LatestRequest { counter: u64, tag: u64, was_accepted: Bool }

// A refused post can name any id, so without a limit one client could fill the store with counters.
const max_counters_from_refusals = 10_000

fn counter_key(request: Request) -> CounterKey {
  sender = request.sender
  CounterKey {
    subscriber: request.subscriber,
    sender: sender.id,
    fingerprint: sender.fingerprint(),
  }
}

spec fn State.is_new(self, request: Request) -> Bool {
  latest = @latest_requests.row(counter_key(request)) else return true
  request.counter > latest.counter
}

// True if the store has this request as its sender's latest about its subscriber.
spec fn State.has_recorded(self, request: Request, was_accepted: Bool) -> Bool {
  @latest_requests.row(counter_key(request))
    == LatestRequest { counter: request.counter, tag: request.tag, was_accepted }
}

// A request that isn't new is confirmed only if it's the latest one again, and that was accepted.
spec fn State.answer_to_old(self, request: Request) -> Refusal? {
  if @has_recorded(request, was_accepted: true) { return none }
  @latest_requests.row(counter_key(request)).map(latest => Refusal.old_counter(latest.counter))
}

// True if neither this request nor an earlier one from its sender about its subscriber is new.
spec fn State.has_used_counters_up_to(self, request: Request) -> Bool {
  every same_or_older: Request {
    if same_or_older.sender == request.sender
        and same_or_older.subscriber == request.subscriber
        and same_or_older.counter <= request.counter {
      not @is_new(same_or_older)
    }
  }
}

// True if no request has become new again, and this one has used up no counter of another
// sender's, or for another subscriber.
spec fn State.keeps_other_counters(self, earlier: State, request: Request) -> Bool {
  every other: Request {
    if other.sender.id == request.sender.id and other.subscriber == request.subscriber {
      earlier.is_new(other) or not @is_new(other)
    } else {
      @is_new(other) == earlier.is_new(other)
    }
  }
}

// Uses up the counter of a request that the list of clients doesn't allow. Otherwise a copy of it
// would be carried out once the list had changed. Returns false if its sender is out of room.
pub fn State.refuse(edit self, request: Request) -> Bool {
  claim every id: ClientId { @mailbox(id) == (old self).mailbox(id) }
  claim identical(@waits, old @waits) and identical(@time_limits, old @time_limits)
  claim if result { not @is_new(request) }
  claim @keeps_other_counters(old self, request)

  // No copy of it will be confirmed as a repeat, unless it had been accepted before.
  claim @latest_requests.row(counter_key(request))
    == if result and (old self).is_new(request) {
      some(LatestRequest { counter: request.counter, tag: request.tag, was_accepted: false })
    } else {
      (old self).latest_requests.row(counter_key(request))
    }

  Request { counter, tag, .. } = request
  key = counter_key(request)
  if @latest_requests.get(key) is some(latest) {
    if counter <= latest.counter { return true }
  } else {
    owner = (key.sender, key.fingerprint)
    so_far = @counters_from_refusals.get(owner) else 0
    if so_far >= max_counters_from_refusals { return false }
    @counters_from_refusals.put(owner, so_far + 1)
  }

  @latest_requests.put(key, LatestRequest { counter, tag, was_accepted: false })
  true
}

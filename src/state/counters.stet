// Each sender's latest request about each subscriber, which tells a new request from a replay.
part of state

// Counters are kept for each subscriber, so that a publisher's posts to several can overtake each
// other. They're kept for each secret, so that changing a stolen one also undoes a huge counter.
data CounterKey { subscriber: ClientId, sender: ClientId, fingerprint: u64 }
CounterKey is Ordered

data LatestRequest { counter: u64, tag: u64, was_accepted: Bool }

// A refused post can name any id, so without a limit one client could fill the store with counters.
const max_counters_from_refusals = 10_000

fn counter_key(request: Request) -> CounterKey {
  sender = request.sender
  CounterKey {
    subscriber: request.subscriber,
    sender: sender.id,
    fingerprint: sender.fingerprint(),
  }
}

spec fn State.is_new(self, request: Request) -> Bool {
  latest = @latest_requests.row(counter_key(request)) else return true
  request.counter > latest.counter
}

// Uses up the counter of a request that the list of clients doesn't allow. Otherwise a copy of it
// would be carried out once the list had changed. Returns false if its sender is out of room.
pub fn State.refuse(edit self, request: Request) -> Bool {
  claim every id: ClientId { @mailbox(id) == (old self).mailbox(id) }
  claim identical(@waits, old @waits) and identical(@time_limits, old @time_limits)
  claim if result { not @is_new(request) }

  // No request becomes new again, and the counters for other senders and subscribers are untouched.
  claim every other: Request { (old self).is_new(other) or not @is_new(other) }
  claim every other: Request {
    if other.sender.id != request.sender.id or other.subscriber != request.subscriber {
      @is_new(other) == (old self).is_new(other)
    }
  }

  // No copy of it will be confirmed as a repeat, unless it had been accepted before.
  claim @latest_requests.row(counter_key(request))
    == if result and (old self).is_new(request) {
      some(LatestRequest { counter: request.counter, tag: request.tag, was_accepted: false })
    } else {
      (old self).latest_requests.row(counter_key(request))
    }

  Request { counter, tag, .. } = request
  key = counter_key(request)
  if @latest_requests.get(key) is some(latest) {
    if counter <= latest.counter { return true }
  } else {
    owner = (key.sender, key.fingerprint)
    so_far = @counters_from_refusals.get(owner) else 0
    if so_far >= max_counters_from_refusals { return false }
    @counters_from_refusals.put(owner, so_far + 1)
  }

  @latest_requests.put(key, LatestRequest { counter, tag, was_accepted: false })
  true
}

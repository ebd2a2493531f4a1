// These tests use the store directly, so that they can look at it between any two steps.
import sim
import system { FakeDisk }
import tasks
import server/rules
import server/saved_state { fake_tx, run_rules }
import ./agents { Agent, Message }
import ./client_lists { ClientList, Escalate }
import ./clients
import ./protocol

fn disk_with_clients() -> FakeDisk {
  var disk = FakeDisk.new()
  disk.files["clients.json"] = ClientList().bytes()
  disk
}

with Fs, Disk, FileInfo, FileControl = disk_with_clients()

const noon = Moment.from_seconds(1_800_014_400)

fn request(sender: u8, counter: u64, message: Message) -> Request {
  agent = Agent { id: sender, address: "", secret: [sender; 16] }
  protocol.parse_request(clients.load("clients.json"), agent.numbered(counter, message))
}

fn State.carry_out(edit self, request: Request, now: Moment) -> Refusal? {
  :action(action) = request.purpose else panic("these tests ask no questions")
  @apply(request, action, now)
}

// Returns false if the request was refused, or may not have been saved.
fn submit(request: Request) -> Bool {
  refusal = database.change(
    rules.no_caller(),
    (state, _) => state.carry_out(request, noon),
  ) catch _ {
    return false
  }

  refusal is none
}

// True if every one of these posts that has been saved still has all of its bits pending.
fn are_kept(posts: [Request]) -> Bool {
  state = database.state()
  posts.all(post => {
    is_saved = state.latest_requests.get(counter_key(post))?.counter == post.counter
    not is_saved
      or (post.purpose is :action(:post(bits)) and state.mailbox(1).pending & bits == bits)
  })
}

test "at every step, acknowledgements of an old sequence leave the newer bits pending" {
  with saved_state.Store = database.open_in("data") {
    expect submit(request(sender: 100, counter: 1, :post(1, 0b011)))

    // One post repeats a bit that sequence 1 showed, and the other is new.
    posts = [
      request(sender: 100, counter: 2, :post(1, 0b010)),
      request(sender: 101, counter: 1, :post(1, 0b100)),
    ]
    from_subscriber = [
      request(sender: 1, counter: 1, :acknowledge(1, 0b111)),
      request(sender: 1, counter: 2, :mask(0b110)),
      request(sender: 1, counter: 3, :acknowledge(1, 0b111)),
      request(sender: 1, counter: 4, :unmask(0b110)),
      request(sender: 1, counter: 5, :acknowledge(1, 0b111)),
    ]

    (were_posted, were_accepted) = always(
      () => are_kept(posts),
      () => simulate(
        () => tasks.all(
          () => tasks.map(posts, post => {
            _ = tasks.sleep(1ms * Sim.below(40))
            submit(post)
          }),
          () => from_subscriber.map(next => submit(next)),
        )
      ),
    )

    if were_posted.all(it => it) and were_accepted.all(it => it) {
      expect database.state().mailbox(1).pending == 0b110
    }
  }
}

test "the store refuses a change that would let a sequence be used again" {
  var before = State {}
  expect before.carry_out(request(sender: 100, counter: 1, :post(1, 0b1)), noon) is none

  var after = copy before, tx = fake_tx("", Moment.epoch())
  if each(true, false) { after.mailboxes.remove(1) } else { after.mailboxes.put(1, Mailbox()) }
  run_rules(before, after, edit tx)
  expect tx.broken_rule is not none
}

test "the store refuses a change that would clear a masked bit" {
  var before = State {}
  expect before.carry_out(request(sender: 100, counter: 1, :post(1, 0b1)), noon) is none
  expect before.carry_out(request(sender: 1, counter: 1, :mask(0b1)), noon) is none

  // No one request both unmasks a bit and clears it.
  var after = copy before, tx = fake_tx("", Moment.epoch())
  after.mailboxes.put(1, before.mailbox(1).after(:unmask(0b1)).after(:acknowledge(3, 0b1)))
  run_rules(before, after, edit tx)
  expect tx.broken_rule is not none
}

test "the store refuses a change that would let a request be replayed" {
  post = request(sender: 100, counter: 2, :post(1, 0b1))
  var before = State {}
  expect before.carry_out(post, noon) is none

  var after = copy before, tx = fake_tx("", Moment.epoch())
  if each(true, false) {
    after.latest_requests.remove(counter_key(post))
  } else {
    after.latest_requests.put(counter_key(post), LatestRequest {
      counter: 1,
      tag: 0,
      was_accepted: true,
    })
  }

  run_rules(before, after, edit tx)
  expect tx.broken_rule is not none
}

test "refusals can start only so many counters for one sender, and that stops nothing else" {
  var state = State {}
  expect state.carry_out(request(sender: 100, counter: 1, :post(1, 0b1)), noon) is none
  for id in 0..max_counters_from_refusals {
    expect state.refuse(request(sender: 100, counter: 1, :post(u64(1000 + id), 0b1)))
  }

  counters = state.latest_requests.size()
  expect not state.refuse(request(sender: 100, counter: 2, :post(999, 0b1)))
  expect state.latest_requests.size() == counters

  // It can still be refused where it has a counter, and accepted where it has none.
  expect state.refuse(request(sender: 100, counter: 3, :post(each(1, 1000), 0b1)))
  expect state.carry_out(request(sender: 100, counter: 4, :post(2, 0b1)), noon) is none
  expect state.refuse(request(sender: 101, counter: 1, :post(999, 0b1)))
}

fn State.overdue_at(self, subscriber: ClientId, now: Moment) -> u64 {
  @waits_of(subscriber).overdue(@shown(subscriber), 3s, now)
}

test "a wait isn't restarted by another post, a stale acknowledgement or an idle unmask" {
  var state = State {}
  expect state.carry_out(request(sender: 100, counter: 1, :post(1, 0b1)), noon) is none
  for later in [
    request(sender: 100, counter: 2, :post(1, 0b11)),
    request(sender: 1, counter: 1, :acknowledge(1, 1)),
    request(sender: 1, counter: 2, :unmask(1)),
  ] {
    expect state.carry_out(later, noon + 2s) is none
  }

  expect state.overdue_at(1, noon + 3s) == 0b01 and state.overdue_at(1, noon + 5s) == 0b11
}

test "a masked alarm starts to wait when it's unmasked" {
  var state = State {}
  post = request(sender: 100, counter: 1, :post(1, 0b1))
  mask = request(sender: 1, counter: 1, :mask(0b1))
  for first in each([post, mask], [mask, post]) { expect state.carry_out(first, noon) is none }
  expect state.overdue_at(1, noon + 1h) == 0

  expect state.carry_out(request(sender: 1, counter: 2, :unmask(0b1)), noon + 1h) is none
  expect state.overdue_at(1, noon + 1h + 2s) == 0 and state.overdue_at(1, noon + 1h + 3s) == 0b1
}

test "the store refuses a change that would let a wait be escalated again" {
  escalate = Escalate { to: 2, bit: 4, after: 3 }
  Fs.files["clients.json"] = ClientList().with_escalate(1, escalate).bytes()
  subscriber = clients.load("clients.json").get(1) else panic("it's listed")
  var before = State {}
  expect before.carry_out(request(sender: 100, counter: 1, :post(1, 0b1)), noon) is none
  expect before.escalate(subscriber, noon + 2s) is none
  expect before.escalate(subscriber, noon + 3s) is not none

  var after = copy before, tx = fake_tx("", Moment.epoch())
  if each(true, false) { after.waits.remove(1) } else { after.waits.put(1, Waits()) }
  run_rules(before, after, edit tx)
  expect tx.broken_rule is not none
}

test "a mask's time counts from its first copy, and only a mask or an unmask changes its limit" {
  var state = State {}
  mask = request(sender: 1, counter: 1, :mask_for(0b111, seconds: 3))
  expect state.carry_out(mask, noon) is none
  for later in [
    mask,
    request(sender: 100, counter: 1, :post(1, 0b111)),
    request(sender: 1, counter: 2, :acknowledge(1, 0b111)),
  ] {
    expect state.carry_out(later, noon + 1s) is none
  }

  expect state.limits_of(1).run_out(noon + 3s - 1us) == 0
  expect state.limits_of(1).run_out(noon + 3s) == 0b111

  expect state.carry_out(request(sender: 1, counter: 3, :unmask(0b001)), noon + 2s) is none
  expect state.limits_of(1).run_out(noon + 3s) == 0b110
  expect state.carry_out(request(sender: 1, counter: 4, :mask(0b110)), noon + 2s) is none
  expect state.time_limits.size() == 0
}

test "the later end wins in a tie, after the clock was set back, and before a late lift" {
  (made, seconds, end): (Moment, u64, Moment) = each(
    (noon + 1s, 2, noon + 3s),
    (noon - 1h, 60, noon + 3s),
    (noon + 1h, 1, noon + 1h + 1s),
    (noon, 86_400, noon + 24h),
  )
  var state = State {}
  expect state.carry_out(request(sender: 1, counter: 1, :mask_for(1 << 63, seconds: 3)), noon)
    is none
  expect state.carry_out(request(sender: 1, counter: 2, :mask_for(1 << 63, seconds)), made) is none
  expect state.lift(1, end - 1us) == 0
  expect state.lift(1, end) == 1 << 63
  expect state.time_limits.size() == 0
}

// Subscribers whose addresses are in the list of clients.
import tasks
import server/scenarios {
  checkpoint, kill, power_loss, send_sigterm, set_disk_fault, start, wait, write_bytes,
}
import ./agents { Agent, accepted, with_server }
import ./client_lists { ClientList }
import ./plant { Plant, address_s, plant_list }

with scenarios

test "an eavesdropper whose copy of each subscription arrives first gets no notice" {
  with_server(() => {
    var plant = Plant([])
    eavesdropper = Agent(1, "eavesdropper")

    for sequence in u64(1)..=3 {
      subscription = plant.at_a.request(:subscribe)
      expect eavesdropper.send_and_listen(subscription) == (accepted, [])
      expect plant.at_a.send_and_listen(subscription).0 == accepted
      expect plant.sensor.post(1, 0b1) == accepted
      expect plant.at_a.notice() == (sequence, 0b1) and eavesdropper.notice() is none
    }
  })
}

// Expects this notice after the delay, give or take the time between the server's checks.
fn Agent.expect_resend(self, notice: [u64; 3], delay: Duration) {
  since = checkpoint()
  expect @whole_notice(1m) == notice
  expect (checkpoint().at - since.at - delay.ms()).abs() <= 300
}

test "notices follow the list through copies, a full disk, a changed address and a failed send" {
  with_server(() => {
    var plant = Plant([]), at_e = Agent(1, "elsewhere"), roamer = Agent(3, "roamer")

    // Nobody has subscribed.
    expect plant.sensor.post(3, 1 << 0) == accepted and plant.sensor.post(1, 1 << 3) == accepted
    expect plant.at_a.whole_notice() == [1, 1 << 3, 0]
    for delay in [1s, 2s] { plant.at_a.expect_resend([1, 1 << 3, 0], delay) }
    expect plant.at_s.notice() is none

    // A new request brings a notice, wherever it's from, and its copy doesn't.
    subscription = at_e.request(:subscribe)
    expect at_e.send(subscription) == accepted and plant.at_a.whole_notice() == [1, 1 << 3, 0]
    expect plant.at_a.send_and_listen(subscription) == (accepted, [])
    expect plant.sensor.post(1, 1 << 5) == accepted
      and plant.at_a.whole_notice() == [2, 1 << 3 | 1 << 5, 0]
    expect at_e.notice() is none

    expect at_e.send_and_listen(at_e.request(:mask(1 << 5))) == (accepted, [])
    expect plant.at_a.whole_notice() == [3, 1 << 3, 1 << 5]

    kill()
    expect plant.at_a.notices_waiting().is_empty()
    set_disk_fault(:full)
    start([])
    expect plant.at_a.whole_notice() == [3, 1 << 3, 1 << 5]
    plant.at_a.expect_resend([3, 1 << 3, 1 << 5], 1s)
    expect plant.at_s.notice() is none and roamer.notice() is none and at_e.notice() is none
    expect roamer.subscribe() == agents.try_again

    // Subscriber 1 moves to subscriber 9's address.
    kill()
    expect plant.at_a.notices_waiting().is_empty()
    set_disk_fault(:ok)
    plant_list([]).with_address(1, address_s).write()
    start([])
    moved = Agent(1, plant.at_s.address)
    expect moved.whole_notice() == [3, 1 << 3, 1 << 5] and plant.at_a.notice() is none
    expect plant.at_a.send_and_listen(plant.at_a.numbered(3, :acknowledge(3, 1 << 3)))
      == (accepted, [])
    expect moved.whole_notice() == [4, 0, 1 << 5] and moved.notice(1m) is none

    // Nothing listens at subscriber 4's address, and the server can't send to subscriber 5's.
    ClientList(subscribers: [4, 5, 1, 9, 3], publishers: [100])
      .with_address(4, "127.0.0.1:9104")
      .with_address(5, "[2001:db8::17]:9100")
      .with_address(1, address_s)
      .with_address(9, address_s)
      .write()
    start([])
    expect moved.whole_notice() == [4, 0, 1 << 5]
    since = checkpoint()
    for id in [u64(4), 5, 9] { expect plant.sensor.post(id, 1 << 1) == accepted }
    expect plant.at_s.whole_notice() == [1, 1 << 1, 0]
    plant.at_s.expect_resend([1, 1 << 1, 0], 1s)
    expect since.was_logged("can't send a notice subscriber=5 sequence=1")
  })
}

test "a notice comes from the address that the server listens on" {
  with_server(() => {
    var plant = Plant([])
    expect plant.sensor.post(1, 0b1) == accepted
    expect write_bytes(plant.at_a.address, "", 50ms).header("from") == "127.0.0.1:8090"
  })
}

test "an empty notice isn't sent at startup, but is after a request" {
  with_server(() => {
    var plant = Plant()
    expect plant.at_a.mask(0b1) == accepted and plant.at_a.whole_notice() == [1, 0, 0b1]
    expect plant.at_a.unmask(0b1) == accepted and plant.at_a.whole_notice() == [2, 0, 0]

    start([])
    expect plant.at_a.notice(1m) is none
    expect plant.at_a.subscribe() == accepted and plant.at_a.whole_notice() == [2, 0, 0]
  })
}

test "a notice of only masks is sent at startup, and then only after a request or a change" {
  with_server(() => {
    var plant = Plant([])
    mask = plant.at_a.numbered(0, :mask(0b1))
    expect plant.at_a.send_and_listen(mask) == (accepted, [[1, 0, 0b1]])
    expect plant.sensor.post(1, 0b1) == accepted

    start([])
    expect plant.at_a.whole_notice() == [1, 0, 0b1]
    expect plant.sensor.post(1, 0b1) == accepted and plant.at_a.notice(1m) is none
    (request, notice) = each(
      (mask, [u64(1), 0, 0b1]),
      (plant.at_a.request(:subscribe), [u64(1), 0, 0b1]),
      (plant.at_a.request(:unmask(0b1)), [u64(2), 0b1, 0]),
    )
    expect plant.at_a.send_and_listen(request) == (accepted, [notice])
  })
}

test "a notice of only masks that can't be sent at startup is logged once, and not tried again" {
  with_server(() => {
    var plant = Plant()
    expect plant.at_a.mask(1 << 5) == accepted

    since = checkpoint()
    plant_list().with_address(1, "[2001:db8::17]:9100").write()
    start([])
    wait(5s)
    failure = "can't send a notice subscriber=1 sequence=1"
    expect since.log_lines().count(line => line.contains(failure)) == 1
  })
}

test "new equipment is told once of a mask that it inherits, even if the disk is full" {
  with_server(() => {
    var plant = Plant()
    expect plant.at_a.mask(1 << 5) == accepted and plant.at_a.whole_notice() == [1, 0, 1 << 5]
    send_sigterm()

    plant_list().with_secret(1, [0x77; 16]).write()
    listener = Agent { ..plant.at_a, secret: [0x77; 16] }
    if each(false, true) { set_disk_fault(:full) }
    start([])
    expect listener.whole_notice(1s) == [1, 0, 1 << 5]
    expect listener.notice(1m) is none and plant.at_s.notice() is none
  })
}

test "a subscriber whose address is taken out of the list hears nothing until it subscribes" {
  with_server(() => {
    var plant = Plant([]), moved = Agent(1, "new desk")
    expect plant.sensor.post(1, 0b1) == accepted and plant.at_a.notice() == (1, 0b1)

    ClientList().write()
    start([])
    expect plant.at_a.notice(2s) is none
    expect moved.subscribe() == accepted and moved.notice() == (1, 0b1)
    expect plant.at_a.notice(2s) is none
  })
}

test "a resend that's held up doesn't hold up another subscriber's" {
  with_server(() => {
    var plant = Plant([])
    expect plant.sensor.post(1, 0b1) == accepted and plant.at_a.notice() == (1, 0b1)
    expect plant.sensor.post(9, 0b1) == accepted and plant.at_s.notice() == (1, 0b1)

    simulate(replay: "slow(Udp.send, 1, 8s)", () => {
      for delay in [1s, 2s, 4s] { plant.at_s.expect_resend([1, 0b1, 0], delay) }
    })
  })
}

test "a mask from elsewhere isn't confirmed while a notice that shows the bit is held up" {
  with_server(() => {
    var plant = Plant([]), laptop = Agent(1, "laptop")
    expect plant.sensor.post(1, 0b11) == accepted and plant.at_a.notice() == (1, 0b11)

    since = checkpoint()
    simulate(replay: "slow(Udp.send, 1, 2s)", () => {
      wait(1400ms)
      expect laptop.mask(0b1) == accepted
        and since.was_logged("sent a notice subscriber=1 sequence=1")
    })

    expect plant.at_a.notices_waiting() == [[1, 0b11, 0], [2, 0b10, 0b1]]
  })
}

test "whatever fails, an accepted post reaches the fixed address and not a racing eavesdropper" {
  with_server(() => {
    var plant = Plant([])
    eavesdropper = Agent(1, "eavesdropper")

    post = plant.sensor.request(:post(1, 0b1))
    subscription = plant.at_a.request(:subscribe)
    (outcome, (_, overheard)) = simulate(
      () => tasks.all(
        () => plant.sensor.send(post),
        () => eavesdropper.send_and_listen(subscription),
      )
    )
    expect overheard.is_empty()

    wait(31s)
    if outcome == accepted { expect plant.at_a.notices_waiting().last() == [1, 0b1, 0] }
    expect eavesdropper.send_and_listen(subscription).1.is_empty()
  })
}

type Origin = fixed_address | elsewhere
type Quoted = u64 where it <= 3
type Datagram = subscribe | post | acknowledge(Quoted) | mask | unmask | forgery | copy_of(u8)
type Step = arrives(Datagram, Origin) | lose_power
type Steps = List<Step> where it.size <= 12

test "whatever datagrams arrive, notices go to the fixed address and nowhere else" (steps: Steps) {
  with_server(() => {
    var plant = Plant([]), earlier = List<List<u8>>()
    eavesdropper = Agent(1, "eavesdropper")

    for step in steps {
      :arrives(datagram, origin) = step else {
        power_loss()
        start([])
        continue
      }

      bytes = match datagram {
        :subscribe => plant.at_a.request(:subscribe)
        :post => plant.at_a.request(:post(1, 0b1))
        :acknowledge(quoted) => plant.at_a.request(:acknowledge(quoted, 0b11))
        :mask => plant.at_a.request(:mask(0b1))
        :unmask => plant.at_a.request(:unmask(0b1))
        :forgery => Agent { ..plant.at_a, secret: [2; 16] }.numbered(99, :subscribe)
        :copy_of(index) => copy earlier.get(index % max(earlier.size, 1)) else continue
      }

      earlier.push(bytes)
      sender = if origin is :elsewhere { eavesdropper } else { plant.at_a }
      (_, notices) = sender.send_and_listen(bytes)
      expect origin is :fixed_address or notices.is_empty()

      // Subscriber 1 never masks bit 1, so a post of it always brings a new notice.
      before = plant.at_a.notices_waiting().last()
      expect plant.sensor.post(1, 0b11) == accepted
      after = plant.at_a.notices_waiting().last()
      expect after is some([_, bits, _]) and bits & 0b10 != 0 and after != before
      expect eavesdropper.notice() is none and plant.sensor.notice() is none
    }
  })
}

// When notices are sent, and where.
import server/scenarios { checkpoint, power_loss, set_disk_fault, start }
import ./agents { Agent, accepted, future_sequence, old_counter, try_again, with_server }

with scenarios

test "a subscriber is told what was posted before it came, and then of each post" {
  with_server(() => {
    var sensor = Agent(100, "sensor"), panel = Agent(1, "panel"), pager = Agent(2, "pager")
    expect sensor.post(1, 0b01) == accepted
    expect panel.subscribe() == accepted and pager.subscribe() == accepted
    expect panel.notice() == (1, 0b01) and pager.notice() == (0, 0)

    since = checkpoint()
    expect sensor.post(1, 0b10) == accepted
    expect panel.notice() == (2, 0b11) and pager.notice() is none
    expect since.was_logged("sent a notice subscriber=1 sequence=2 bits=0x0000000000000003")
  })
}

test "notices follow a subscriber's new request, but not a copy of one" {
  with_server(() => {
    var sensor = Agent(100, "sensor"), panel = Agent(1, "old desk")
    first = panel.request(:subscribe)
    expect panel.send(first) == accepted and panel.notice() == (0, 0)

    var moved = Agent { ..Agent(1, "new desk"), counter: panel.counter }
    second = moved.request(:subscribe)
    expect moved.send(second) == accepted and moved.notice() == (0, 0)

    var eavesdropper = Agent(1, "eavesdropper")
    expect eavesdropper.send(first) == old_counter and eavesdropper.send(second) == accepted

    expect sensor.post(1, 0b1) == accepted
    expect moved.notice() == (1, 0b1)
    expect panel.notice() is none and eavesdropper.notice() is none
  })
}

type Rejected =
  | wrong_tag
  | malformed
  | forbidden
  | post_to_itself
  | old_counter
  | future_sequence
  | try_again

// Sends a datagram that names this subscriber, and that the server drops or refuses. The subscriber
// has used counter 5, and hasn't seen sequence 9.
fn Agent.send_rejected(self, reason: Rejected) {
  match reason {
    :wrong_tag => expect @send(Agent { ..self, secret: [2; 16] }.numbered(9, :subscribe)) is none
    :malformed => expect @send(@datagram(:subscribe, [9, 0, 0b1])) is none
    :forbidden => expect @send(@numbered(9, :post(2, 0b1))) == agents.forbidden
    :post_to_itself => expect @send(@numbered(6, :post(1, 0b1))) == agents.forbidden
    :old_counter => expect @send(@numbered(5, :mask(0b1))) == old_counter
    :future_sequence => expect @send(@numbered(6, :acknowledge(9, 0b1))) == future_sequence
    :try_again => {
      set_disk_fault(:full)
      expect @send(@numbered(9, :subscribe)) == try_again
      set_disk_fault(:ok)
    }
  }
}

test "a dropped or refused datagram from elsewhere leaves a subscriber's address as it was" {
  with_server(() => {
    var sensor = Agent(100, "sensor"), panel = Agent { ..Agent(1, "panel"), counter: 4 }
    expect panel.subscribe() == accepted and panel.notice() == (0, 0)

    elsewhere = Agent(1, "elsewhere")
    elsewhere.send_rejected(each(Rejected.all))
    expect sensor.post(1, 0b1) == accepted
    expect panel.notice() == (1, 0b1) and panel.notice(2s) == (1, 0b1)
    expect elsewhere.notice() is none

    // Nor does its counter stop the subscriber from moving.
    moved = Agent(1, "new desk")
    expect moved.send(moved.numbered(7, :subscribe)) == accepted and moved.notice() == (1, 0b1)
  })
}

test "after a restart, a dropped or refused datagram gives its subscriber no address" {
  with_server(() => {
    var sensor = Agent(100, "sensor"), panel = Agent { ..Agent(1, "panel"), counter: 4 }
    expect panel.subscribe() == accepted and panel.notice() == (0, 0)
    start([])

    elsewhere = Agent(1, "elsewhere")
    elsewhere.send_rejected(each(Rejected.all))
    expect sensor.post(1, 0b1) == accepted
    expect elsewhere.notice(2s) is none and sensor.notice() is none
  })
}

test "after a power failure, a subscriber's next request gets it the same alarms" {
  with_server(() => {
    var sensor = Agent(100, "sensor"), panel = Agent(1, "panel")
    first = panel.request(:subscribe)
    expect panel.send(first) == accepted and panel.notice() == (0, 0)
    expect sensor.post(1, 1 << 63) == accepted and panel.notice() == (1, 1 << 63)

    power_loss()
    start([])
    expect panel.send(each(first, panel.request(:subscribe))) == accepted
    expect panel.notice() == (1, 1 << 63)
  })
}

test "a masked alarm isn't sent, outlasts a power failure, and comes when it's unmasked" {
  with_server(() => {
    var sensor = Agent(100, "sensor"), panel = Agent(1, "panel")
    expect panel.mask(0b01) == accepted and panel.whole_notice() == [1, 0, 0b01]
    expect sensor.post(1, 0b01) == accepted and panel.notice(1m) is none
    expect sensor.post(1, 0b11) == accepted and panel.whole_notice() == [2, 0b10, 0b01]

    power_loss()
    start([])
    expect panel.acknowledge(2, 0b11) == accepted and panel.whole_notice() == [3, 0, 0b01]
    expect panel.unmask(0b01) == accepted and panel.whole_notice() == [4, 0b01, 0]
  })
}

test "a replayed mask can't hide an alarm" {
  with_server(() => {
    var sensor = Agent(100, "sensor"), panel = Agent(1, "panel")
    mask = panel.request(:mask(0b1))
    expect panel.send(mask) == accepted and panel.notice() == (1, 0)
    expect panel.unmask(0b1) == accepted and panel.notice() == (2, 0)

    expect Agent(1, "eavesdropper").send(mask) == old_counter
    expect sensor.post(1, 0b1) == accepted and panel.notice() == (3, 0b1)
  })
}

test "a notice is sent again, less and less often, until it's acknowledged" {
  with_server(() => {
    var sensor = Agent(100, "sensor"), panel = Agent(1, "panel")
    expect panel.subscribe() == accepted and panel.notice() == (0, 0)
    expect sensor.post(1, 0b1) == accepted and panel.notice() == (1, 0b1)

    for seconds in [1, 2, 4, 8, 16, 30, 30] {
      since = checkpoint()
      expect panel.notice(1m) == (1, 0b1)
      expect (checkpoint().at - since.at - seconds * 1000).abs() <= 300
    }

    // A new alarm doesn't wait for the old one's delay.
    expect sensor.post(1, 0b10) == accepted and panel.notice() == (2, 0b11)
    expect panel.notice(1300ms) == (2, 0b11)

    expect panel.acknowledge(2, 0b11) == accepted and panel.notice() == (3, 0)
    expect panel.notice(1m) is none
  })
}

test "a bit that's masked after it was sent isn't sent again" {
  with_server(() => {
    var sensor = Agent(100, "sensor"), panel = Agent(1, "panel")
    expect sensor.post(1, 0b11) == accepted
    expect panel.subscribe() == accepted and panel.notice() == (1, 0b11)
    expect panel.mask(0b01) == accepted and panel.notice() == (2, 0b10)
    expect panel.notice(2s) == (2, 0b10)
  })
}

test "while the disk is full, saved alarms are still sent, and an acknowledgement has to wait" {
  with_server(() => {
    var sensor = Agent(100, "sensor"), panel = Agent(1, "panel")
    expect sensor.post(1, 0b1) == accepted
    expect panel.subscribe() == accepted and panel.notice() == (1, 0b1)

    set_disk_fault(:full)
    acknowledgement = panel.request(:acknowledge(1, 0b1))
    expect panel.send(acknowledgement) == try_again and panel.notice(2s) == (1, 0b1)

    set_disk_fault(:ok)
    expect panel.send(acknowledgement) == accepted and panel.notice() == (2, 0)
  })
}

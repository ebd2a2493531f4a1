// When a mask that has a time limit is lifted.
import server/scenarios { kill, move_clock, power_loss, set_disk_fault, start }
import ./agents { Agent, accepted, with_server }
import ./client_lists { ClientList }
import ./plant { Plant }

with scenarios

fn Plant.mask(edit self, bits: u64, seconds: u64) -> [u64; 3]? {
  @at_a.notice_after(:mask_for(bits, seconds))
}

fn Plant.unmask(edit self, bits: u64) -> [u64; 3]? { @at_a.notice_after(:unmask(bits)) }

fn Plant.expect_nothing_newer(self, than: u64, by: Duration) {
  @wait_until(by)
  expect @at_a.notices_waiting().all(notice => notice[0] <= than)
}

test "an alarm that was posted under a mask is sent when that runs out, and then escalated" {
  with_server(() => {
    var plant = Plant()
    expect plant.mask(1 << 5, seconds: 3) == [1, 0, 1 << 5]
    plant.wait_until(1s)
    expect plant.sensor.post(1, 1 << 5) == accepted
    expect plant.new_notice(plant.at_a, after: 1, from: 3s, by: 4s) == [2, 1 << 5, 0]
    expect plant.notice_at_s(from: 6s, by: 8s) == [1, 1 << 4, 0]
  })
}

test "each mask runs out at its own time, and one without a limit stays" {
  with_server(() => {
    var plant = Plant()
    expect plant.sensor.post(1, 1 << 3 | 1 << 5) == accepted
    _ = plant.mask(1 << 3, seconds: 2)
    _ = plant.mask(1 << 5, seconds: 4)
    expect plant.mask(1 << 7, seconds: 0) == [4, 0, 1 << 3 | 1 << 5 | 1 << 7]
    expect plant.new_notice(plant.at_a, after: 4, from: 2s, by: 3s) == [5, 1 << 3, 1 << 5 | 1 << 7]
    expect plant.new_notice(plant.at_a, after: 5, from: 4s, by: 5s) == [6, 1 << 3 | 1 << 5, 1 << 7]
    plant.expect_nothing_newer(than: 6, by: 10s)
  })
}

test "a bit that's unmasked early is left out of the lift, and the other keeps its limit" {
  with_server(() => {
    var plant = Plant()
    expect plant.mask(1 | 1 << 63, seconds: 3) == [1, 0, 1 | 1 << 63]
    plant.wait_until(1s)
    expect plant.unmask(1) == [2, 0, 1 << 63]
    expect plant.new_notice(plant.at_a, after: 2, from: 3s, by: 4s) == [3, 0, 0]
    plant.expect_nothing_newer(than: 3, by: 10s)
    expect plant.lifts_logged() == ["subscriber=1 bits=0x8000000000000000"]
  })
}

test "time when the server was down counts towards a limit" {
  with_server(() => {
    var plant = Plant()
    _ = plant.mask(1 << 5, seconds: 3)
    _ = plant.mask(1 << 6, seconds: 8)
    expect plant.sensor.post(1, 1 << 5) == accepted
    plant.wait_until(1s)
    if each(true, false) { kill() } else { power_loss() }
    plant.wait_until(5s)
    start([])
    expect plant.new_notice(plant.at_a, after: 2, from: 5s, by: 6s) == [3, 1 << 5, 1 << 6]
    expect plant.new_notice(plant.at_a, after: 3, from: 8s, by: 9s) == [4, 1 << 5, 0]
  })
}

test "a lift that can't be saved is made once it can be, and its alarm waits from then" {
  with_server(() => {
    var plant = Plant()
    _ = plant.mask(1 << 5, seconds: 3)
    expect plant.sensor.post(1, 1 << 5) == accepted
    plant.wait_until(1s)
    kill()
    plant.wait_until(2s)
    set_disk_fault(:full)
    start([])
    plant.expect_nothing_newer(than: 1, by: 6s)
    expect plant.lifts_logged().is_empty()
    expect plant.began.log_lines().count(line => line.contains("can't save lifts")) == 1

    set_disk_fault(:ok)
    expect plant.new_notice(plant.at_a, after: 1, from: 6s, by: 7s) == [2, 1 << 5, 0]
    expect plant.notice_at_s(from: 9s, by: 11s) == [1, 1 << 4, 0]
    expect plant.lifts_logged() == ["subscriber=1 bits=0x0000000000000020"]
  })
}

test "a mask runs out while its subscriber is off the list, or is listed as a publisher" {
  with_server(() => {
    var plant = Plant()
    _ = plant.mask(1 << 5, seconds: 3)
    expect plant.sensor.post(1, 1 << 5) == accepted
    ClientList(subscribers: [2], publishers: each([100], [1, 100])).write()
    start([])
    plant.expect_nothing_newer(than: 1, by: 5s)
    expect plant.lifts_logged() == ["subscriber=1 bits=0x0000000000000020"]
    expect not plant.began.was_logged("panic")

    plant = Plant()
    expect plant.at_a.whole_notice() == [2, 1 << 5, 0]
  })
}

test "masking a bit again keeps it masked until the later of the two ends" {
  (first, second, due): (u64, u64, Duration) = each((2, 3, 4s), (4, 3, 4s), (60, 3, 60s))
  with_server(() => {
    var plant = Plant()
    expect plant.mask(1 << 5, seconds: first) == [1, 0, 1 << 5]
    plant.wait_until(1s)
    expect plant.mask(1 << 5, seconds: second) == [1, 0, 1 << 5]
    expect plant.new_notice(plant.at_a, after: 1, from: due, by: due + 1s) == [2, 0, 0]
    plant.expect_nothing_newer(than: 2, by: 62s)
  })
}

test "a mask that has no limit outlasts a later one that runs out" {
  with_server(() => {
    var plant = Plant()
    _ = plant.mask(1 << 5, seconds: 0)
    expect plant.sensor.post(1, 1 << 5) == accepted
    plant.wait_until(1s)
    _ = plant.mask(1 << 5 | 1 << 6, seconds: 2)
    expect plant.new_notice(plant.at_a, after: 2, from: 3s, by: 4s) == [3, 0, 1 << 5]
    plant.expect_nothing_newer(than: 3, by: 8s)
    expect plant.lifts_logged() == ["subscriber=1 bits=0x0000000000000040"]
    expect plant.at_s.notice() is none
    expect plant.unmask(1 << 5) == [4, 1 << 5, 0]
  })
}

test "a long mask outlasts a later, shorter one, through a restart" {
  with_server(() => {
    var plant = Plant()
    _ = plant.mask(1 << 5, seconds: 7)
    expect plant.sensor.post(1, 1 << 5) == accepted
    plant.wait_until(1s)
    _ = plant.mask(1 << 5 | 1 << 6, seconds: 2)
    plant.wait_until(2s)
    kill()
    start([])
    expect plant.new_notice(plant.at_a, after: 2, from: 3s, by: 4s) == [3, 0, 1 << 5]
    expect plant.new_notice(plant.at_a, after: 3, from: 7s, by: 8s) == [4, 1 << 5, 0]
  })
}

test "a new mask can lengthen a limit or take it away, and an unmask ends all of a bit's masks" {
  with_server(() => {
    var plant = Plant()
    expect plant.mask(1 << 5 | 1 << 6, seconds: 2) == [1, 0, 1 << 5 | 1 << 6]
    plant.wait_until(1s)
    _ = plant.mask(1 << 5, seconds: 4)
    _ = plant.mask(1 << 6, seconds: 0)
    expect plant.new_notice(plant.at_a, after: 1, from: 5s, by: 6s) == [2, 0, 1 << 6]
    plant.wait_until(7s)
    _ = plant.unmask(1 << 6)
    _ = plant.mask(1 << 6, seconds: 1)
    expect plant.new_notice(plant.at_a, after: 4, from: 8s, by: 9s) == [5, 0, 0]
  })
}

test "an earlier limit doesn't end a later mask that has none" {
  with_server(() => {
    var plant = Plant()
    _ = plant.mask(0b11, seconds: 3)
    if each(true, false) { _ = plant.unmask(0b01) }
    [sequence, _, _] = plant.mask(0b01, seconds: 0) else panic("each request brings a notice")
    expect plant.sensor.post(1, 0b11) == accepted
    lifted = plant.new_notice(plant.at_a, after: sequence, from: 3s, by: 4s)
    expect lifted == [sequence + 1, 0b10, 0b01]
    plant.expect_nothing_newer(than: sequence + 1, by: 10s)
  })
}

test "a copy of a mask neither lengthens it nor brings it back, and a lift moves no address" {
  with_server(() => {
    var plant = Plant(), pager = Agent(2, "pager")
    eavesdropper = Agent(2, "eavesdropper")
    mask = pager.request(:mask_for(0b1, seconds: 3))
    expect pager.send(mask) == accepted and pager.whole_notice() == [1, 0, 0b1]
    plant.wait_until(2s)
    expect eavesdropper.send(mask) == accepted
    expect plant.new_notice(pager, after: 1, from: 3s, by: 4s) == [2, 0, 0]

    expect eavesdropper.send(mask) == accepted and plant.sensor.post(2, 0b1) == accepted
    expect pager.whole_notice() == [3, 0b1, 0] and eavesdropper.notice() is none
  })
}

test "an acknowledgement from before a lift doesn't clear the alarm that it uncovers" {
  with_server(() => {
    var plant = Plant()
    expect plant.sensor.post(1, 0b1) == accepted and plant.mask(0b1, seconds: 1) == [2, 0, 0b1]
    plant.wait_until(2s)
    expect plant.at_a.notice_after(:acknowledge(each(1, 2), 0b1)) == [3, 0b1, 0]
    expect plant.at_a.notice_after(:acknowledge(3, 0b1)) == [4, 0, 0]
  })
}

test "a mask ends by the system's clock, so it lasts longer if that's set back" {
  (step, due) = each((-1s, 4s), (-30s, 33s), (-2m, 123s), (1h, 2s))
  with_server(() => {
    var plant = Plant()
    _ = plant.mask(0b1, seconds: 3)
    plant.wait_until(2s)
    move_clock(step)
    expect plant.new_notice(plant.at_a, after: 1, from: due, by: due + 1s) == [2, 0, 0]
  })
}

test "a mask that's made after the clock was set back lasts no more and no less" {
  with_server(() => {
    var plant = Plant()
    expect plant.sensor.post(3, 0b1) == accepted
    move_clock(each(-30s, -1h))
    _ = plant.mask(0b1, seconds: 3)
    expect plant.new_notice(plant.at_a, after: 1, from: 3s, by: 4s) == [2, 0, 0]
  })
}

test "a mask for a day lasts for all of it" {
  with_server(() => {
    var plant = Plant()
    _ = plant.mask(0b1, seconds: 86_400)
    move_clock(24h - 3s)
    expect plant.new_notice(plant.at_a, after: 1, from: 3s, by: 4s) == [2, 0, 0]
  })
}

test "an escalation that its supervisor has masked is sent when that mask runs out" {
  with_server(() => {
    var plant = Plant(), desk = Agent(9, "desk")
    expect desk.mask(1 << 4, seconds: 5) == accepted and plant.sensor.post(1, 1 << 3) == accepted
    plant.wait_until(4500ms)
    expect plant.at_s.notices_waiting() == [[1, 0, 1 << 4]]
    expect desk.overdue(from: 0) == (1, 1 << 3)
    expect plant.notice_at_s(from: 5s, by: 6s) == [2, 1 << 4, 0]

    plant.wait_until(10s)
    expect plant.escalations_logged().size == 1 and plant.lifts_logged().size == 1
  })
}

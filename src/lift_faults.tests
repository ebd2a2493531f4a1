// Lifts, while clients act at once and the server crashes, loses power or has a bad disk.
import sim
import tasks
import server/scenarios { set_disk_fault, stored_rows, wait }
import ./agents { Agent, accepted, with_server }
import ./plant { Plant, settled_notice }

with scenarios

test "whatever fails as two masks run out, each is lifted exactly once" {
  with_server(() => {
    var plant = Plant([])
    for id in [u8(2), 3] {
      var pager = Agent(id, "pager {id}")
      expect pager.mask(0b1, seconds: 3) == accepted and plant.sensor.post(u64(id), 0b1) == accepted
    }

    plant.wait_until(2900ms)
    simulate(() => wait(500ms))

    // This doesn't wait for a restart, which would hide a task that had given up.
    expect scenarios.becomes_true(10s, () => stored_rows("time_limits").is_empty())
    expect settled_notice(2) == [2, 0b1, 0] and settled_notice(3) == [2, 0b1, 0]
  })
}

test "whatever fails as a mask is made, it's never saved without its limit" {
  with_server(() => {
    var plant = Plant([]), pager = Agent(2, "pager")
    expect plant.sensor.post(2, 0b1) == accepted
    (outcome, _) = simulate(() => pager.send_and_listen(pager.request(:mask_for(0b1, seconds: 2))))
    notice = settled_notice(2)
    expect notice == [3, 0b1, 0] or (notice == [1, 0b1, 0] and outcome != accepted)
  })
}

test "a new mask and a post that race a lift leave the new mask whole, and the alarm waiting" {
  with_server(() => {
    var plant = Plant([]), pager = Agent(2, "pager")
    expect pager.mask(0b11, seconds: 3) == accepted and pager.whole_notice() == [1, 0, 0b11]
    plant.wait_until(2940ms)

    post = plant.sensor.request(:post(2, 0b11))
    mask = pager.request(:mask_for(0b01, seconds: each(0, 60)))
    (heard, _) = simulate(
      only: [],
      () => tasks.all(
        () => {
          wait(20ms * Sim.below(12))
          pager.send_and_record(mask)
        },
        () => {
          wait(20ms * Sim.below(12))
          expect plant.sensor.send(post) == accepted
        },
      ),
    )
    expect heard.outcome == accepted and heard.after.all(notice => notice[1] & 0b01 == 0)
    expect settled_notice(2) is [_, 0b10, 0b01]
  })
}

test "a mask that's made again just in time isn't lifted, though it's still being saved" {
  with_server(() => {
    var plant = Plant([]), pager = Agent(2, "pager")
    expect pager.mask(0b1, seconds: 3) == accepted and pager.whole_notice() == [1, 0, 0b1]
    plant.wait_until(2500ms)
    set_disk_fault(:slow(1s))
    expect pager.mask(0b1, seconds: 60) == accepted
    set_disk_fault(:ok)
    expect settled_notice(2) == [1, 0, 0b1] and plant.lifts_logged().is_empty()
  })
}

test "a lift whose sync fails is made once, and logged, when the disk works again" {
  with_server(() => {
    var plant = Plant([]), panel = Agent(1, "panel")
    expect panel.mask(0b1, seconds: 3) == accepted and plant.sensor.post(1, 0b1) == accepted
    set_disk_fault(:error)
    plant.wait_until(5s)
    set_disk_fault(:ok)
    expect plant.new_notice(plant.at_a, after: 1, from: 5s, by: 6s) == [2, 0b1, 0]
    plant.wait_until(10s)
    expect plant.at_a.notices_waiting().all(notice => notice[0] == 2)
    expect plant.lifts_logged().size == 1
  })
}

test "a lift's notice that's held up doesn't hold up the next lift" {
  with_server(() => {
    var plant = Plant([])
    expect plant.at_a.mask(0b1, seconds: 3) == accepted and plant.at_a.notice() == (1, 0)
    expect plant.at_s.mask(0b1, seconds: 4) == accepted and plant.at_s.notice() == (1, 0)
    simulate(replay: "slow(Udp.send, 1, 8s)", () => {
      expect plant.notice_at_s(from: 4s, by: 5s) == [2, 0, 0]
    })
  })
}

test "a lift and an escalation that can't be saved are each logged once, and then both made" {
  with_server(() => {
    var plant = Plant(), panel = Agent(1, "panel")
    expect plant.sensor.post(1, 1 << 3) == accepted and panel.mask(1 << 5, seconds: 2) == accepted
    expect plant.sensor.post(1, 1 << 5) == accepted
    plant.wait_until(1s)
    set_disk_fault(:full)
    plant.wait_until(5800ms)
    notices = plant.at_a.notices_waiting()
    expect notices.last() == [2, 1 << 3, 1 << 5] and notices.all(notice => notice[0] <= 2)
    plant.wait_until(6s)
    expect plant.at_s.notice() is none

    set_disk_fault(:ok)
    expect plant.new_notice(plant.at_a, after: 2, from: 6s, by: 7s) == [3, 1 << 3 | 1 << 5, 0]
    expect plant.notice_at_s(from: 6s, by: 7s) == [1, 1 << 4, 0]
    expect plant.new_notice(plant.at_s, after: 1, from: 9s, by: 11s) == [2, 1 << 4, 0]
    for failure in ["can't save lifts", "can't save escalations or waits"] {
      expect plant.began.log_lines().count(line => line.contains(failure)) == 1
    }
  })
}

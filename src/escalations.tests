// When a supervisor is told of an overdue alarm.
import sim
import tasks
import server/scenarios { kill, power_loss, set_disk_fault, start, stored_rows, wait }
import ./agents { Agent, accepted, with_server }
import ./plant { Plant, plant_list, settled_notice }

with scenarios

test "an alarm that's posted again and acknowledged too late is escalated once, on time" {
  with_server(() => {
    var plant = Plant()
    expect plant.sensor.post(1, 1 << 3 | 1 << 5) == accepted and plant.sensor.post(3, 1) == accepted
    plant.wait_until(2s)
    expect plant.sensor.post(1, 1 << 3) == accepted
    expect plant.at_a.send_and_listen(plant.at_a.request(:acknowledge(1, 1 << 3))).0 == accepted

    expect plant.notice_at_s(from: 3s, by: 4s) == [1, 1 << 4, 0]
    expect plant.at_s.acknowledge(1, 1 << 4) == accepted and plant.at_s.whole_notice() == [2, 0, 0]

    plant.wait_until(12s)
    expect plant.at_s.notice() is none
    notices = plant.at_a.notices_waiting()
    expect not notices.is_empty() and notices.all(notice => notice == [2, 1 << 3 | 1 << 5, 0])
    expect plant.escalations_logged() == ["subscriber=1 supervisor=9 bits=0x0000000000000028"]
  })
}

test "alarms that are overdue together share a post, and a later one gets its own" {
  with_server(() => {
    var plant = Plant()
    expect plant.sensor.post(1, 0b001) == accepted and plant.sensor.post(1, 0b010) == accepted
    expect plant.sensor.post(2, 0b001) == accepted
    kill()
    plant.wait_until(5s)
    start([])
    expect plant.at_s.notices_waiting().last() == [2, 1 << 4, 0]
    expect plant.sensor.post(1, 0b100) == accepted

    plant.wait_until(20s)
    expect plant.at_s.notices_waiting().last() == [3, 1 << 4, 0]
    expect plant.escalations_logged() == [
      "subscriber=1 supervisor=9 bits=0x0000000000000003",
      "subscriber=2 supervisor=9 bits=0x0000000000000001",
      "subscriber=1 supervisor=9 bits=0x0000000000000007",
    ]
  })
}

test "an alarm that fell due while the server was down is escalated at startup, and only once" {
  with_server(() => {
    var plant = Plant()
    expect plant.sensor.post(1, 1 << 3) == accepted
    plant.wait_until(1s)
    if each(true, false) { kill() } else { power_loss() }
    plant.wait_until(5s)
    start([])
    expect plant.notice_at_s(from: 5s, by: 6s) == [1, 1 << 4, 0]
    expect plant.at_s.acknowledge(1, 1 << 4) == accepted and plant.at_s.whole_notice() == [2, 0, 0]

    kill()
    start([])
    expect plant.at_s.notice(5s) is none
  })
}

test "subscribers that supervise each other stop once every wait has been escalated" {
  with_server(() => {
    var plant = Plant([(1, 9, 4, 3), (2, 9, 4, 3), (9, 1, 63, 2)])
    expect plant.sensor.post(1, 1 << 3) == accepted
    expect plant.notice_at_s(from: 3s, by: 4s) == [1, 1 << 4, 0]
    expect plant.new_notice(plant.at_a, after: 1, from: 5s, by: 7s) == [2, 1 << 3 | 1 << 63, 0]
    expect plant.new_notice(plant.at_s, after: 1, from: 8s, by: 11s) == [2, 1 << 4, 0]

    plant.wait_until(30s)
    expect plant.at_a.notices_waiting().all(notice => notice[0] == 2)
    expect plant.at_s.notices_waiting().all(notice => notice[0] == 2)
    expect plant.escalations_logged().size == 3
  })
}

test "a new or changed `escalate` applies to a wait that's under way, unless it was escalated" {
  with_server(() => {
    var plant = Plant(each([], [(1, 3, 0, 86_400)]))
    expect plant.sensor.post(1, 1 << 3) == accepted
    plant.wait_until(4s)
    plant_list([(1, 9, 7, 6)]).write()
    start([])
    expect plant.notice_at_s(from: 6s, by: 7s) == [1, 1 << 7, 0]

    plant_list([(1, 2, 0, 10)]).write()
    start([])
    plant.wait_until(20s)
    expect plant.escalations_logged() == ["subscriber=1 supervisor=9 bits=0x0000000000000008"]
  })
}

test "an alarm that's raised again after it was cleared or masked is escalated again" {
  with_server(() => {
    var plant = Plant()
    expect plant.sensor.post(1, 0b1) == accepted
    expect plant.notice_at_s(from: 3s, by: 4s) == [1, 1 << 4, 0]

    plant.wait_until(5s)
    var panel = Agent(1, "elsewhere")
    if each(true, false) {
      expect panel.acknowledge(1, 0b1) == accepted and plant.sensor.post(1, 0b1) == accepted
    } else {
      expect panel.mask(0b1) == accepted and panel.unmask(0b1) == accepted
    }

    expect plant.new_notice(plant.at_s, after: 1, from: 8s, by: 9s) == [2, 1 << 4, 0]
  })
}

test "an alarm that's cleared in time isn't overdue, and one that's unmasked waits afresh" {
  with_server(() => {
    var plant = Plant(), panel = Agent(1, "panel")
    expect plant.sensor.post(1, 1 << 3 | 1 << 5) == accepted
    plant.wait_until(1s)
    expect panel.acknowledge(1, 1 << 3) == accepted and panel.mask(1 << 5) == accepted
    plant.wait_until(5s)
    expect panel.unmask(1 << 5) == accepted
    plant.wait_until(7s)
    expect plant.at_s.overdue(from: 0) == (0, 0)
    expect plant.notice_at_s(from: 8s, by: 9s) == [1, 1 << 4, 0]
  })
}

test "an escalation waits while it's masked, and stays after its alarm has been cleared" {
  with_server(() => {
    var plant = Plant(), pager = Agent(2, "pager")
    expect plant.at_s.mask(1 << 4) == accepted and plant.at_s.whole_notice() == [1, 0, 1 << 4]
    expect plant.sensor.post(2, 1 << 7) == accepted
    expect plant.at_s.notice(5s) is none and plant.at_s.overdue(from: 0) == (2, 1 << 7)

    expect pager.acknowledge(1, 1 << 7) == accepted and plant.at_s.overdue(from: 0) == (0, 0)
    expect plant.at_s.unmask(1 << 4) == accepted and plant.at_s.whole_notice() == [2, 1 << 4, 0]
  })
}

test "an alarm that's overdue while the disk is full is reported, and escalated once there's room" {
  with_server(() => {
    var plant = Plant()
    expect plant.sensor.post(1, 1 << 3) == accepted
    plant.wait_until(1s)
    kill()
    plant.wait_until(5s)
    set_disk_fault(:full)
    start([])
    plant.wait_until(8s)
    expect plant.at_s.notice() is none and plant.at_s.overdue(from: 0) == (1, 1 << 3)

    set_disk_fault(:ok)
    expect plant.notice_at_s(from: 8s, by: 9s) == [1, 1 << 4, 0]
  })
}

test "an escalation that couldn't be saved isn't made if the alarm is no longer overdue" {
  with_server(() => {
    var plant = Plant()
    expect plant.sensor.post(1, 0b1) == accepted
    set_disk_fault(:full)
    plant.wait_until(5s)
    failures = plant.began.log_lines().count(line => line.contains("can't save escalations"))
    expect failures == 1

    kill()
    set_disk_fault(:ok)
    plant_list([(1, 9, 4, 60)]).write()
    start([])
    expect plant.at_a.send_and_listen(plant.at_a.request(:acknowledge(1, 0b1))).0 == accepted
    expect plant.at_s.notice(2m) is none
  })
}

// Subscriber 3 is the supervisor in these tests, and only the posts to it advance its sequence.
fn posts_to_supervisor() -> u64 { settled_notice(3)[0] }

test "whatever fails as two alarms fall due, each is escalated exactly once" {
  with_server(() => {
    var plant = Plant([(1, 3, 4, 3), (2, 3, 4, 3)])
    expect plant.sensor.post(1, 0b1) == accepted and plant.sensor.post(2, 0b1) == accepted
    plant.wait_until(2900ms)
    simulate(() => wait(500ms))

    // This doesn't wait for a restart, which would hide a schedule that had lost track.
    expect scenarios.becomes_true(10s, () => stored_rows("mailboxes").size == 3)
    expect posts_to_supervisor() == 2
  })
}

test "a post that may not have been saved is escalated once if it was, and else not at all" {
  with_server(() => {
    var plant = Plant([(2, 3, 4, 1)])
    _ = simulate(() => plant.sensor.post(2, 0b1))
    wait(5s)
    posts = posts_to_supervisor()
    expect posts <= 1 and Agent(3, "asker").overdue(from: 0) == (2 * posts, posts)
  })
}

test "an acknowledgement, a post and a question that race an escalation agree with it" {
  with_server(() => {
    var plant = Plant([(2, 3, 4, 3)])
    pager = Agent(2, "pager")
    asker = Agent(3, "asker")
    expect plant.sensor.post(2, 0b1) == accepted
    plant.wait_until(2940ms)

    post = plant.sensor.request(:post(2, 0b10))
    (cleared_by, _, report) = simulate(
      only: [],
      () => tasks.all(
        () => {
          wait(20ms * Sim.below(12))
          expect pager.send(pager.numbered(1, :acknowledge(1, 0b1))) == accepted
          plant.elapsed()
        },
        () => {
          wait(20ms * Sim.below(12))
          expect plant.sensor.send(post) == accepted
        },
        () => {
          wait(20ms * Sim.below(12))
          asker.overdue(from: 0)
        },
      ),
    )
    expect report == (0, 0) or report == (2, 0b1)

    // The first alarm is escalated only if it was still there at 3 s, and the second always is.
    wait(5s)
    logged = plant.escalations_logged().map(line => line.last_bytes(2))
    expect logged == ["02"] or (logged == ["01", "02"] and cleared_by >= 3s)
    expect posts_to_supervisor() == u64(logged.size)
  })
}

test "a notice to one supervisor that's held up doesn't hold up the next escalation" {
  with_server(() => {
    var plant = Plant([(2, 1, 4, 3), (3, 9, 4, 4)])
    expect plant.sensor.post(2, 0b1) == accepted and plant.sensor.post(3, 0b1) == accepted
    simulate(replay: "slow(Udp.send, 1, 8s)", () => {
      expect plant.notice_at_s(from: 4s, by: 5s) == [1, 1 << 4, 0]
    })
  })
}

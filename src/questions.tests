// What a supervisor is told when it asks which alarms are overdue.
import server/scenarios { checkpoint, move_clock, set_disk_fault, start, stored_rows, wait }
import ./agents { Agent, accepted, forbidden, with_server }
import ./client_lists { ClientList, Escalate }
import ./plant { Plant, address_s, plant_list }

with scenarios

test "a report goes to where its question came from, and a copy is answered afresh" {
  with_server(() => {
    var plant = Plant(), panel = Agent(1, "panel")
    expect plant.sensor.post(1, 1 << 3 | 1 << 5) == accepted and plant.sensor.post(3, 1) == accepted
    expect plant.notice_at_s(from: 3s, by: 4s) == [1, 1 << 4, 0]
    expect plant.at_s.acknowledge(1, 1 << 4) == accepted and plant.at_s.whole_notice() == [2, 0, 0]
    plant.wait_until(12s)

    at_e = Agent(9, "elsewhere")
    first = at_e.numbered(u64.max_value(), :question(from: 0))
    expect at_e.report_for(first) == (1, 1 << 3 | 1 << 5)
    expect at_e.overdue(from: 1) == (1, 1 << 3 | 1 << 5)
    for from in [u64(2), 1 << 32, (1 << 32) + 1, u64.max_value()] {
      expect at_e.overdue(from) == (0, 0)
    }

    expect Agent(3, "pager").overdue(from: 0) == (0, 0)
    expect plant.sensor.send(plant.sensor.request(:question(from: 0))) == forbidden

    expect panel.mask(1 << 5) == accepted and at_e.report_for(first) == (1, 1 << 3)
    expect plant.at_s.notice() is none and at_e.notice() is none
    expect plant.at_s.send(plant.at_s.numbered(2, :subscribe)) == accepted
  })
}

test "a report follows a clock that's set back while the disk is full" {
  with_server(() => {
    var plant = Plant()
    expect plant.sensor.post(2, 0b1) == accepted
    plant.wait_until(5s)
    set_disk_fault(:full)
    move_clock(-1h)
    supervisor = Agent(9, "elsewhere")
    expect supervisor.overdue(from: 0) == (0, 0)
    plant.wait_until(7900ms)
    expect supervisor.overdue(from: 0) == (0, 0)
    plant.wait_until(8100ms)
    expect supervisor.overdue(from: 0) == (2, 0b1)
  })
}

test "a supervisor hears only of those that it supervises directly, under the present list" {
  with_server(() => {
    var plant = Plant([(1, 2, 0, 1), (2, 9, 0, 1), (3, 2, 0, 1)])
    for id in u64(1)..=3 { expect plant.sensor.post(id, 1 << id) == accepted }
    plant.wait_until(3s)
    [first, second, last] = [u8(1), 2, 9].map(id => Agent(id, "desk {id}")) else panic("three ids")
    expect first.overdue(from: 0) == (0, 0)
    expect second.overdue(from: 0) == (1, 0b10) and second.overdue(from: 2) == (3, 0b1000)
    expect second.overdue(from: 4) == (0, 0)
    expect last.overdue(from: 0) == (2, 0b101) and last.overdue(from: 3) == (0, 0)

    plant_list([(1, 9, 0, 60), (3, 9, 0, 1)]).write()
    start([])
    expect second.overdue(from: 0) == (0, 0) and last.overdue(from: 0) == (3, 0b1000)
  })
}

test "a question saves nothing, gives no address and brings no notice" {
  with_server(() => {
    var plant = Plant([(1, 3, 4, 1)]), pager = Agent(3, "pager")
    elsewhere = Agent(3, "elsewhere")
    expect plant.sensor.post(1, 0b1) == accepted
    wait(2s)
    before = stored_rows()
    expect elsewhere.report_for(elsewhere.numbered(99, :question(from: 0))) == (1, 0b1)
    expect elsewhere.notice(2s) is none and stored_rows() == before

    expect pager.subscribe() == accepted and pager.notice() == (1, 1 << 4)
    expect elsewhere.report_for(elsewhere.numbered(100, :question(from: 0))) == (1, 0b1)
    expect pager.notice() is none and pager.notice(2s) == (1, 1 << 4)
    expect elsewhere.notice() is none
  })
}

test "a publisher's question is refused just as its subscription is" {
  with_server(() => {
    sensor = Agent(100, "sensor")
    request = sensor.numbered(7, each(:subscribe, :question(from: 0)))
    set_disk_fault(:full)
    expect sensor.send(request) == agents.try_again

    set_disk_fault(:ok)
    since = checkpoint()
    expect sensor.send(request) == forbidden and since.was_logged(`reason="forbidden" client=100`)

    ClientList(subscribers: [100], publishers: []).write()
    start([])
    expect sensor.reply_for(sensor.numbered(6, :subscribe)) == (agents.old_counter, 7)
  })
}

test "the lowest and the highest id are each escalated and reported" {
  highest: u64 = 4_294_967_295
  with_server(() => {
    var plant = Plant()
    escalate = Escalate { to: 9, bit: 4, after: 3 }
    ClientList(subscribers: [0, 9, Int(highest)], publishers: [100])
      .with_address(9, address_s)
      .with_escalate(0, escalate)
      .with_escalate(Int(highest), escalate)
      .write()
    start([])
    expect plant.sensor.post(0, 1) == accepted and plant.sensor.post(highest, 1 << 63) == accepted
    plant.wait_until(5s)
    expect plant.at_s.notices_waiting().last() == [2, 1 << 4, 0]

    desk = Agent(9, "desk")
    expect desk.overdue(from: 0) == (0, 1)
    for from in [1, highest] { expect desk.overdue(from) == (highest, 1 << 63) }
    expect desk.overdue(from: highest + 1) == (0, 0)
  })
}

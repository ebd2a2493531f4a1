// Waits, when the system's clock is set forward or back.
import server/scenarios { kill, move_clock, power_loss, set_disk_fault, start }
import ./agents { accepted, with_server }
import ./client_lists { ClientList }
import ./plant { Plant, plant_list }

with scenarios

test "a wait counts from when the clock is set back to before its start" {
  with_server(() => {
    var plant = Plant()
    expect plant.sensor.post(1, 0b1) == accepted
    plant.wait_until(2s)
    move_clock(each(-3s, -30s, -2m, -24h * 3650))
    expect plant.notice_at_s(from: 5s, by: 6s) == [1, 1 << 4, 0]
  })
}

test "a wait keeps its start if the clock is set back less far, or forward" {
  (step, due) = each((-1s, 4s), (1h, 2s))
  with_server(() => {
    var plant = Plant()
    expect plant.sensor.post(1, 0b1) == accepted
    plant.wait_until(2s)
    move_clock(step)
    expect plant.notice_at_s(from: due, by: due + 1s) == [1, 1 << 4, 0]
  })
}

test "alarms that are posted after the clock was set back a little wait no more and no less" {
  with_server(() => {
    var plant = Plant()
    expect plant.sensor.post(3, 0b1) == accepted
    move_clock(-30s)
    plant.wait_until(1s)
    expect plant.sensor.post(1, 0b1) == accepted
    plant.wait_until(3s)
    expect plant.sensor.post(1, 0b10) == accepted
    expect plant.notice_at_s(from: 4s, by: 5s) == [1, 1 << 4, 0]
    expect plant.new_notice(plant.at_s, after: 1, from: 6s, by: 7s) == [2, 1 << 4, 0]
  })
}

test "a wait's new start outlasts a power failure, even if nobody supervised or listed it then" {
  with_server(() => {
    var plant = Plant([])
    expect plant.sensor.post(1, 0b1) == accepted
    ClientList(subscribers: each([1], [2]), publishers: [100]).write()
    start([])
    move_clock(-1h)
    plant.wait_until(2s)
    power_loss()

    plant_list([(1, 9, 4, 5)]).write()
    start([])
    expect plant.notice_at_s(from: 5s, by: 6s) == [1, 1 << 4, 0]
  })
}

test "if the clock is set back while the server is down, a wait counts from the next start" {
  with_server(() => {
    var plant = Plant()
    expect plant.sensor.post(1, 0b1) == accepted
    kill()
    move_clock(-1h)
    plant.wait_until(2s)
    start([])
    expect plant.notice_at_s(from: 5s, by: 6s) == [1, 1 << 4, 0]
  })
}

test "a wait counts from when the clock was set back, though the disk was full then" {
  with_server(() => {
    var plant = Plant()
    expect plant.sensor.post(1, 0b1) == accepted
    set_disk_fault(:full)
    move_clock(-1h)
    plant.wait_until(5s)
    set_disk_fault(:ok)
    expect plant.sensor.post(1, 0b10) == accepted
    expect plant.notice_at_s(from: 5s, by: 6s) == [1, 1 << 4, 0]
    expect plant.new_notice(plant.at_s, after: 1, from: 8s, by: 9s) == [2, 1 << 4, 0]
  })
}

test "a wait that was escalated isn't escalated again when the clock is set back" {
  with_server(() => {
    var plant = Plant()
    expect plant.sensor.post(1, 0b1) == accepted
    plant.wait_until(5s)
    move_clock(each(-3s, -1h))
    plant.wait_until(15s)
    expect plant.escalations_logged().size == 1
  })
}

// A mask that races the other things that send notices.
import sim
import tasks
import server/scenarios { power_loss, set_disk_fault, start, wait }
import ./agents { Agent, Heard, accepted, with_server }

with scenarios

// Checks what the panel heard as it masked the lowest bit, and that it goes on to hear only the
// other bits until it lifts the mask.
fn Agent.expect_masked(edit self, heard: Heard, others: u64) {
  expect heard.outcome == accepted
  expect heard.after.all(notice => notice[1] & 0b1 == 0)
  expect (heard.before + heard.after).any(notice => notice[2] == 0b1)
  expect @whole_notice(2s) is some([_, shown, masked]) and shown == others and masked == 0b1

  (outcome, notices) = @send_and_listen(@request(:unmask(0b1)))
  expect outcome == accepted and notices.last() is some([_, all, 0]) and all == others | 0b1
}

test "once a mask is confirmed, no notice shows the bit, though posts of it raced the mask" {
  with_server(() => {
    var panel = Agent(1, "panel")
    sensors = [Agent(100, "sensor"), Agent(101, "other sensor")]
    expect panel.subscribe() == accepted and panel.notice() == (0, 0)
    wait(1s)

    mask = panel.request(:mask(0b1))
    (outcomes, heard) = simulate(
      only: [],
      () => tasks.all(
        () => tasks.map(sensors, sensor => {
          wait(1ms * Sim.below(20))
          sensor.send(sensor.numbered(1, :post(1, 0b11)))
        }),
        () => {
          wait(1ms * Sim.below(20))
          panel.send_and_record(mask)
        },
      ),
    )
    expect outcomes.all(outcome => outcome == accepted)
    panel.expect_masked(heard, others: 0b10)
  })
}

test "once a mask is confirmed, no notice shows the bit, though a resend raced the mask" {
  with_server(() => {
    var sensor = Agent(100, "sensor"), panel = Agent(1, "panel")
    expect sensor.post(1, 0b11) == accepted
    expect panel.subscribe() == accepted and panel.notice() == (1, 0b11)
    expect panel.notice(2s) == (1, 0b11)

    // The next resend is due in 2 s, and the mask comes just before or just after that.
    mask = panel.request(:mask(0b1))
    heard = simulate(only: [], () => {
      wait(1970ms + 1ms * Sim.below(40))
      panel.send_and_record(mask)
    })

    panel.expect_masked(heard, others: 0b10)
  })
}

test "a mask isn't confirmed while a notice that shows the bit is waiting to be sent" {
  with_server(() => {
    var sensor = Agent(100, "sensor"), panel = Agent(1, "panel")
    expect sensor.post(1, 0b11) == accepted
    expect panel.subscribe() == accepted and panel.notice() == (1, 0b11)

    // The resend is held up, as it is when the socket's buffer is full.
    mask = panel.request(:mask(0b1))
    heard = simulate(replay: "slow(Udp.reply, 1, 600ms)", () => {
      wait(1400ms)
      panel.send_and_record(mask)
    })

    expect heard.before == [[1, 0b11, 0]]
    panel.expect_masked(heard, others: 0b10)
  })
}

test "a mask isn't confirmed while it's being saved, when a resend may still show the bit" {
  with_server(() => {
    var sensor = Agent(100, "sensor"), panel = Agent(1, "panel")
    expect sensor.post(1, 0b11) == accepted
    expect panel.subscribe() == accepted and panel.notice() == (1, 0b11)

    wait(900ms)
    set_disk_fault(:slow(500ms))
    heard = panel.send_and_record(panel.request(:mask(0b1)))
    set_disk_fault(:ok)
    expect heard.before == [[1, 0b11, 0]]
    panel.expect_masked(heard, others: 0b10)
  })
}

test "whatever fails, a confirmed mask holds, and the post that raced it waits" {
  with_server(() => {
    var sensor = Agent(100, "sensor"), panel = Agent(1, "panel")
    expect panel.subscribe() == accepted and panel.notice() == (0, 0)

    post = sensor.request(:post(1, 0b11))
    mask = panel.request(:mask(0b1))
    (_, (outcome, _)) =
      simulate(() => tasks.all(() => sensor.send(post), () => panel.send_and_listen(mask)))

    // The network may have delayed or copied earlier datagrams, so the clients use new sockets.
    power_loss()
    start([])
    panel = Agent { ..Agent(1, "new panel socket"), counter: panel.counter }
    expect Agent(100, "new sensor socket").send(post) == accepted
    heard =
      panel.send_and_record(if outcome == accepted { panel.request(:subscribe) } else { mask })
    panel.expect_masked(heard, others: 0b10)
  })
}

// The rules, while clients act at once and the server crashes, loses power or has a bad disk.
import json
import tasks
import server/scenarios { power_loss, set_disk_fault, start, stored_rows, wait }
import ./agents { Agent, accepted, with_server }

with scenarios

// The first subscriber's pending bits, as a restart would find them.
fn pending_on_disk() -> u64 {
  row = stored_rows("mailboxes").first() else return 0
  u64(json.parse(row.value).at("pending").int() catch _ { panic("a mailbox has pending bits") })
}

test "whatever fails, a stale acknowledgement never clears a newer bit or a masked one" {
  with_server(() => {
    var sensor = Agent(100, "sensor"), panel = Agent(1, "panel")
    expect panel.mask(0b1000) == accepted and panel.notice() == (1, 0)
    expect sensor.post(1, 0b1011) == accepted and panel.notice() == (2, 0b0011)

    // This posts one bit that the panel has seen, and one that's new.
    post = sensor.request(:post(1, 0b0110))
    stale = panel.request(:acknowledge(2, 0b1111))
    (post_outcome, (_, notices)) =
      simulate(() => tasks.all(() => sensor.send(post), () => panel.send_and_listen(stale)))
    expect notices.all(notice => notice[1] & 0b1000 == 0)
    if post_outcome == accepted { expect pending_on_disk() & 0b1110 == 0b1110 }

    // Each client repeats its request, as it would if the reply was lost. They use new sockets,
    // since the old ones may still hold copies of earlier replies.
    sensor = Agent(100, "new sensor socket")
    panel = Agent { ..Agent(1, "new panel socket"), counter: panel.counter }
    expect sensor.send_and_listen(post).0 == accepted and panel.send_and_listen(stale).0 == accepted
    power_loss()
    start([])
    expect panel.unmask(0b1000) == accepted and panel.notice() is some((_, 0b1110))
  })
}

test "whatever fails, a post that was delivered is on disk, and its repeat counts once" {
  with_server(() => {
    var sensor = Agent(100, "sensor"), panel = Agent(1, "panel")
    expect panel.subscribe() == accepted and panel.notice() == (0, 0)
    post = sensor.request(:post(1, 0b1))
    first = simulate(() => {
      _ = sensor.send(post)
      panel.notice()
    })

    power_loss()
    start([])
    if first is not none { expect first == (1, 0b1) and pending_on_disk() == 0b1 }

    // The old socket may still hold a copy of an earlier reply.
    expect Agent(100, "new socket").send(post) == accepted
    (_, notices) = panel.send_and_listen(panel.request(:subscribe))
    expect notices.last() == [1, 0b1, 0]
  })
}

test "a post is accepted after a full disk, though its first reply came twice" {
  with_server(() => {
    var sensor = Agent(100, "sensor")
    wait(1s)
    post = sensor.request(:post(1, 0b1))
    first = simulate(replay: "disk_full(write, 1), repeated(datagram, 2)", () => sensor.send(post))
    expect first == agents.try_again and sensor.send_and_listen(post).0 == accepted
    expect pending_on_disk() == 0b1
  })
}

test "copies of a post that arrive together count once" {
  with_server(() => {
    post = Agent(100, "sensor").numbered(1, :post(1, 0b1))
    outcomes = simulate(only: [], () => tasks.map_index(3, i => Agent(100, "copy {i}").send(post)))
    expect outcomes.all(outcome => outcome == accepted)

    var panel = Agent(1, "panel")
    expect panel.subscribe() == accepted and panel.notice() == (1, 0b1)
  })
}

test "a copy of a post isn't confirmed while the first is still being saved" {
  with_server(() => {
    sensor = Agent(100, "sensor")
    post = sensor.numbered(1, :post(1, 0b1))
    wait(1s)
    set_disk_fault(:slow(2s))
    _ = tasks.all(
      () => sensor.send(post),
      () => {
        wait(100ms)
        expect Agent(100, "copy").send(post) == accepted
        power_loss()
      },
    )

    set_disk_fault(:ok)
    start([])
    expect pending_on_disk() == 0b1
  })
}

// Which requests the server takes, and which it refuses.
import server/scenarios { checkpoint, power_loss, set_disk_fault, start, stored_rows, wait }
import ./agents {
  Agent, accepted, forbidden, future_sequence, old_counter, try_again, unknown_subscriber,
  with_server,
}
import ./client_lists { ClientList }
import ./plant { Plant }

with scenarios

test "a post is confirmed once it's on disk" {
  with_server(() => {
    var sensor = Agent(100, "sensor")
    set_disk_fault(:full)
    expect sensor.post(1, 0b101) == try_again
    expect stored_rows("mailboxes").is_empty()

    set_disk_fault(:ok)
    expect sensor.post(1, 0b101) == accepted
    expect stored_rows("mailboxes").size == 1
  })
}

test "a datagram with any bit changed gets no reply, and changes nothing" {
  with_server(() => {
    var sensor = Agent(100, "sensor")
    wait(1s)  // A new store writes its own id just after it starts.
    before = stored_rows()
    request = sensor.request(:post(1, 0b1))
    for bit in 0..request.size * 8 {
      var damaged = copy request
      damaged[bit / 8] ^= u8(1) << (bit % 8)
      expect sensor.send(damaged) is none
    }

    expect stored_rows() == before
    expect sensor.send(request) == accepted
  })
}

test "a datagram that isn't a client's request gets no reply, and is logged" {
  with_server(() => {
    var sensor = Agent(100, "sensor"), stranger = Agent(9, "stranger")
    var forger = Agent { ..sensor, secret: [101; 16] }
    request = sensor.request(:post(1, 0b1))
    (bytes, logged) = each(
      (copy request[..37], `reason="malformed"`),
      (request + [0], `reason="malformed"`),
      (sensor.request(:post((1 << 32) + 1, 0b1)), `reason="malformed"`),
      (sensor.datagram(:reply, [2, 0, 0]), `reason="malformed"`),
      (sensor.datagram(:notice, [2, 0, 0]), `reason="malformed"`),
      (sensor.datagram(:report, [2, 0, 0]), `reason="malformed"`),
      (sensor.datagram(:question, [2, 0, 0b1]), `reason="malformed"`),
      (sensor.datagram(:subscribe, [2, 0, 0b1]), `reason="malformed"`),
      (sensor.request(:mask_for(0b1, seconds: 86_401)), `reason="malformed"`),
      (sensor.datagram(:unmask, [2, 1, 0b1]), `reason="malformed"`),
      (stranger.request(:post(1, 0b1)), `reason="unknown_client" client=9`),
      (forger.request(:post(1, 0b1)), `reason="wrong_tag" client=100`),
    )

    since = checkpoint()
    expect sensor.send(bytes) is none
    expect since.was_logged("refused a datagram {logged}")
    expect stored_rows("mailboxes").is_empty()
  })
}

test "only a subscriber's mask may have a time limit, of at most a day" {
  with_server(() => {
    var sensor = Agent(100, "sensor"), panel = Agent(1, "panel")
    for seconds in [u64(86_401), (1 << 32) + 3, 1 << 62, (1 << 63) + 3, u64.max_value()] {
      expect panel.mask(1 << 5, seconds) is none
    }

    expect panel.send(panel.datagram(:unmask, [9, 3, 1 << 5])) is none
    expect sensor.mask(1 << 5, seconds: 3) == forbidden
    expect stored_rows("time_limits").is_empty()
    expect panel.mask(1 << 6, seconds: 86_400) == accepted
    expect panel.whole_notice() == [1, 0, 1 << 6] and stored_rows("time_limits").size == 1
  })
}

test "only a publisher may post, only to a subscriber, and it may do nothing else" {
  with_server(() => {
    var sensor = Agent(100, "sensor"), panel = Agent(1, "panel")
    since = checkpoint()
    expect panel.post(2, 0b1) == forbidden
    expect sensor.subscribe() == forbidden
    expect sensor.acknowledge(0, 0b1) == forbidden
    expect sensor.mask(0b1) == forbidden and sensor.unmask(0b1) == forbidden
    expect sensor.post(3, 0b1) == unknown_subscriber
    expect sensor.post(101, 0b1) == unknown_subscriber
    expect since.was_logged(`reason="forbidden" client=1`)
    expect stored_rows("mailboxes").is_empty()
  })
}

test "a repeated post is confirmed again but posted once, even after a power failure" {
  with_server(() => {
    var sensor = Agent(100, "sensor")
    request = sensor.request(:post(1, 0b1))
    expect sensor.send(request) == accepted
    before = stored_rows("mailboxes")

    power_loss()
    start([])
    expect sensor.send(request) == accepted
    expect stored_rows("mailboxes") == before
  })
}

test "any other request whose counter isn't new is refused, and told the latest" {
  with_server(() => {
    var sensor = Agent(100, "sensor")
    first = sensor.request(:post(1, 0b1))
    expect sensor.send(first) == accepted
    expect sensor.post(1, 0b10) == accepted

    before = stored_rows("mailboxes")
    expect sensor.reply_for(first) == (old_counter, 2)
    expect sensor.reply_for(sensor.numbered(2, :post(1, 0b100))) == (old_counter, 2)
    expect stored_rows("mailboxes") == before
  })
}

test "each publisher has a counter for each subscriber" {
  with_server(() => {
    var sensor = Agent(100, "sensor"), other_sensor = Agent(101, "other sensor")
    to_second = sensor.request(:post(2, 0b1))
    expect sensor.post(1, 0b1) == accepted
    expect sensor.send(to_second) == accepted
    expect other_sensor.post(1, 0b10) == accepted
  })
}

test "a new secret starts its counter again, and the old secret stops working" {
  with_server(() => {
    var thief = Agent { ..Agent(100, "thief"), counter: u64.max_value() - 1 }
    expect thief.post(1, 0b1) == accepted

    ClientList().with_secret(100, [0xaa; 16]).write()
    start([])
    var sensor = Agent { ..Agent(100, "sensor"), secret: [0xaa; 16] }
    expect sensor.post(1, 0b1) == accepted
    expect thief.send(thief.numbered(5, :post(1, 0b1))) is none
  })
}

test "an alarm that's posted again stays pending until its new sequence is acknowledged" {
  with_server(() => {
    var sensor = Agent(100, "sensor"), panel = Agent(1, "panel")
    expect sensor.post(1, 0b11) == accepted
    expect panel.subscribe() == accepted and panel.notice() == (1, 0b11)
    expect sensor.post(1, 0b10) == accepted and panel.notice() == (2, 0b11)

    expect panel.acknowledge(1, 0b11) == accepted and panel.notice() == (3, 0b10)
    expect panel.acknowledge(2, 0b10) == accepted and panel.notice() == (4, 0)
  })
}

test "no other client can acknowledge a subscriber's alarms" {
  with_server(() => {
    var sensor = Agent(100, "sensor"), panel = Agent(1, "panel"), pager = Agent(2, "pager")
    expect sensor.post(1, 0b1) == accepted and sensor.post(2, 0b1) == accepted
    expect pager.acknowledge(1, 0b1) == accepted

    var forger = Agent {
      ..Agent(1, "forger"),
      secret: each(sensor.secret, pager.secret),
      counter: 9,
    }

    expect forger.acknowledge(1, 0b1) is none
    expect panel.subscribe() == accepted and panel.notice() == (1, 0b1)
  })
}

test "an acknowledgement that came too early is still refused when the sequence catches up" {
  with_server(() => {
    var sensor = Agent(100, "sensor"), panel = Agent(1, "panel")
    early = panel.request(:acknowledge(1, 0b1))
    expect panel.send(early) == future_sequence
    expect sensor.post(1, 0b1) == accepted
    expect panel.send(early) == old_counter
    expect panel.subscribe() == accepted and panel.notice() == (1, 0b1)
  })
}

test "a post to an unlisted subscriber is still refused once that subscriber is listed" {
  with_server(() => {
    var sensor = Agent(100, "sensor")
    post = sensor.request(:post(3, 0b1))
    expect sensor.send(post) == unknown_subscriber

    ClientList(subscribers: [3], publishers: [100]).write()
    start([])
    expect Agent(100, "eavesdropper").send(post) == old_counter

    var pager = Agent(3, "pager")
    expect pager.subscribe() == accepted and pager.notice() == (0, 0)
    expect sensor.post(3, 0b10) == accepted and pager.notice() == (1, 0b10)
  })
}

test "a forbidden mask is still refused once its sender is listed as a subscriber" {
  with_server(() => {
    var panel = Agent(101, "panel")
    mask = panel.request(:mask(0b1))
    expect panel.send(mask) == forbidden

    ClientList(subscribers: [101], publishers: [100]).write()
    start([])
    expect Agent(101, "eavesdropper").send(mask) == old_counter

    var sensor = Agent(100, "sensor")
    expect sensor.post(101, 0b1) == accepted
    expect panel.subscribe() == accepted and panel.whole_notice() == [1, 0b1, 0]
  })
}

test "a refusal isn't final until it's on disk, and is the same when it's repeated" {
  with_server(() => {
    var sensor = Agent(100, "sensor")
    (request, refusal) = each(
      (sensor.request(:post(3, 0b1)), unknown_subscriber),
      (sensor.request(:subscribe), forbidden),
    )
    set_disk_fault(:full)
    expect sensor.send(request) == try_again

    set_disk_fault(:ok)
    expect sensor.send(request) == refusal and sensor.send(request) == refusal
  })
}

test "a post to an unlisted subscriber doesn't hold up an earlier one that it overtook" {
  with_server(() => {
    var sensor = Agent(100, "sensor")
    overtaken = sensor.request(:post(1, 0b1))
    expect sensor.post(3, 0b1) == unknown_subscriber
    expect sensor.send(overtaken) == accepted
  })
}

test "requests that name no bits are accepted, and change no notice, wait or limit" {
  with_server(() => {
    var plant = Plant(), panel = Agent(1, "panel")
    expect plant.sensor.post(1, 1 << 3) == accepted
    expect plant.sensor.post(1, 0) == accepted and panel.acknowledge(1, 0) == accepted
    expect panel.mask(0, seconds: 1) == accepted and panel.unmask(0) == accepted
    expect plant.notice_at_s(from: 3s, by: 4s) == [1, 1 << 4, 0]

    plant.wait_until(5s)
    expect plant.at_a.notices_waiting().all(notice => notice == [1, 1 << 3, 0])
    expect plant.lifts_logged().is_empty()
  })
}

// Which requests the server takes, and which it refuses.
import server/scenarios { checkpoint, set_disk_fault, stored_rows, wait }
import ./agents { Agent, accepted, forbidden, try_again, unknown_subscriber, with_server }

with scenarios

test "a post is confirmed once it's on disk" {
  with_server(() => {
    var sensor = Agent(100, "sensor")
    set_disk_fault(:full)
    expect sensor.post(1, 0b101) == try_again
    expect stored_rows("mailboxes").is_empty()

    set_disk_fault(:ok)
    expect sensor.post(1, 0b101) == accepted
    expect stored_rows("mailboxes").size == 1
  })
}

test "a datagram with any bit changed gets no reply, and changes nothing" {
  with_server(() => {
    var sensor = Agent(100, "sensor")
    wait(1s)  // A new store writes its own id just after it starts.
    before = stored_rows()
    request = sensor.request(2, 1, 0b1)
    for bit in 0..request.size * 8 {
      var damaged = copy request
      damaged[bit / 8] ^= u8(1) << (bit % 8)
      expect sensor.send(damaged) is none
    }

    expect stored_rows() == before
    expect sensor.send(request) == accepted
  })
}

test "a datagram that isn't a client's request gets no reply, and is logged" {
  with_server(() => {
    var sensor = Agent(100, "sensor"), stranger = Agent(9, "stranger")
    var forger = Agent { ..sensor, secret: [101; 16] }
    request = sensor.request(2, 1, 0b1)
    (bytes, logged) = each(
      (copy request[..37], `reason="malformed"`),
      (request + [0], `reason="malformed"`),
      (sensor.request(2, (1 << 32) + 1, 0b1), `reason="malformed"`),
      (sensor.request(129, 0, 0), `reason="malformed"`),
      (stranger.request(2, 1, 0b1), `reason="unknown_client" client=9`),
      (forger.request(2, 1, 0b1), `reason="wrong_tag" client=100`),
    )

    since = checkpoint()
    expect sensor.send(bytes) is none
    expect since.was_logged("refused a datagram {logged}")
    expect stored_rows("mailboxes").is_empty()
  })
}

test "only a publisher may post, and only to a subscriber" {
  with_server(() => {
    var sensor = Agent(100, "sensor"), panel = Agent(1, "panel")
    since = checkpoint()
    expect panel.post(2, 0b1) == forbidden
    expect sensor.post(3, 0b1) == unknown_subscriber
    expect sensor.post(101, 0b1) == unknown_subscriber
    expect since.was_logged(`reason="forbidden" client=1`)
    expect stored_rows("mailboxes").is_empty()
  })
}

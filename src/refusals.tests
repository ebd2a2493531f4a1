import tasks
import server/scenarios { checkpoint, wait, write_bytes }
import ./agents { Agent, accepted, with_server }

with scenarios

test "a flood of junk is counted but not all logged, and requests are still served" {
  with_server(() => {
    since = checkpoint()
    _ = tasks.map_index(130, i => write_bytes(Agent(9, "flood {i}").address, "junk", 10ms))
    var sensor = Agent(100, "sensor")
    expect sensor.post(1, 0b1) == accepted

    wait(1s)
    expect since.log_lines().count(line => line.contains("refused a datagram")) == 100
    expect since.was_logged("left refusals out of the log lines=30")

    later = checkpoint()
    expect sensor.send("junk") is none and later.was_logged("refused a datagram")
  })
}

fn Agent.ms_to_post(edit self) -> Int {
  since = checkpoint()
  expect @post(1, 0b1) == accepted
  checkpoint().at - since.at
}

test "junk doesn't hold up the request behind it" {
  with_server(() => {
    var sensor = Agent(100, "sensor")
    wait(1s)
    usual_ms = sensor.ms_to_post()
    _ = tasks.map_index(200, i => write_bytes(Agent(9, "flood {i}").address, "junk", 1ms))
    expect sensor.ms_to_post() <= usual_ms + 10
  })
}

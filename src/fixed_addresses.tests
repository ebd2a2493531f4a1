// Subscribers whose addresses are in the list of clients.
import server/scenarios { start, write_file }
import ./agents { Agent, accepted, with_server }

with scenarios

const a = "127.0.0.1:9101"

fn list_addresses(addresses: [(Int, Str)], subscribers: [u8] = [1, 2, 3]) {
  write_file("clients.json", agents.with_addresses(agents.list_of(subscribers, [100]), addresses))
}

test "an eavesdropper whose copy of each subscription arrives first gets no notice" {
  with_server(() => {
    var sensor = Agent(100, "sensor"), panel = Agent.at(1, 9101)
    eavesdropper = Agent(1, "eavesdropper")
    list_addresses([(1, a)])
    start([])

    for sequence in u64(1)..=3 {
      subscription = panel.request(1, 0, 0)
      expect eavesdropper.send_and_listen(subscription) == (accepted, [])
      expect panel.send_and_listen(subscription).0 == accepted
      expect sensor.post(1, 0b1) == accepted
      expect panel.notice() == (sequence, 0b1) and eavesdropper.notice() is none
    }
  })
}

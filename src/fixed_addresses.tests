// Subscribers whose addresses are in the list of clients.
import server/scenarios { power_loss, start, write_file }
import ./agents { Agent, accepted, with_server }

with scenarios

const a = "127.0.0.1:9101"

fn list_addresses(addresses: [(Int, Str)], subscribers: [u8] = [1, 2, 3]) {
  write_file("clients.json", agents.with_addresses(agents.list_of(subscribers, [100]), addresses))
}

test "an eavesdropper whose copy of each subscription arrives first gets no notice" {
  with_server(() => {
    var sensor = Agent(100, "sensor"), panel = Agent.at(1, 9101)
    eavesdropper = Agent(1, "eavesdropper")
    list_addresses([(1, a)])
    start([])

    for sequence in u64(1)..=3 {
      subscription = panel.request(1, 0, 0)
      expect eavesdropper.send_and_listen(subscription) == (accepted, [])
      expect panel.send_and_listen(subscription).0 == accepted
      expect sensor.post(1, 0b1) == accepted
      expect panel.notice() == (sequence, 0b1) and eavesdropper.notice() is none
    }
  })
}

type Origin = fixed_address | elsewhere
type Quoted = u64 where it <= 3
type Datagram = subscribe | post | acknowledge(Quoted) | mask | unmask | forgery | copy_of(u8)
type Step = arrives(Datagram, Origin) | lose_power
type Steps = List<Step> where it.size <= 12

test "whatever datagrams arrive, notices go to the fixed address and nowhere else" (steps: Steps) {
  with_server(() => {
    var sensor = Agent(100, "sensor"), panel = Agent.at(1, 9101), earlier = List<List<u8>>()
    eavesdropper = Agent(1, "eavesdropper")
    list_addresses([(1, a)])
    start([])

    for step in steps {
      :arrives(datagram, origin) = step else {
        power_loss()
        start([])
        continue
      }

      bytes = match datagram {
        :subscribe => panel.request(1, 0, 0)
        :post => panel.request(2, 1, 0b1)
        :acknowledge(quoted) => panel.request(3, quoted, 0b11)
        :mask => panel.request(4, 0, 0b1)
        :unmask => panel.request(5, 0, 0b1)
        :forgery => Agent { ..panel, secret: [2; 16] }.datagram(1, [99, 0, 0])
        :copy_of(index) => copy earlier.get(index % max(earlier.size, 1)) else continue
      }

      earlier.push(bytes)
      sender = if origin is :elsewhere { eavesdropper } else { panel }
      (_, notices) = sender.send_and_listen(bytes)
      expect origin is :fixed_address or notices.is_empty()

      // The panel never masks bit 1, so a post of it always brings a new notice.
      before = panel.notices_waiting().last()
      expect sensor.post(1, 0b11) == accepted
      after = panel.notices_waiting().last()
      expect after is some([_, bits, _]) and bits & 0b10 != 0 and after != before
      expect eavesdropper.notice() is none and sensor.notice() is none
    }
  })
}

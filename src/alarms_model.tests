// Compares the server with a plain list of alarms, which is written from the spec's words.
import server/scenarios { power_loss, start }
import ./agents { Agent, accepted, with_server }

with scenarios

// With only three channels, random steps often use the same one.
table Channel | bit: u64 {
  low         | 1
  middle      | 1 << 31
  high        | 1 << 63
}

type Age = Int where 0 <= it <= 3  // how many notices ago

type Step =
  | post(Set<Channel>)
  | mask(Channel)
  | unmask(Channel)
  | acknowledge(Age, Set<Channel>)
  | lose_power

type Steps = List<Step> where it.size <= 40

// One post of one bit, and the sequences that have shown it since it was last masked.
data Alarm { channel: Channel, shown_in: Set<u64> = Set() }

fn bits_of(channels: [Channel]) -> u64 {
  Channel.all.sum(it => if channels.has(it) { it.bit } else { 0 })
}

test "the server agrees with a plain list of alarms" (steps: Steps) {
  with_server(() => {
    var sensor = Agent(100, "sensor"), panel = Agent(1, "panel")
    var alarms = List<Alarm>(), masked = Set<Channel>(), sequences: List<u64> = [0]
    for step in steps {
      request = match step {
        :post(channels) => {
          expect sensor.post(1, bits_of(channels.keys())) == accepted
          for channel in channels { alarms.push(Alarm { channel }) }
          panel.request(:subscribe)
        }
        :mask(channel) => {
          masked.add(channel)
          for edit alarm in alarms {
            if alarm.channel == channel { alarm.shown_in = Set() }
          }

          panel.request(:mask(channel.bit))
        }
        :unmask(channel) => {
          masked.swap_remove(channel)
          panel.request(:unmask(channel.bit))
        }
        :acknowledge(age, channels) => {
          quoted = sequences[max(sequences.size - 1 - age, 0)]
          unseen = alarms.filter(it => not it.shown_in.has(quoted)).map(it => it.channel)
          alarms.retain(it => not channels.has(it.channel) or unseen.has(it.channel))
          panel.request(:acknowledge(quoted, bits_of(channels.keys())))
        }
        :lose_power => {
          power_loss()
          start([])
          panel.request(:subscribe)
        }
      }

      (outcome, notices) = panel.send_and_listen(request)
      expect outcome == accepted
      [sequence, bits, masked_bits] = notices.last() else panic("each request brings a notice")
      expect bits == bits_of(alarms.map(it => it.channel).filter(it => not masked.has(it)))
      expect masked_bits == bits_of(masked.keys())

      sequences.push(sequence)
      for edit alarm in alarms {
        if not masked.has(alarm.channel) { alarm.shown_in.add(sequence) }
      }
    }
  })
}

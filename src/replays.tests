// Copies of old datagrams, which anyone who overheard them can send.
import server/scenarios { power_loss, set_disk_fault, start, stored_rows }
import ./agents { Agent, Message, accepted, try_again, with_server }
import ./client_lists { ClientList }
import ./plant { Plant }

with scenarios

// With only two clients, random requests often meet.
type Id = u8 where 1 <= it <= 2
type Role = subscriber | publisher | unlisted
type Quoted = u64 where it <= 2

type Request = subscribe | post(to: Id) | acknowledge(Quoted) | mask | unmask
type Requests = List<(Id, Request)> where it.size <= 6

// The requests that are made while clients 1 and 2 have these roles.
data Period { roles: [Role; 2], requests: Requests }

fn restart_with(roles: [Role; 2]) {
  ids = [1, 2]
  subscribers = ids.filter(id => roles[id - 1] is :subscriber)
  publishers = ids.filter(id => roles[id - 1] is :publisher)
  ClientList(subscribers, publishers).write()
  power_loss()
  start([])
}

fn Agent.datagram_of(edit self, request: Request) -> List<u8> {
  match request {
    :subscribe => @request(:subscribe)
    :post(to) => @request(:post(u64(to), 0b1))
    :acknowledge(quoted) => @request(:acknowledge(quoted, 0b1))
    :mask => @request(:mask(0b1))
    :unmask => @request(:unmask(0b1))
  }
}

data Answered { sender: Id, datagram: List<u8>, was_accepted: Bool }

test "however the list changes, a copy of a request that was answered changes no mailbox" (
  periods: [Period; 3],
) {
  with_server(() => {
    var clients = [Agent(1, "first"), Agent(2, "second")], answered = List<Answered>()
    for period in periods {
      restart_with(period.roles)
      for (sender, request) in period.requests {
        edit client = clients[sender - 1]
        datagram = client.datagram_of(request)
        outcome = client.send_and_listen(datagram).0 else continue
        expect outcome != try_again
        answered.push(Answered { sender, datagram, was_accepted: outcome == accepted })
      }

      before = stored_rows("mailboxes")
      for original in answered {
        sender = original.sender
        (outcome, _) = Agent(sender, "eavesdropper {sender}").send_and_listen(original.datagram)
        expect stored_rows("mailboxes") == before
        expect original.was_accepted or outcome != accepted
      }
    }
  })
}

test "whatever fails, a post that was refused for good isn't carried out under a later list" {
  with_server(() => {
    var sensor = Agent(1, "sensor")
    restart_with([:publisher, :unlisted])
    post = sensor.datagram_of(:post(2))
    outcome = simulate(() => sensor.send(post))
    expect outcome != accepted

    restart_with([:publisher, :subscriber])
    if outcome == agents.unknown_subscriber {
      expect Agent(1, "eavesdropper").send(post) == agents.old_counter
    }
  })
}

test "a request that got `try_again` can take effect until a later one is accepted, and not after" {
  (message, if_carried_out): (Message, [u64; 3]) =
    each((:mask(1 << 5), [2, 0, 1 << 5]), (:acknowledge(1, 1 << 5), [2, 0, 0]))
  with_server(() => {
    var plant = Plant([])
    laptop = Agent(1, "laptop")
    stranger = Agent(1, "stranger")
    expect plant.sensor.post(1, 1 << 5) == accepted
    request = laptop.numbered(7, message)
    set_disk_fault(:full)
    expect laptop.send(request) == try_again
    set_disk_fault(:ok)

    if each(true, false) {
      expect laptop.send(laptop.numbered(8, :subscribe)) == accepted
      expect stranger.reply_for(request) == (agents.old_counter, 8)
      expect plant.at_a.notices_waiting().last() == [1, 1 << 5, 0]
    } else {
      expect stranger.send(request) == accepted
      expect plant.at_a.notices_waiting().last() == if_carried_out
    }
  })
}

// Runs the built server through four scenarios: two with 10,000 subscribers, and two with 100,000
// under one supervisor.
import codec
import exec
import io
import json
import net
import settings
import siphash
import sockets { Datagrams }
import tasks

const subscribers = 10_000
const supervised = 100_000
const supervisor: u32 = supervised + 1
const publisher: u32 = 0
const all_bits = u64.max_value()

table Kind    | code: u8 {
  subscribe   | 1
  post        | 2
  acknowledge | 3
  mask        | 4
  question    | 6
  reply       | 129
  notice      | 130
  report      | 131
}

const accepted: u64 = 0
const try_again: u64 = 1
const unknown_subscriber: u64 = 3

data Escalate { to: u32, bit: Int, after: Int }
Escalate is json.Json

fn secret_of(client: u32) -> [u8; 16] {
  var secret = [u8(7); 16]
  for i, byte in client.be_bytes() { secret[i] = byte }
  secret
}

// The subscribers take turns among the fixed addresses, if there are any.
fn write_clients(addresses: [Text]) {
  entry = List.filled_by(subscribers + 1, id => {
    fields = json.object().put("id", id).put("secret", codec.hex(secret_of(u32(id))))
    if id == publisher or addresses.is_empty() { return fields.finish() }
    fields.put("address", addresses[(id - 1) % addresses.size]).finish()
  })

  save_clients(entry)
}

// The first entry is the publisher's.
fn save_clients(entry: [Text]) {
  io.save(
    "clients.json",
    "\{\"publishers\": [{entry[0]}], \"subscribers\": [{entry[1..].join(",")}]}",
  )
}

fn start_server(port: net.Port, data: Str = "data", is_new: Bool = false) -> exec.Child {
  program = Env.get("PROGRAM") else panic("PROGRAM isn't set")
  var arguments: List<Text> = [
    "--listen",
    "127.0.0.1:{port}",
    "--clients",
    "clients.json",
    "--data",
    data,
  ]
  if is_new { arguments.push("--new") }
  command = exec.any_program(program, arguments)
  :started(server) = exec.start(command, exec.Start { output: :pipe }) else panic("no server")
  if Exec.stream(server, :output)?.next() is none { panic("the server didn't start") }
  server
}

// Builds a request to send, or a notice or a report to compare with what the server sent.
fn datagram(kind: Kind, client: u32, words: [u64; 3]) -> List<u8> {
  var bytes: List<u8> = [1, kind.code]
  bytes.put_be32(client)
  for word in words { bytes.put_be64(word) }
  bytes.put_be64(siphash.siphash(secret_of(client), bytes))
  bytes
}

// Sends the request until a datagram comes that passes the test.
fn send_until(socket: net.Socket, request: [u8], is_awaited: fn([u8]) -> Bool) {
  for _ in 0..60 {
    _ = Udp.write(socket, request)
    has_come = tasks.limit_waits(1s, () => {
      loop {
        var bytes = List<u8>()
        :ok(_, _) = Udp.receive(socket, edit bytes, 64) else return false
        if is_awaited(bytes) { return true }
      }
    })

    if has_come { return }
  }

  panic("the awaited datagram never came")
}

fn expect_outcome(socket: net.Socket, request: [u8], outcome: u64) {
  send_until(socket, request, bytes => {
    bytes[1] == Kind.reply.code and bytes.be64(6) == request.be64(30) and bytes.be64(14) == outcome
  })
}

fn is_notice(bytes: [u8], subscriber: u32, sequence: u64, bits: u64) -> Bool {
  bytes.starts_with(datagram(:notice, subscriber, [sequence, bits, 0]))
}

// Calls `visit` for every subscriber, from 100 sockets at once.
fn for_each_subscriber(
  title: Str,
  port: net.Port,
  visit: concurrent fn(net.Socket, u32),
  last: Int = subscribers,
) {
  began = Clock.monotonic()
  tasks.each_index(100, lane => {
    :ok(socket) = Udp.connect("127.0.0.1", port) else panic("no socket")
    for id in lane + 1..=last by 100 { visit(socket, u32(id)) }
  })

  Console.line("{title}: {Clock.monotonic() - began}")
}

// Posts all 64 bits to each subscriber, and checks that a kill and a flood of junk lose none of
// them. It also fills the publisher's room for refusals, which mustn't stop its posts.
fn check_kill_and_junk(port: net.Port) {
  write_clients([])

  first_server = start_server(port, is_new: true)
  for_each_subscriber("posts", port, (socket, id) => {
    expect_outcome(socket, datagram(:post, publisher, [1, u64(id), all_bits]), accepted)
  })

  for_each_subscriber("posts to unlisted ids", port, (socket, id) => {
    expect_outcome(
      socket,
      datagram(:post, publisher, [1, u64(id + subscribers), 1]),
      unknown_subscriber,
    )
  })

  _ = exec.stop(first_server, :kill, 10s)

  server = start_server(port)
  for_each_subscriber("subscriptions amid junk", port, (socket, id) => {
    _ = Udp.write(socket, List.filled(if id % 100 == 0 { 9000 } else { 38 }, u8(1)))
    send_until(
      socket,
      datagram(:subscribe, id, [1, 0, 0]),
      bytes => is_notice(bytes, id, 1, all_bits),
    )
  })

  for_each_subscriber("acknowledgements", port, (socket, id) => {
    send_until(
      socket,
      datagram(:acknowledge, id, [2, 1, all_bits]),
      bytes => is_notice(bytes, id, 2, 0),
    )
  })

  :ok(sensor) = Udp.connect("127.0.0.1", port) else panic("no socket")
  expect_outcome(sensor, datagram(:post, publisher, [2, 2 * subscribers + 1, 1]), try_again)
  for_each_subscriber("posts with no room for refusals", port, (socket, id) => {
    expect_outcome(socket, datagram(:post, publisher, [3, u64(id), all_bits]), accepted)
  })

  stop_cleanly(server)
}

// Waits for a notice of every bit for each of the gateway's subscribers, and for nobody else.
fn expect_notices(gateway: net.Socket, lane: Int) {
  var awaited = Set<u32>()
  for id in lane + 1..=subscribers by 100 { awaited.add(u32(id)) }
  while not awaited.is_empty() {
    var bytes = List<u8>()
    :ok(_, _) = Udp.receive(gateway, edit bytes, 64) else panic("a notice never came")
    id = bytes.be32(2) else panic("a notice has an id")
    if (id - 1) % 100 != lane or not is_notice(bytes, id, 3, all_bits) {
      panic("a wrong notice came")
    }

    awaited.swap_remove(id)
  }
}

// Starts the server with the subscribers behind 100 gateways, none of which sends anything.
fn check_fixed_addresses(port: net.Port) {
  gateways = List.filled_by(100, _ => net.listen_udp("127.0.0.1", 0))
  write_clients(gateways.map(it => "{Datagrams.local_address(it) else panic("no address")}"))

  began = Clock.monotonic()
  server = start_server(port)
  tasks.limit_waits(60s, () => tasks.each_index(100, lane => expect_notices(gateways[lane], lane)))
  Console.line("notices at startup: {Clock.monotonic() - began}")
  stop_cleanly(server)
}

fn write_supervised(after: Int) {
  entry = List.filled_by(supervised + 2, id => {
    fields = json.object().put("id", id).put("secret", codec.hex(secret_of(u32(id))))
    if id == publisher or id == supervisor { return fields.finish() }
    fields.put("escalate", Escalate { to: supervisor, bit: 4, after }).finish()
  })

  save_clients(entry)
}

fn expect_report(socket: net.Socket, lowest: u32, subscriber: u32, bits: u64) {
  question = datagram(:question, supervisor, [0, u64(lowest), 0])
  tag = question.be64(30) else panic("a question has a tag")
  send_until(
    socket,
    question,
    bytes => bytes == datagram(:report, supervisor, [tag, u64(subscriber), bits]),
  )
}

// Runs `work` while a publisher keeps posting to subscriber 1.
fn amid_posts(port: net.Port, first_counter: u64, work: concurrent fn()) {
  :ok(sensor) = Udp.connect("127.0.0.1", port) else panic("no socket")
  var delays = List<Duration>()
  _ = tasks.race(
    () => while tasks.sleep(5ms) is :woke {
      began = Clock.monotonic()
      post = datagram(:post, publisher, [first_counter + u64(delays.size), 1, 0b1])
      tasks.uncanceled(forever, () => expect_outcome(sensor, post, accepted))
      delays.push(Clock.monotonic() - began)
    },
    work,
  )

  delays.sort()
  usual = delays[delays.size / 2]
  Console.line(
    "  {delays.size} posts meanwhile: usually {usual}, at worst {delays[delays.size - 1]}"
  )
  if usual > 200ms { panic("posts weren't prompt") }
}

// Runs `work` while 20 clients keep asking this question, and a publisher keeps posting.
fn amid_questions(port: net.Port, answer: (u32, u64), first_counter: u64, work: concurrent fn()) {
  amid_posts(port, first_counter, () => {
    _ = tasks.race(
      () => tasks.each_index(20, _ => {
        :ok(socket) = Udp.connect("127.0.0.1", port) else panic("no socket")
        while tasks.yield_now() {
          tasks.uncanceled(forever, () => expect_report(socket, 0, answer.0, answer.1))
        }
      }),
      work,
    )
  })
}

// Subscribes until the supervisor's notice shows that it has had this many posts for each
// subscriber.
fn await_escalations(port: net.Port, each_has: u64 = 1) {
  :ok(socket) = Udp.connect("127.0.0.1", port) else panic("no socket")
  began = Clock.monotonic()
  counter = u64(Clock.now().micros())
  send_until(socket, datagram(:subscribe, supervisor, [counter, 0, 0]), bytes => {
    is_notice(bytes, supervisor, each_has * supervised, 1 << 4)
  })

  Console.line("escalations: {Clock.monotonic() - began}")
}

// Times posts while the supervised are all asked about and escalated.
fn check_one_supervisor(port: net.Port) {
  write_supervised(after: 86_400)
  patient = start_server(port, data: "supervised", is_new: true)
  amid_questions(
    port,
    (0, 0),
    2,
    () => for_each_subscriber("posts to the supervised", port, (socket, id) => {
      // Subscriber 1's counters are left to the posts that are timed.
      if id != 1 {
        expect_outcome(socket, datagram(:post, publisher, [1, u64(id), all_bits]), accepted)
      }
    }, last: supervised),
  )
  _ = exec.stop(patient, :kill, 10s)

  // Every alarm is overdue as the server starts.
  _ = tasks.sleep(1s)
  write_supervised(after: 1)
  server = start_server(port, data: "supervised")
  amid_questions(port, (1, 0b1), 1 << 32, () => await_escalations(port))
  for_each_subscriber(
    "questions",
    port,
    (socket, id) => expect_report(socket, id, id, if id == 1 { 0b1 } else { all_bits }),
    last: supervised,
  )

  // None has been escalated twice.
  await_escalations(port)
  stop_cleanly(server)
}

// The supervised mask all their alarms until the same second, and the server is killed meanwhile.
// Each lift starts a wait, so the supervisor's posts count the lifts.
fn check_lifts(port: net.Port) {
  first_server = start_server(port, data: "supervised")
  end = Clock.monotonic() + 10s
  for_each_subscriber("masks", port, (socket, id) => {
    seconds = max((end - Clock.monotonic()).seconds(), 1)  // A slow machine spreads them out.
    expect_outcome(socket, datagram(:mask, id, [1, u64(seconds), all_bits]), accepted)
  }, last: supervised)

  _ = exec.stop(first_server, :kill, 10s)

  _ = tasks.sleep(end - Clock.monotonic())
  server = start_server(port, data: "supervised")
  amid_posts(port, 1 << 33, () => await_escalations(port, each_has: 2))
  for_each_subscriber("subscriptions after lifts", port, (socket, id) => {
    if id != 1 {
      send_until(
        socket,
        datagram(:subscribe, id, [2, 0, 0]),
        bytes => is_notice(bytes, id, 3, all_bits),
      )
    }
  })

  stop_cleanly(server)
}

fn stop_cleanly(server: exec.Child) {
  if exec.stop(server, :term, 10s) is not :exited(0) { panic("the server didn't stop cleanly") }
}

fn main() {
  port = settings.port("PORT") else panic("PORT isn't set")

  // The second goes on with the first one's data, and the fourth with the third's.
  check_kill_and_junk(port)
  check_fixed_addresses(port)
  check_one_supervisor(port)
  check_lifts(port)
}

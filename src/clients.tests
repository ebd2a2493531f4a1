// Reading the list of clients, and what the server does when that's bad or has changed.
import system { FakeDisk }
import server/scenarios { checkpoint, start, start_command }
import ./main
import ./agents { Agent, accepted, with_server }
import ./client_lists { ClientList }

with scenarios

fn load_list(subscribers: [Text], publishers: [Text]) -> Clients {
  text = "\{\"subscribers\": [{subscribers.join(", ")}], \"publishers\": [{publishers.join(", ")}]}"
  with Fs, Disk, FileInfo, FileControl = FakeDisk.new() {
    Fs.files["clients.json"] = copy text.bytes
    load("clients.json")
  }
}

// With so few secrets, two clients often have the same one. They differ only at their ends.
table Secret | hex: Str {
  plain      | "abababababababababababababababab"
  first_byte | "cdababababababababababababababab"
  last_byte  | "abababababababababababababababac"
  both_ends  | "cdabababababababababababababab0f"
}

data Listed { role: Role, secret: Secret, is_in_capitals: Bool }
type FewListed = List<Listed> where it.size <= 5

test "a list is refused just when two clients have one secret, and the message names them" (
  listed: FewListed,
) {
  var subscribers = List<Text>(), publishers = List<Text>(), messages = List<Text>()
  for id, client in listed {
    hex: Text = if client.is_in_capitals {
      client.secret.hex.upper_ascii()
    } else {
      client.secret.hex
    }

    entry = "\{\"id\": {id}, \"secret\": \"{hex}\"}"
    if client.role is :subscriber { subscribers.push(entry) } else { publishers.push(entry) }
    for other_id, other in listed {
      if other_id != id and other.secret == client.secret {
        messages.push("--clients: clients {id} and {other_id} have the same secret")
      }
    }
  }

  if messages.is_empty() {
    expect load_list(subscribers, publishers).by_id.size == listed.size
  } else {
    expect load_list(subscribers, publishers) fails e and messages.has("{e}")
  }
}

test "a subscriber's address is read as it's written, and others may have the same one" {
  (text, address) = each(
    ("192.0.2.17:9100", addr.Endpoint { address: :v4(0xc000_0211), port: 9100 }),
    ("192.0.2.17:1", addr.Endpoint { address: :v4(0xc000_0211), port: 1 }),
    ("[2001:DB8::17]:65535", addr.Endpoint { address: :v6(0x2001_0db8 << 32, 0x17), port: 65_535 }),
  )
  clients = load_list(
    subscribers: [
      "\{\"id\": 1, \"secret\": \"{"01".repeat(16)}\", \"address\": \"{text}\"}",
      "\{\"id\": 2, \"secret\": \"{"02".repeat(16)}\", \"address\": \"{text}\"}",
      "\{\"id\": 3, \"secret\": \"{"03".repeat(16)}\"}",
    ],
    publishers: [],
  )
  expect clients.by_id.values().map(client => client.fixed_address) == [address, address, none]
}

test "subscribers may share a supervisor and a bit, and may supervise each other" {
  escalations = [
    `{"to": 2, "bit": 0, "after": 1}`,
    `{"after": 86400, "bit": 0, "to": 2}`,
    `{"to": 0, "bit": 63, "after": 300}`,
  ]
  clients = load_list(
    subscribers: List.filled_by(3, id => {
      "\{\"id\": {id}, \"secret\": \"{"0{id}".repeat(16)}\", \"escalate\": {escalations[id]}}"
    }),
    publishers: [],
  )
  expect clients.by_id.values().map(client => client.escalation) == [
    Escalation { to: 2, bit: 0, after: 1s },
    Escalation { to: 2, bit: 0, after: 24h },
    Escalation { to: 0, bit: 63, after: 5m },
  ]
}

// The tests of bad lists each spoil this one.
const good_list = """
  \{
    "subscribers": [
      \{"id": 1, "secret": "01010101010101010101010101010101"},
      \{"id": 2, "secret": "02020202020202020202020202020202"}
    ],
    "publishers": [
      \{"id": 100, "secret": "64646464646464646464646464646464"},
      \{"id": 101, "secret": "65656565656565656565656565656565"}
    ]
  }
  """

// Expects the server to exit with 2 on this list, and returns what it logged.
fn log_of_refusal(list: Str) -> List<Text> {
  var lines = List<Text>()
  scenarios.run(main.main, autostart: false, files: [("clients.json", list)], () => {
    since = checkpoint()
    server = start_command("--listen 127.0.0.1:8090 --clients clients.json")
    expect server.wait_for_exit(1s) == 2
    lines = since.log_lines()
  })

  lines
}

test "a mistake in the list of clients stops the server, and no secret is logged" {
  (right, wrong, message) = each(
    (`"id": 100`, `"id": 1`, "client 1 is listed twice"),
    (`"0202`, `"02`, "the secret of client 2 has to be 32 hex digits"),
    (`"0202`, `"zz02`, "the secret of client 2 has to be 32 hex digits"),
    (`"id": 2,`, `"id": 4294967296,`, "id must be 0 to 4294967295"),
    (`"id": 2,`, `"id": "02020202",`, "id must be a whole number"),
    (
      `"id": 1,`,
      `"id": 1, "escalate": {"to": 2, "to": 2},`,
      ":3: the name at column 37 appears twice",
    ),
    (`"0202`, `0202`, "has a syntax error"),
    (`"secret": "0202`, `"secret": "", "0202`, "has a syntax error"),
  )
  log = log_of_refusal(good_list.replace(right, wrong)).join("\n")
  expect log.contains(message) and not log.contains("020202")
}

test "the server won't start if a subscriber's secret is another client's too, in capitals" {
  secret = "000102030405060708090a0b0c0d0e0f"
  first = `{"id": 1, "secret": "` + secret + `"}`
  second = `{"id": 100, "secret": "` + secret.upper_ascii() + `"}`
  text = each(
    "\{\"subscribers\": [{first}], \"publishers\": [{second}]}",
    "\{\"subscribers\": [{first}, {second}], \"publishers\": []}",
  )
  expect log_of_refusal(text) == ["error: --clients: clients 1 and 100 have the same secret"]
}

test "a bad address stops the server, and the message names its client but doesn't quote it" {
  (id, address) = each(
    (1, `"192.0.2.17"`),
    (1, `"192.0.2.17:0"`),
    (1, `"192.0.2.17:65536"`),
    (1, `"pump-7:9100"`),
    (1, `""`),
    (100, `"192.0.2.17:9100"`),
    (100, `null`),
    (1, `"localhost:9100"`),
    (1, `"192.2:9100"`),
    (1, `"192.0.2.17:+9100"`),
    (1, `"192.0.2.017:9100"`),
    (1, `"192.0.2.17:09100"`),
    (1, `" 192.0.2.17:9100"`),
    (1, `"[192.0.2.17]:9100"`),
    (1, `"2001:db8::17:9100"`),
    (1, `"[2001:db8::17]:0"`),
    (1, `"[fe80::17%eth0]:9100"`),
    (1, `"01010101010101010101010101010101"`),
    (1, `null`),
    (1, `9100`),
    (1, `["192.0.2.17:9100"]`),
  )
  text = good_list.replace("\"id\": {id},", "\"id\": {id}, \"address\": {address},")
  message = if id == 1 {
    "the address of client 1 has to be a numeric IP address and a port from 1 to 65535"
  } else {
    "client 100 is a publisher, so it can't have an address"
  }

  expect log_of_refusal(text) == ["error: --clients: {message}"]
}

test "a bad `escalate` stops the server, and the message names its client" {
  supervisor = "the supervisor of client 1 has to be another listed subscriber"
  shape = "`escalate` of client 1 has to have just an id `to`, a `bit` from 0 to 63 and an "
    + "`after` from 1 to 86400 whole seconds"
  publisher = "client 100 is a publisher, so it can't escalate"
  (id, escalate, message): (Int, Str, Str) = each(
    (1, `{"to": 1, "bit": 4, "after": 3}`, supervisor),
    (1, `{"to": 100, "bit": 4, "after": 3}`, supervisor),
    (1, `{"to": 77, "bit": 4, "after": 3}`, supervisor),
    (1, `{"to": 2, "bit": 64, "after": 3}`, shape),
    (1, `{"to": 2, "after": 3}`, shape),
    (1, `{"to": 2, "bit": 4, "after": 0}`, shape),
    (1, `{"to": 2, "bit": 4, "after": 1.5}`, shape),
    (1, `{"to": 2, "bit": 4, "after": 86401}`, shape),
    (100, `{"to": 2, "bit": 4, "after": 3}`, publisher),
    (100, `null`, publisher),
    (1, `{"to": 4294967298, "bit": 4, "after": 3}`, shape),
    (1, `{"to": "02020202020202020202020202020202", "bit": 4, "after": 3}`, shape),
    (1, `{"to": 2, "bit": -1, "after": 3}`, shape),
    (1, `{"to": 2, "bits": 4, "after": 3}`, shape),
    (1, `{"to": 2, "bit": 4, "after": "3"}`, shape),
    (1, `{"to": 2, "bit": 4, "after": 3.0}`, shape),
    (1, `{"to": 2, "bit": 4, "after": 9223372036854775807}`, shape),
    (1, `{"to": 2, "bit": 4, "after": 3, "every": 3}`, shape),
    (1, `[2, 4, 3]`, shape),
    (1, `null`, shape),
  )
  text = good_list.replace("\"id\": {id},", "\"id\": {id}, \"escalate\": {escalate},")
  expect log_of_refusal(text) == ["error: --clients: {message}"]
}

test "a subscriber that's taken off the list and put back keeps its alarms, mask and counter" {
  with_server(() => {
    var sensor = Agent(100, "sensor"), panel = Agent(1, "panel")
    expect sensor.post(1, 0b11) == accepted
    old_request = panel.request(:subscribe)
    expect panel.send(old_request) == accepted and panel.notice() == (1, 0b11)
    expect panel.mask(0b01) == accepted and panel.whole_notice() == [2, 0b10, 0b01]

    ClientList(subscribers: [3, 2]).write()
    start([])
    expect sensor.post(1, 0b100) == agents.unknown_subscriber
    expect panel.acknowledge(2, 0b10) is none
    expect sensor.post(2, 0b1) == accepted  // The store is written while it's off the list.

    ClientList().write()
    start([])
    expect panel.reply_for(old_request) == (agents.old_counter, 2)
    expect panel.subscribe() == accepted and panel.whole_notice() == [2, 0b10, 0b01]
    expect panel.unmask(0b01) == accepted and panel.whole_notice() == [3, 0b11, 0]
  })
}

// Reading the list of clients.
import system { FakeDisk }

with Fs, Disk, FileInfo, FileControl = FakeDisk.new()

fn load_list(subscribers: [Text], publishers: [Text]) -> Clients {
  text = "\{\"subscribers\": [{subscribers.join(", ")}], \"publishers\": [{publishers.join(", ")}]}"
  Fs.files["clients.json"] = copy text.bytes
  load("clients.json")
}

// With so few secrets, two clients often have the same one. They differ only at their ends.
table Secret | hex: Str {
  plain      | "abababababababababababababababab"
  first_byte | "cdababababababababababababababab"
  last_byte  | "abababababababababababababababac"
  both_ends  | "cdabababababababababababababab0f"
}

data Listed { role: Role, secret: Secret, is_in_capitals: Bool }
type FewListed = List<Listed> where it.size <= 5

test "a list is refused just when two clients have one secret, and the message names them" (
  listed: FewListed,
) {
  var subscribers = List<Text>(), publishers = List<Text>(), messages = List<Text>()
  for id, client in listed {
    hex: Text = if client.is_in_capitals {
      client.secret.hex.upper_ascii()
    } else {
      client.secret.hex
    }

    entry = "\{\"id\": {id}, \"secret\": \"{hex}\"}"
    if client.role is :subscriber { subscribers.push(entry) } else { publishers.push(entry) }
    for other_id, other in listed {
      if other_id != id and other.secret == client.secret {
        messages.push("--clients: clients {id} and {other_id} have the same secret")
      }
    }
  }

  if messages.is_empty() {
    expect load_list(subscribers, publishers).by_id.size == listed.size
  } else {
    expect load_list(subscribers, publishers) fails e and messages.has("{e}")
  }
}

test "a subscriber's address is read as it's written, and others may have the same one" {
  (text, address) = each(
    ("192.0.2.17:9100", addr.Endpoint { address: :v4(0xc000_0211), port: 9100 }),
    ("192.0.2.17:1", addr.Endpoint { address: :v4(0xc000_0211), port: 1 }),
    ("[2001:DB8::17]:65535", addr.Endpoint { address: :v6(0x2001_0db8 << 32, 0x17), port: 65_535 }),
  )
  clients = load_list(
    subscribers: [
      "\{\"id\": 1, \"secret\": \"{"01".repeat(16)}\", \"address\": \"{text}\"}",
      "\{\"id\": 2, \"secret\": \"{"02".repeat(16)}\", \"address\": \"{text}\"}",
      "\{\"id\": 3, \"secret\": \"{"03".repeat(16)}\"}",
    ],
    publishers: [],
  )
  expect clients.by_id.values().map(client => client.fixed_address) == [address, address, none]
}

test "subscribers may share a supervisor and a bit, and may supervise each other" {
  escalations = [
    `{"to": 2, "bit": 0, "after": 1}`,
    `{"after": 86400, "bit": 0, "to": 2}`,
    `{"to": 0, "bit": 63, "after": 300}`,
  ]
  clients = load_list(
    subscribers: List.filled_by(3, id => {
      "\{\"id\": {id}, \"secret\": \"{"0{id}".repeat(16)}\", \"escalate\": {escalations[id]}}"
    }),
    publishers: [],
  )
  expect clients.by_id.values().map(client => client.escalation) == [
    Escalation { to: 2, bit: 0, after: 1s },
    Escalation { to: 2, bit: 0, after: 24h },
    Escalation { to: 0, bit: 63, after: 5m },
  ]
}

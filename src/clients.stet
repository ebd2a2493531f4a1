// Who may use the server. Only this module can read a client's secret.
import addr
import codec
import json { Json }
import settings
import siphash
import ./mailbox { Channel }

pub type ClientId = u32
pub type Role = subscriber | publisher

pub type Patience = Duration where 1s <= it <= 24h

// Once an alarm has waited for `after`, `bit` is posted to the supervisor, `to`.
pub data Escalation { to: ClientId, bit: Channel, after: Patience }

pub type Client {
  pub readonly id: ClientId,
  pub readonly role: Role,
  pub readonly fixed_address: addr.Endpoint?,
  pub readonly escalation: Escalation?,
  secret: [u8; 16],
}
  claim if @fixed_address is some(address) { @role is :subscriber and address.port != 0 }
  claim if @escalation is some(escalation) { @role is :subscriber and escalation.to != @id }

pub fn Client.tag(self, bytes: [u8]) -> u64 {
  claim result == siphash.siphash_spec(@secret, bytes, 2, 4)

  siphash.siphash(@secret, bytes)
}

// Tells one secret from another without revealing either. No datagram's body is this short, so it
// can't be used as a tag.
pub fn Client.fingerprint(self) -> u64 { @tag("fingerprint") }

pub type Clients {
  by_id: Map<ClientId, Client> = Map(),
  id_by_secret: Map<[u8; 16], ClientId> = Map(),
}
  claim every id, client in @by_id { client.id == id }
  claim every id, client in @by_id { @id_by_secret.get(client.secret) == id }

  // Whoever had another client's secret could act as that client.
  claim every _, one in @by_id {
    every _, other in @by_id { one.id == other.id or one.secret != other.secret }
  }

pub fn Clients.get(self, id: ClientId) -> Client? {
  claim if result is some(client) { client.id == id }

  @by_id.get(id)
}

pub fn Clients.subscriber(self, id: ClientId) -> Client? {
  claim result == if @get(id)?.role == Role.subscriber { @get(id) } else { none }

  client = try @get(id)
  if client.role is :subscriber { client } else { none }
}

// The subscriber's escalation, if it's to this supervisor.
pub fn Clients.escalation_between(self, subscriber: ClientId, supervisor: ClientId) -> Escalation? {
  escalation = try @get(subscriber)?.escalation
  if escalation.to == supervisor { escalation } else { none }
}

pub fn Clients.with_fixed_addresses(self) -> List<ClientId> {
  @by_id.filter_map((id, client) => client.fixed_address.map(_ => id))
}

pub fn Clients.escalations(self) -> List<(ClientId, Escalation)> {
  @by_id.filter_map((id, client) => client.escalation.map(escalation => (id, escalation)))
}

// `address` and `escalate` take any JSON, so that every mistake is refused with its client's id.
data Entry { id: ClientId, secret: Text, address: json.Tree?, escalate: json.Tree? }
data ClientsFile is Json { subscribers: List<Entry>, publishers: List<Entry> }

pub fn load(path: Path) -> Clients {
  file = settings.json_file<ClientsFile>(path)
  var clients = Clients {}
  for entry in file.subscribers { clients.add(entry, :subscriber) }
  for entry in file.publishers { clients.add(entry, :publisher) }
  for id, client in clients.by_id {
    if client.escalation is some(escalation) and clients.subscriber(escalation.to) is none {
      fail bad_supervisor(id)
    }
  }

  clients
}

fn Clients.add(edit self, entry: Entry, role: Role) {
  id = entry.id
  if @by_id.has(id) {
    fail settings.invalid("--clients", "client {id} is listed twice")
  }

  secret = parse_secret(entry.secret)
    else fail settings.invalid("--clients", "the secret of client {id} has to be 32 hex digits")
  if @id_by_secret.get(secret) is some(other) {
    fail settings.invalid("--clients", "clients {other} and {id} have the same secret")
  }

  fixed_address = read_address(entry, role)
  escalation = read_escalation(entry, role)
  @id_by_secret[secret] = id
  @by_id[id] = Client { id, role, fixed_address, escalation, secret }
}

// A message doesn't quote the address, which could be a secret that was put in the wrong place.
fn read_address(entry: Entry, role: Role) -> addr.Endpoint? {
  // An address is never ignored, which would leave its subscriber open to being diverted.
  claim if succeeds { (result is none) == (entry.address is none) }

  written = try entry.address
  if role is :publisher {
    fail settings.invalid(
      "--clients",
      "client {entry.id} is a publisher, so it can't have an address",
    )
  }

  if written is :text(text) and addr.parse_endpoint(text) is some(address) and address.port != 0 {
    return address
  }

  fail settings.invalid(
    "--clients",
    "the address of client {entry.id} has to be a numeric IP address and a port from 1 to 65535",
  )
}

fn read_escalation(entry: Entry, role: Role) -> Escalation? {
  // An `escalate` is never ignored, which would leave its subscriber's alarms unwatched.
  claim if succeeds { (result is none) == (entry.escalate is none) }

  written = try entry.escalate
  if role is :publisher {
    fail settings.invalid("--clients", "client {entry.id} is a publisher, so it can't escalate")
  }

  escalation = parse_escalation(written) else fail settings.invalid(
    "--clients",
    "`escalate` of client {entry.id} has to have just an id `to`, a `bit` from 0 to 63 and an `after` from 1 to 86400 whole seconds",
  )
  if escalation.to == entry.id { fail bad_supervisor(entry.id) }
  escalation
}

fn parse_escalation(written: json.Tree) -> Escalation? {
  :object(fields) = written else return none
  if fields.names.size != 3 { return none }
  Escalation {
    to: try ClientId.of(try written.get("to")?.as_int()),
    bit: try Channel.of(try written.get("bit")?.as_int()),
    after: try Patience.of(Duration.from_seconds(try written.get("after")?.as_int())),
  }
}

fn bad_supervisor(id: ClientId) -> settings.Invalid {
  settings.invalid("--clients", "the supervisor of client {id} has to be another listed subscriber")
}

fn parse_secret(hex: Str) -> [u8; 16]? {
  bytes = try codec.from_hex(hex)
  if bytes.size != 16 { return none }
  var secret = [u8(0); 16]
  for i, byte in bytes { secret[i] = byte }
  secret
}

// Proves that someone who lacks a client's secret learns nothing about it from a refusal, except
// that a guess at a tag was wrong. The server doesn't call this code.
part of protocol

type Outcome = taken(Request) | dropped(Dropped)

fn outcome_of(clients: Clients, bytes: [u8]) -> Outcome {
  :taken(parse_request(clients, bytes) catch reason { return :dropped(reason) })
}

spec fn is_tagged_by(bytes: [u8], client: Client?) -> Bool {
  client is some(sender)
    and bytes.size == 38
    and bytes.be32(2) == sender.id
    and bytes.be64(30) == sender.tag(bytes[..30])
}

// Two lists of clients differ only in one client's secret. A datagram that has that client's tag
// under neither of them becomes the same request with both, or is dropped for the same reason.
pub proof fn a_secret_changes_no_refusal(
  one: Clients,
  other: Clients,
  owner: ClientId,
  bytes: [u8],
) {
  require every id: ClientId { id == owner or one.get(id) == other.get(id) }
  require one.get(owner)?.role == other.get(owner)?.role
  require not is_tagged_by(bytes, one.get(owner)) and not is_tagged_by(bytes, other.get(owner))

  claim outcome_of(one, bytes) == outcome_of(other, bytes)
}

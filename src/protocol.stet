// The datagrams. Each has a version, a kind, a client's id and three 64-bit words, all big-endian.
// They're all one size, so a reply is never larger than the request that it answers.
import ./mailbox { Bits }

const version: u8 = 1
pub const datagram_size = 30

// The server's kinds differ from its clients', so what it sends can't be played back to it.
table Kind | code: u8 {
  post     | 2
  reply    | 129
}

pub type ClientId = u32
pub type Action = post(Bits)

// `subscriber` is whose mailbox the action is for.
pub data Request { sender: ClientId, counter: u64, subscriber: ClientId, action: Action }

pub table Outcome | code: u64 {
  accepted        | 0
  try_again       | 1
}

data Frame { kind: Kind, client: ClientId, words: [u64; 3] }

fn read_frame(bytes: [u8]) -> Frame? {
  if bytes.size != datagram_size or bytes[0] != version { return none }
  Frame {
    kind: try Kind.all.first_where(kind => kind.code == bytes[1]),
    client: try bytes.be32(2),
    words: [try bytes.be64(6), try bytes.be64(14), try bytes.be64(22)],
  }
}

fn Frame.bytes(self) -> List<u8> {
  var bytes: List<u8> = [version, @kind.code]
  bytes.put_be32(@client)
  for word in @words { bytes.put_be64(word) }
  bytes
}

pub fn parse_request(bytes: [u8]) -> Request? {
  Frame { kind, client: sender, words } = try read_frame(bytes)
  [counter, subject, bits] = words
  match kind {
    :post => Request { sender, counter, subscriber: try u32.of(subject), action: :post(bits) }
    :reply => none
  }
}

pub fn encode_reply(request: Request, outcome: Outcome) -> List<u8> {
  Frame { kind: :reply, client: request.sender, words: [request.counter, outcome.code, 0] }.bytes()
}

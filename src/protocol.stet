// The datagrams. Each has a version, a kind, a client's id, three 64-bit words and a tag, all
// big-endian. They're all one size, so a reply is never larger than the request that it answers.
part secrecy

import ./clients { Client, ClientId, Clients }
import ./mailbox { Action, Bits, Notice, TimeLimit }

const version: u8 = 1
const body_size = 30  // The tag follows the body, and covers all of it.
const datagram_size = body_size + 8

// The server's kinds differ from its clients', so what it sends can't be played back to it.
table Kind    | code: u8 {
  subscribe   | 1
  post        | 2
  acknowledge | 3
  mask        | 4
  unmask      | 5
  question    | 6
  reply       | 129
  notice      | 130
  report      | 131
}

// A request is either for an action on a mailbox, or a question about which alarms are overdue.
pub type Purpose = action(Action) | question(lowest: u64)

// A request whose tag matched. Only this module can make one.
pub type Request {
  pub readonly sender: Client,
  pub readonly counter: u64,          // any number, in a question
  pub readonly subscriber: ClientId,  // whose mailbox an action is for
  pub readonly purpose: Purpose,
  pub readonly tag: u64,
}
  // Only a post can be about someone else's mailbox.
  claim @purpose is :action(:post(_)) or @subscriber == @sender.id

// Why a datagram gets no reply.
pub type Dropped = malformed | unknown_client(ClientId) | wrong_tag(ClientId)

// Why a request is answered without being carried out.
pub type Refusal =
  | try_again
  | forbidden
  | unknown_subscriber
  | old_counter(latest: u64)
  | future_sequence

data Frame { kind: Kind, client: ClientId, words: [u64; 3], tag: u64 }

fn read_frame(bytes: [u8]) -> Frame? {
  if bytes.size != datagram_size or bytes[0] != version { return none }
  Frame {
    kind: try Kind.all.first_where(kind => kind.code == bytes[1]),
    client: try bytes.be32(2),
    words: [try bytes.be64(6), try bytes.be64(14), try bytes.be64(22)],
    tag: try bytes.be64(body_size),
  }
}

fn time_limit(seconds: u64) -> TimeLimit? {
  TimeLimit.of(Duration.from_seconds(try Int.of(seconds)))
}

// The README's table of requests. It says what these bytes ask for, if they're well formed.
spec fn purpose_in(bytes: [u8]) -> Purpose? {
  if bytes.size != 38 or bytes[0] != 1 { return none }
  second = try bytes.be64(14)
  third = try bytes.be64(22)
  match bytes[1] {
    1 if second == 0 and third == 0 => :action(:subscribe)
    2 if second < 1 << 32 => :action(:post(third))
    3 => :action(:acknowledge(second, third))
    4 if second == 0 => :action(:mask(third, none))
    4 if second <= 86_400 => :action(:mask(third, Duration.from_seconds(Int(second))))
    5 if second == 0 => :action(:unmask(third))
    6 if third == 0 => :question(second)
    else => none
  }
}

pub fn parse_request(clients: Clients, bytes: [u8]) -> Request fails Dropped {
  // A request comes only from a datagram that has the tag of the listed client that it names.
  claim if succeeds {
    bytes.size == 38
      and bytes.be32(2) is some(id)
      and clients.get(id) == result.sender
      and bytes.be64(30) == result.sender.tag(bytes[..30])
  }

  // Each of its fields is what the datagram says.
  claim if succeeds {
    purpose_in(bytes) == result.purpose
      and bytes.be32(2) == result.sender.id
      and bytes.be64(6) == result.counter
      and bytes.be64(30) == result.tag
      and (result.purpose is not :action(:post(_)) or bytes.be64(14) == u64(result.subscriber))
  }

  // Every well-formed request that has its client's tag is taken.
  claim if purpose_in(bytes) is not none
      and bytes.be32(2) is some(id)
      and clients.get(id) is some(client)
      and bytes.be64(30) == client.tag(bytes[..30]) {
    succeeds
  }

  Frame { kind, client, words, tag } = read_frame(bytes) else fail :malformed
  sender = clients.get(client) else fail :unknown_client(client)

  // The tags are compared as whole words, so the time that it takes doesn't say which byte differs.
  if tag != sender.tag(bytes[..body_size]) { fail :wrong_tag(client) }

  [counter, subject, bits] = words
  purpose: Purpose = match kind {
    :subscribe if subject == 0 and bits == 0 => :action(:subscribe)
    :post => :action(:post(bits))
    :acknowledge => :action(:acknowledge(subject, bits))
    :mask if subject == 0 => :action(:mask(bits, none))
    :mask => :action(:mask(bits, time_limit(subject) else fail :malformed))
    :unmask if subject == 0 => :action(:unmask(bits))
    :question if bits == 0 => :question(subject)
    :subscribe | :unmask | :question | :reply | :notice | :report => fail :malformed
  }

  // A post names its subscriber. Every other request is about the sender's own mailbox.
  subscriber = if kind is :post { ClientId.of(subject) else fail :malformed } else { client }
  Request { sender, counter, subscriber, purpose, tag }
}

// True if the bytes are a whole datagram from the server, with the tag of the client that it's for.
pub spec fn is_datagram(bytes: [u8], kind: u8, recipient: Client, words: [u64; 3]) -> Bool {
  bytes.size == 38
    and bytes[0] == 1
    and bytes[1] == kind
    and bytes.be32(2) == recipient.id
    and bytes.be64(6) == words[0]
    and bytes.be64(14) == words[1]
    and bytes.be64(22) == words[2]
    and bytes.be64(30) == recipient.tag(bytes[..30])
}

fn encode(kind: Kind, recipient: Client, words: [u64; 3]) -> List<u8> {
  claim is_datagram(result, kind.code, recipient, words)

  var bytes: List<u8> = [version, kind.code]
  bytes.put_be32(recipient.id)
  for word in words { bytes.put_be64(word) }
  bytes.put_be64(recipient.tag(bytes))
  bytes
}

// A reply quotes its request's tag, so it can't be mistaken for the reply to any other.
pub fn encode_reply(request: Request, refusal: Refusal?) -> List<u8> {
  spec outcome_said = result.be64(14) else 0
  spec detail_said = if refusal is some(:old_counter(latest)) { latest } else { 0 }
  claim is_datagram(result, 129, request.sender, [request.tag, outcome_said, detail_said])

  // A refusal is never reported as an acceptance.
  claim (result.be64(14) == 0) == (refusal is none)

  (outcome, detail): (u64, u64) = match refusal {
    none => (0, 0)
    some(:try_again) => (1, 0)
    some(:forbidden) => (2, 0)
    some(:unknown_subscriber) => (3, 0)
    some(:old_counter(latest)) => (4, latest)
    some(:future_sequence) => (5, 0)
  }

  encode(:reply, request.sender, [request.tag, outcome, detail])
}

pub fn encode_notice(subscriber: Client, notice: Notice) -> List<u8> {
  claim is_datagram(result, 130, subscriber, [notice.sequence, notice.bits, notice.masked])

  encode(:notice, subscriber, [notice.sequence, notice.bits, notice.masked])
}

pub data Overdue { subscriber: ClientId, bits: Bits }

pub fn encode_report(question: Request, overdue: Overdue?) -> List<u8> {
  spec said = overdue else Overdue { subscriber: 0, bits: 0 }
  claim is_datagram(result, 131, question.sender, [question.tag, u64(said.subscriber), said.bits])

  encode(:report, question.sender, match overdue {
    some(Overdue { subscriber, bits }) => [question.tag, u64(subscriber), bits]
    none => [question.tag, 0, 0]
  })
}

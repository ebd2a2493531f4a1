// Clients for the scenario tests. They build and read datagrams without the server's code.
import net
import siphash
import server/scenarios { udp_connect_to, udp_listen_at, write_bytes }
import ./client_lists { ClientList }
import ./main

// Creates the data, and restarts without `--new`, which the scene's own starts would repeat.
pub fn with_server(scene: fn()) {
  scenarios.run(
    main.main,
    settings: ["--listen", "127.0.0.1:8090", "--clients", "clients.json", "--new"],
    files: [("clients.json", ClientList().bytes())],
    () => {
      scenarios.start(["--listen", "127.0.0.1:8090", "--clients", "clients.json"])
      scene()
    },
  )
}

// The outcomes of a request.
pub const accepted: u64 = 0
pub const try_again: u64 = 1
pub const forbidden: u64 = 2
pub const unknown_subscriber: u64 = 3
pub const old_counter: u64 = 4
pub const future_sequence: u64 = 5

pub table Kind | code: u8 {
  subscribe    | 1
  post         | 2
  acknowledge  | 3
  mask         | 4
  unmask       | 5
  question     | 6
  reply        | 129
  notice       | 130
  report       | 131
}

// What a well-formed request says, apart from its sender and its counter.
pub type Message =
  | subscribe
  | post(to: u64, bits: u64)
  | acknowledge(sequence: u64, bits: u64)
  | mask(bits: u64)
  | mask_for(bits: u64, seconds: u64)
  | unmask(bits: u64)
  | question(from: u64)

// `address` names the agent's socket. Each byte of its secret is its id, unless a test changes it.
pub data Agent { id: u8, address: Text, secret: [u8; 16], counter: u64 = 0 }

pub fn Agent.new(id: u8, address: Str) -> Agent {
  udp_connect_to(address, 8090)
  Agent { id, address, secret: [id; 16] }
}

// An agent whose socket is at this port of 127.0.0.1.
pub fn Agent.at(id: u8, port: net.Port) -> Agent {
  address = "port {port}"
  udp_listen_at(address, port)
  Agent(id, address)
}

// Builds any datagram, whether or not it's well formed.
pub fn Agent.datagram(self, kind: Kind, words: [u64; 3]) -> List<u8> {
  var bytes: List<u8> = [1, kind.code, 0, 0, 0, @id]
  for word in words { bytes.put_be64(word) }
  bytes.put_be64(siphash.siphash(@secret, bytes))
  bytes
}

pub fn Agent.numbered(self, counter: u64, message: Message) -> List<u8> {
  match message {
    :subscribe => @datagram(:subscribe, [counter, 0, 0])
    :post(to, bits) => @datagram(:post, [counter, to, bits])
    :acknowledge(sequence, bits) => @datagram(:acknowledge, [counter, sequence, bits])
    :mask(bits) => @datagram(:mask, [counter, 0, bits])
    :mask_for(bits, seconds) => @datagram(:mask, [counter, seconds, bits])
    :unmask(bits) => @datagram(:unmask, [counter, 0, bits])
    :question(from) => @datagram(:question, [counter, from, 0])
  }
}

// Builds a request that has the next counter.
pub fn Agent.request(edit self, message: Message) -> List<u8> {
  @counter += 1
  @numbered(@counter, message)
}

fn word(bytes: [u8], index: Int) -> u64 {
  bytes.be64(6 + 8 * index) else panic("a datagram has three words and a tag")
}

// Sends the bytes, unless they're empty, and returns the next datagram's kind and words.
fn Agent.exchange(self, bytes: [u8], limit: Duration) -> (Kind, [u64; 3])? {
  received = write_bytes(@address, bytes, limit).bytes()
  if received.is_empty() { return none }
  words = [word(received, 0), word(received, 1), word(received, 2)]
  kind = Kind.all.first_where(it => it.code == received[1]) else panic("there's no such kind")
  expect received == @datagram(kind, words)
  (kind, words)
}

// Returns the reply's outcome and detail, or none if there's no reply.
pub fn Agent.reply_for(self, request: [u8]) -> (u64, u64)? {
  (kind, words) = try @exchange(request, 5s)
  expect kind is :reply and words[0] == word(request, 3)
  (words[1], words[2])
}

pub fn Agent.send(self, request: [u8]) -> u64? {
  @reply_for(request).map(((outcome, _)) => outcome)
}

pub fn Agent.post(edit self, subscriber: u64, bits: u64) -> u64? {
  @send(@request(:post(subscriber, bits)))
}

pub fn Agent.subscribe(edit self) -> u64? { @send(@request(:subscribe)) }

pub fn Agent.acknowledge(edit self, sequence: u64, bits: u64) -> u64? {
  @send(@request(:acknowledge(sequence, bits)))
}

pub fn Agent.mask(edit self, bits: u64, seconds: u64 = 0) -> u64? {
  @send(@request(:mask_for(bits, seconds)))
}

pub fn Agent.unmask(edit self, bits: u64) -> u64? { @send(@request(:unmask(bits))) }

// Returns the subscriber and the bits in the question's report, or none if there's no answer.
pub fn Agent.report_for(self, question: [u8]) -> (u64, u64)? {
  (kind, words) = try @exchange(question, 5s)
  expect kind is :report and words[0] == word(question, 3)
  (words[1], words[2])
}

pub fn Agent.overdue(self, from: u64) -> (u64, u64)? { @report_for(@numbered(0, :question(from))) }

// Returns the next notice's sequence, bits and masked bits, or none if it doesn't come in time.
pub fn Agent.whole_notice(self, limit: Duration = 50ms) -> [u64; 3]? {
  (kind, words) = try @exchange([], limit)
  expect kind is :notice
  words
}

pub fn Agent.notice(self, limit: Duration = 50ms) -> (u64, u64)? {
  @whole_notice(limit).map(words => (words[0], words[1]))
}

pub fn Agent.notices_waiting(self) -> List<[u64; 3]> {
  var notices = List<[u64; 3]>()
  while @whole_notice() is some(notice) { notices.push(notice) }
  notices
}

// A request's outcome, and the notices that arrived on each side of its first reply.
pub data Heard { outcome: u64? = none, before: List<[u64; 3]> = [], after: List<[u64; 3]> = [] }

// Sends a request, and listens until things go quiet.
pub fn Agent.send_and_record(self, request: [u8]) -> Heard {
  var heard = Heard {}
  var next = @exchange(request, 5s)
  while next is some((kind, words)) {
    if kind is :notice {
      if heard.outcome is none { heard.before.push(words) } else { heard.after.push(words) }
    } else if words[0] == word(request, 3) {
      heard.outcome = words[1]
    }

    next = @exchange([], if heard.outcome is none { 900ms } else { 50ms })
  }

  heard
}

// Sends a request, and returns its outcome with all the notices that came before things went quiet.
pub fn Agent.send_and_listen(self, request: [u8]) -> (u64?, List<[u64; 3]>) {
  heard = @send_and_record(request)
  (heard.outcome, heard.before + heard.after)
}

// Makes a request that has to be accepted, and returns the latest notice once things are quiet.
pub fn Agent.notice_after(edit self, message: Message) -> [u64; 3]? {
  (outcome, notices) = @send_and_listen(@request(message))
  expect outcome == accepted
  notices.last()
}

// Valid lists of clients for the tests. They're written without the server's code.
import codec
import json { Json }
import server/scenarios { write_file }

pub data Escalate { to: Int, bit: Int, after: Int }
pub data Entry { id: Int, secret: Text, address: Text? = none, escalate: Escalate? = none }
pub data ClientList { subscribers: List<Entry>, publishers: List<Entry> }

pub ClientList is Json

// Each byte of a client's secret is the lowest byte of its id, unless a test changes it.
pub fn ClientList.new(subscribers: [Int] = [1, 2], publishers: [Int] = [100, 101]) -> ClientList {
  ClientList { subscribers: entries(subscribers), publishers: entries(publishers) }
}

fn entries(ids: [Int]) -> List<Entry> {
  ids.map(id => Entry { id, secret: codec.hex([u8.wrap(id); 16]) })
}

fn ClientList.entry(self, id: Int) -> edit Entry {
  @subscribers.first_where(it => it.id == id)
    else @publishers.first_where(it => it.id == id)
    else panic("client {id} isn't listed")
}

pub fn ClientList.with_secret(take self, id: Int, secret: [u8; 16]) -> ClientList {
  @entry(id).secret = codec.hex(secret)
  self
}

pub fn ClientList.with_address(take self, id: Int, address: Str) -> ClientList {
  @entry(id).address = address
  self
}

pub fn ClientList.with_escalate(take self, id: Int, escalate: Escalate) -> ClientList {
  @entry(id).escalate = escalate
  self
}

pub fn ClientList.bytes(self) -> List<u8> { json.encode(self).into_bytes() }

// The server reads it at its next start.
pub fn ClientList.write(self) { write_file("clients.json", @bytes()) }

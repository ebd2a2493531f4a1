// One subscriber's alarms, and the rules for how they change. Nothing here waits or uses a port.
import server/store

// A set of alarm channels, in which bit k stands for channel k.
pub type Bits = u64
pub type Sequence = u64

pub type Mailbox { pub readonly sequence: Sequence = 0, pub readonly pending: Bits = 0 }

pub Mailbox is store.Row

pub fn Mailbox.new() -> Mailbox { Mailbox {} }

// What the subscriber is told. It changes only when the sequence does.
pub data Notice { sequence: Sequence, bits: Bits }

pub fn Mailbox.notice(self) -> Notice { Notice { sequence: @sequence, bits: @pending } }

// A bit that's already pending counts as a new event too, so it also advances the sequence.
pub fn Mailbox.post(edit self, bits: Bits) {
  if bits == 0 { return }
  @pending |= bits
  @sequence += 1
}

// One subscriber's alarms, and the rules for how they change. Nothing here waits or uses a port.
import masks
import server/store

// A set of alarm channels, in which bit k stands for channel k.
pub type Bits = u64
pub type Sequence = u64

pub type Mailbox {
  pub readonly sequence: Sequence = 0,
  pub readonly pending: Bits = 0,

  // For each pending bit, the first sequence whose notice shows its latest post.
  shown_since: [Sequence; 64] = [0; 64],
}

pub Mailbox is store.Row

pub fn Mailbox.new() -> Mailbox { Mailbox {} }

// What the subscriber is told. It changes only when the sequence does.
pub data Notice { sequence: Sequence, bits: Bits }

pub fn Mailbox.notice(self) -> Notice { Notice { sequence: @sequence, bits: @pending } }

// A bit that's already pending counts as a new event too, so it also advances the sequence.
pub fn Mailbox.post(edit self, bits: Bits) {
  if bits == 0 { return }
  @pending |= bits
  @announce(bits)
}

// Clears those of the bits that haven't been posted again since the quoted sequence. Returns false,
// and changes nothing, if there hasn't been such a sequence yet.
pub fn Mailbox.acknowledge(edit self, quoted: Sequence, bits: Bits) -> Bool {
  if quoted > @sequence { return false }
  seen = masks.bitmask_x64(k => @shown_since[k] <= quoted)
  cleared = bits & @pending & seen
  if cleared != 0 {
    @pending &= ~cleared
    @sequence += 1
  }

  true
}

// Starts a new sequence, before which no acknowledgement can clear these bits.
fn Mailbox.announce(edit self, bits: Bits) {
  @sequence += 1
  for k in 0..64 {
    if (bits >> k) & 1 == 1 { @shown_since[k] = @sequence }
  }
}

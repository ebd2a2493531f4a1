// One subscriber's alarms, and the rules for how they change. Nothing here waits or uses a port.
part histories

import masks
import server/store

pub type Channel = Int where 0 <= it < 64

// A set of alarm channels, in which bit k stands for channel k.
pub type Bits = u64
pub type Sequence = u64

// How long a mask is for. A mailbox has no clock, so it takes an unmask to end one.
pub type TimeLimit = Duration where 1s <= it <= 24h

pub type Action =
  | subscribe
  | post(Bits)
  | acknowledge(Sequence, Bits)
  | mask(Bits, TimeLimit?)
  | unmask(Bits)

pub type Mailbox {
  pub readonly sequence: Sequence = 0,
  pub readonly pending: Bits = 0,
  pub readonly masked: Bits = 0,

  // For each bit that's shown, the sequence at which it was last posted or unmasked.
  shown_since: [Sequence; 64] = [0; 64],
}
  claim every k in 0..64 { @shown_since[k] <= @sequence }

pub Mailbox is store.Row

pub fn Mailbox.new() -> Mailbox { Mailbox {} }

// What the subscriber is told. It changes only when the sequence does.
pub data Notice { sequence: Sequence, bits: Bits, masked: Bits }

pub fn Mailbox.notice(self) -> Notice {
  // A masked bit is never shown, and every other pending bit is.
  claim result.bits & @masked == 0 and result.bits | (@pending & @masked) == @pending
  claim result.sequence == @sequence and result.masked == @masked

  Notice { sequence: @sequence, bits: @pending & ~@masked, masked: @masked }
}

// Returns false, and changes nothing, if it's an acknowledgement of a sequence that's still to
// come.
pub fn Mailbox.perform(edit self, action: Action) -> Bool {
  claim result == not (action is :acknowledge(quoted, _) and quoted > old @sequence)
  claim if action is :subscribe or not result { self == old self }

  // Only a mask or an unmask changes what's masked, and it changes just the bits that it names.
  claim @masked == match action {
    :mask(bits, _) => old @masked | bits
    :unmask(bits) => old @masked & ~bits
    :subscribe | :post(_) | :acknowledge(_, _) => old @masked
  }

  // Only a post raises a bit, and only an acknowledgement clears one, which is never a masked one.
  claim old @pending & old @masked & ~@pending == 0
  claim match action {
    :post(bits) => @pending == old @pending | bits
    :acknowledge(_, bits) =>
      @pending & ~(old @pending) == 0 and old @pending & ~@pending & ~bits == 0
    :subscribe | :mask(_, _) | :unmask(_) => @pending == old @pending
  }

  claim if action is :acknowledge(quoted, bits) and quoted == old @sequence {
    @notice().bits & bits == 0
  }

  // A notice is due when its sequence is new, so nothing may change it without advancing that.
  claim @sequence >= old @sequence
  claim if @sequence == old @sequence { @notice() == (old self).notice() }
  claim if action is :post(bits) and bits & ~@masked != 0 { @sequence > old @sequence }

  // A bit that counts as shown since an earlier sequence was shown before this action too.
  claim every k in 0..64 {
    if has_bit(@pending, k) and not has_bit(@masked, k) and @shown_since[k] <= old @sequence {
      has_bit(old @pending, k)
        and not has_bit(old @masked, k)
        and @shown_since[k] == (old @shown_since)[k]
    }
  }

  match action {
    :subscribe => {}
    :post(bits) => @post(bits)
    :mask(bits, _) => @mask(bits)
    :unmask(bits) => @unmask(bits)
    :acknowledge(quoted, bits) => return @acknowledge(quoted, bits)
  }

  true
}

// This mailbox as it would be after the action, for claims, which can't call `perform`.
pub fn Mailbox.after(self, action: Action) -> Mailbox {
  var mailbox = copy self
  _ = mailbox.perform(action)
  mailbox
}

// A bit that's already pending counts as a new event too. Masked bits wait unannounced.
fn Mailbox.post(edit self, bits: Bits) {
  claim @pending == old @pending | bits and @masked == old @masked

  @pending |= bits
  shown = bits & ~@masked
  if shown != 0 { @announce(shown) }
}

fn Mailbox.mask(edit self, bits: Bits) {
  claim @masked == old @masked | bits and @pending == old @pending

  if bits & ~@masked == 0 { return }
  @masked |= bits
  @sequence += 1
}

// The bits that were waiting count as new, since no notice has shown them while they were masked.
fn Mailbox.unmask(edit self, bits: Bits) {
  claim @masked == old @masked & ~bits and @pending == old @pending

  lifted = bits & @masked
  if lifted == 0 { return }
  @masked &= ~lifted
  @announce(lifted)
}

// Clears those of the bits that have been shown ever since the quoted sequence, with no new post.
// Returns false, and changes nothing, if there hasn't been such a sequence yet.
fn Mailbox.acknowledge(edit self, quoted: Sequence, bits: Bits) -> Bool {
  claim result == (quoted <= old @sequence)
  claim if not result { self == old self }
  claim @masked == old @masked

  // Nothing is added, and nothing is cleared that's masked or wasn't named.
  claim @pending & ~(old @pending) == 0
  claim (old @pending & ~@pending) & (@masked | ~bits) == 0

  // If the sequence is the current one, every named bit that's shown is cleared.
  claim if quoted == old @sequence { @pending & bits & ~@masked == 0 }

  if quoted > @sequence { return false }
  seen = masks.bitmask_x64(k => @shown_since[k] <= quoted)
  cleared = bits & @pending & ~@masked & seen
  if cleared != 0 {
    @pending &= ~cleared
    @sequence += 1
  }

  true
}

// Starts a new sequence, before which no acknowledgement can clear these bits.
fn Mailbox.announce(edit self, bits: Bits) {
  claim @sequence == old @sequence + 1 and @pending == old @pending and @masked == old @masked
  claim every k in 0..64 {
    @shown_since[k] == if has_bit(bits, k) { @sequence } else { (old @shown_since)[k] }
  }

  @sequence += 1
  for k in 0..64 {
    if (bits >> k) & 1 == 1 { @shown_since[k] = @sequence }
  }
}

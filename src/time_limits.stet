// When each of one subscriber's masks runs out. Nothing here uses a port.
import server/store
import ./mailbox { Bits }

// The bits that one mask gave a time limit, less those since unmasked or masked for longer.
data End { bits: Bits, at: Moment }

// A masked bit that's in no end has no limit.
pub type TimeLimits { ends: List<End> = [] }

pub TimeLimits is store.Row

pub fn TimeLimits.new() -> TimeLimits { TimeLimits {} }

// True if this bit has a limit, which is up at that time.
pub spec fn TimeLimits.is_up(self, k: Int, time: Moment) -> Bool {
  any end in @ends { has_bit(end.bits, k) and end.at <= time }
}

// True if these bits run out at `end`, or never if it's none, and every other bit when it did.
pub spec fn TimeLimits.replaces(self, earlier: TimeLimits, bits: Bits, end: Moment?) -> Bool {
  every k in 0..64 {
    every time: Moment {
      @is_up(k, time)
        == if has_bit(bits, k) { end is some(at) and at <= time } else { earlier.is_up(k, time) }
    }
  }
}

// True if every bit but these runs out when it did.
pub spec fn TimeLimits.keeps_all_but(self, earlier: TimeLimits, bits: Bits) -> Bool {
  every k in 0..64 {
    every time: Moment {
      has_bit(bits, k) or @is_up(k, time) == earlier.is_up(k, time)
    }
  }
}

// Gives these bits a mask that runs out at `end`. A bit stays masked while any of its masks lasts,
// so one that's already masked until later, or with no limit, keeps what it has.
pub fn TimeLimits.add_mask(edit self, bits: Bits, end: Moment, already_masked: Bits) {
  masked_for_longer = already_masked & ~@run_out(end)
  @set(bits & ~masked_for_longer, end)
}

// Leaves these bits with no limit, as when they're unmasked, or masked for good.
pub fn TimeLimits.remove(edit self, bits: Bits) {
  claim @replaces(old self, bits, none)

  @set(bits, none)
}

// Makes these bits run out at that time, or never if it's none, whatever limits they had.
fn TimeLimits.set(edit self, bits: Bits, time: Moment?) {
  claim @replaces(old self, bits, time)

  for edit end in @ends { end.bits &= ~bits }
  if time is some(at) { @ends.push(End { bits, at }) }
  @ends.retain(end => end.bits != 0)
}

// The bits whose time is up.
pub fn TimeLimits.run_out(self, now: Moment) -> Bits {
  claim every k in 0..64 { has_bit(result, k) == @is_up(k, now) }

  var bits: Bits = 0
  for end in @ends {
    if end.at <= now { bits |= end.bits }
  }

  bits
}

// When the first bit runs out, or none if no bit has a limit.
pub fn TimeLimits.first_end(self) -> Moment? {
  claim every k in 0..64 {
    every time: Moment {
      if @is_up(k, time) { result is some(first) and first <= time }
    }
  }

  @ends.map(end => end.at).min()
}

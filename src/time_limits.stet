// When each of one subscriber's masks runs out. Nothing here uses a port.
import server/store
import ./mailbox { Bits }

// The bits that one mask gave a time limit, less those that were unmasked or masked again since.
data End { bits: Bits, at: Moment }

// A masked bit that's in no end has no limit.
pub type TimeLimits { ends: List<End> = [] }

pub TimeLimits is store.Row

pub fn TimeLimits.new() -> TimeLimits { TimeLimits {} }

// Has these bits run out at that time, or never if it's none, whatever limits they had.
pub fn TimeLimits.set(edit self, bits: Bits, time: Moment?) {
  for edit end in @ends { end.bits &= ~bits }
  if time is some(at) { @ends.push(End { bits, at }) }
  @ends.retain(end => end.bits != 0)
}

// The bits whose time is up.
pub fn TimeLimits.run_out(self, now: Moment) -> Bits {
  var bits: Bits = 0
  for end in @ends {
    if end.at <= now { bits |= end.bits }
  }

  bits
}

// When the first bit runs out, or none if no bit has a limit.
pub fn TimeLimits.first_end(self) -> Moment? { @ends.map(end => end.at).min() }

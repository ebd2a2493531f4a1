// How long each of one subscriber's alarms has waited. An alarm waits while its mailbox shows it,
// so the functions here are told which bits are shown. Nothing here uses a port.
import server/store
import ./mailbox { Bits, Channel, Sequence }

// This is before any time that a clock can show.
const long_ago = Moment.from_seconds(-500_000_000_000)

// The waits that one post or unmask began. No two starts have the same sequence of the mailbox.
data Start { bits: Bits, sequence: Sequence, at: Moment }

// A shown bit that's in no start was saved before waits were kept, and has waited since long ago.
pub type Waits {
  starts: List<Start> = [],

  // The bits whose present waits have been escalated. Each stays here until its wait ends.
  pub readonly escalated: Bits = 0,
}

pub Waits is store.Row

pub fn Waits.new() -> Waits { Waits {} }

// True if the wait for this bit, if it's shown, has lasted for this long.
pub spec fn Waits.has_lasted(self, k: Int, after: Duration, now: Moment) -> Bool {
  every start in @starts {
    if has_bit(start.bits, k) { now - start.at >= after }
  }
}

// True if each bit that's still shown has the wait that it had, and each that's newly shown has one
// that starts now and hasn't been escalated.
pub spec fn Waits.follows(self, earlier: Waits, was_shown: Bits, shown: Bits, now: Moment) -> Bool {
  @escalated & shown == earlier.escalated & was_shown & shown and every k in 0..64 {
    every after: Duration {
      every time: Moment {
        if has_bit(shown, k) {
          @has_lasted(k, after, time)
            == if has_bit(was_shown, k) {
              earlier.has_lasted(k, after, time)
            } else {
              time - now >= after
            }
        }
      }
    }
  }
}

// Starts a wait for each bit that's newly shown, and ends those of the bits that no longer are.
pub fn Waits.follow(edit self, was_shown: Bits, shown: Bits, sequence: Sequence, now: Moment) {
  claim @follows(old self, was_shown, shown, now)
  claim @escalated == old @escalated & was_shown & shown

  kept = was_shown & shown
  @escalated &= kept
  for edit start in @starts { start.bits &= kept }
  @starts.retain(start => start.bits != 0)
  if shown != kept {
    @starts.push(Start { bits: shown & ~kept, sequence, at: now })
  }
}

// If the clock has been set back to before a wait's start, that wait counts from now.
pub fn Waits.rewind(edit self, now: Moment) {
  claim @escalated == old @escalated
  claim every k in 0..64 {
    every after: Duration {
      every time: Moment {
        @has_lasted(k, after, time)
          == ((old self).has_lasted(k, after, time) or time - now >= after)
      }
    }
  }

  for edit start in @starts { start.at = min(start.at, now) }
}

// Takes the starts of a rewound copy of these waits. Any wait that has begun since is left alone.
pub fn Waits.rewind_like(edit self, rewound: Waits) {
  claim @escalated == old @escalated

  for edit start in @starts {
    same = rewound.starts.first_where(it => it.sequence == start.sequence) else continue
    start.at = min(start.at, same.at)
  }
}

pub fn Waits.overdue(self, shown: Bits, after: Duration, now: Moment) -> Bits {
  claim result & ~shown == 0
  claim every k in 0..64 {
    has_bit(result, k) == (has_bit(shown, k) and @has_lasted(k, after, now))
  }

  var overdue = shown
  for start in @starts {
    if now - start.at < after { overdue &= ~start.bits }
  }

  overdue
}

// If any overdue wait hasn't been escalated, counts them all as escalated and returns their bits.
pub fn Waits.escalate(edit self, shown: Bits, after: Duration, now: Moment) -> Bits? {
  spec all = (old self).overdue(shown, after, now)
  claim result == if all & ~(old @escalated) == 0 { none } else { some(all) }
  claim @escalated == old @escalated | all and @starts == old @starts

  overdue = @overdue(shown, after, now)
  if overdue & ~@escalated == 0 { return none }
  @escalated |= overdue
  overdue
}

// When the first of these shown bits is overdue, or none if there aren't any.
pub fn Waits.deadline(self, bits: Bits, after: Duration) -> Moment? {
  var first: Moment? = none, unstarted = bits
  for start in @starts {
    if start.bits & bits == 0 { continue }
    first = min(first else start.at + after, start.at + after)
    unstarted &= ~start.bits
  }

  if unstarted == 0 { first } else { long_ago }
}

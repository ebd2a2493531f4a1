// Rules about every run of actions, however long. Each function plays one out from any mailbox, and
// claims that the harm didn't happen. They're here to be proved, and the server doesn't call them.
part of mailbox

// A posted bit stays pending for as long as each acknowledgement quotes a sequence from before it.
pub fn stale_acknowledgements_keep_a_post(
  start: Mailbox,
  bits: Bits,
  later: [Action],
  k: Channel,
) -> Mailbox {
  proved require has_bit(bits, k)
  proved require every action in later {
    if action is :acknowledge(quoted, _) { quoted <= start.sequence }
  }

  claim has_bit(result.pending, k)

  var mailbox = copy start
  _ = mailbox.perform(:post(bits))
  for action in later {
    invariant mailbox.sequence >= start.sequence and has_bit(mailbox.pending, k)
    invariant has_bit(mailbox.masked, k) or mailbox.shown_since[k] > start.sequence

    _ = mailbox.perform(action)
  }

  mailbox
}

// An acknowledgement clears only bits that were in the notice whose sequence it quotes. Returns the
// bits that it cleared.
pub fn only_shown_bits_are_cleared(
  start: Mailbox,
  between: [Action],
  bits: Bits,
  k: Channel,
) -> Bits {
  claim if has_bit(result, k) { has_bit(start.notice().bits, k) }

  var mailbox = copy start
  for action in between {
    invariant mailbox.sequence >= start.sequence
    invariant if has_bit(mailbox.pending, k)
        and not has_bit(mailbox.masked, k)
        and mailbox.shown_since[k] <= start.sequence {
      has_bit(start.pending, k) and not has_bit(start.masked, k)
    }

    _ = mailbox.perform(action)
  }

  before = mailbox.pending
  _ = mailbox.perform(:acknowledge(start.notice().sequence, bits))
  before & ~mailbox.pending
}

// A bit that's masked and pending is shown when it's unmasked, whatever was done in between.
pub fn a_masked_bit_waits(start: Mailbox, between: [Action], bits: Bits, k: Channel) -> Notice {
  proved require has_bit(start.pending, k) and has_bit(start.masked, k) and has_bit(bits, k)
  proved require every action in between {
    if action is :unmask(lifted) { not has_bit(lifted, k) }
  }

  claim has_bit(result.bits, k)

  var mailbox = copy start
  for action in between {
    invariant has_bit(mailbox.pending, k) and has_bit(mailbox.masked, k)

    _ = mailbox.perform(action)
  }

  _ = mailbox.perform(:unmask(bits))
  mailbox.notice()
}

// No notice shows a bit from when it's masked until it's unmasked, whatever is posted.
pub fn a_mask_holds(
  start: Mailbox,
  bits: Bits,
  limit: TimeLimit?,
  later: [Action],
  k: Channel,
) -> Notice {
  proved require has_bit(bits, k)
  proved require every action in later {
    if action is :unmask(lifted) { not has_bit(lifted, k) }
  }

  claim not has_bit(result.bits, k)

  var mailbox = copy start
  _ = mailbox.perform(:mask(bits, limit))
  for action in later {
    invariant has_bit(mailbox.masked, k)

    _ = mailbox.perform(action)
  }

  mailbox.notice()
}

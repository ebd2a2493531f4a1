fn at(seconds: Int) -> Moment { Moment.from_seconds(1_800_000_000 + seconds) }

test "each bit runs out at the moment that its own mask ends" {
  var limits = TimeLimits()
  limits.set(0b010, at(5))
  limits.set(0b001, at(3))
  limits.set(0b100, none)
  expect limits.first_end() == at(3) and limits.run_out(at(3) - 1us) == 0
  expect limits.run_out(at(3)) == 0b001 and limits.run_out(at(1_000_000)) == 0b011
}

test "a new mask can lengthen a bit's time and never shortens it, even if it had no limit" {
  (end, by_two, by_five, by_nine): (Moment, Bits, Bits, Bits) =
    each((at(2), 0b100, 0b101, 0b101), (at(5), 0, 0b101, 0b101), (at(9), 0, 0, 0b101))

  // The lowest bit is masked until 5, the next has no limit, and the third isn't masked.
  var limits = TimeLimits()
  limits.add_mask(0b001, at(5), already_masked: 0b010)
  limits.add_mask(0b111, end, already_masked: 0b011)
  expect [2, 5, 9].map(second => limits.run_out(at(second))) == [by_two, by_five, by_nine]
}

test "`set` changes the ends of just the bits that it's given" {
  (time, by_two, by_five, by_nine): (Moment?, Bits, Bits, Bits) =
    each((at(2), 0b01, 0b11, 0b11), (at(9), 0, 0b10, 0b11), (none, 0, 0b10, 0b10))
  var limits = TimeLimits()
  limits.set(0b11, at(5))
  limits.set(0b01, time)
  expect [2, 5, 9].map(second => limits.run_out(at(second))) == [by_two, by_five, by_nine]
}

type Second = Int where 0 <= it <= 20

test "the first end has come just when something has run out, and old limits don't pile up" (
  masks: List<(u8, Second?)>,
  now: Second,
) {
  var limits = TimeLimits()
  for (bits, second) in masks { limits.set(u64(bits), second.map(it => at(it))) }

  has_come = limits.first_end() is some(first) and first <= at(now)
  expect has_come == (limits.run_out(at(now)) != 0)
  expect limits.ends.size <= 8
}

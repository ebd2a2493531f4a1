fn at(seconds: Int) -> Moment { Moment.from_seconds(1_800_000_000 + seconds) }

test "each alarm is overdue from the moment that its own wait has lasted long enough" {
  var waits = Waits()
  waits.follow(0b00, 0b01, 1, at(0))
  waits.follow(0b01, 0b11, 2, at(2))
  expect waits.overdue(0b11, 3s, at(3) - 1us) == 0
  expect waits.overdue(0b11, 3s, at(3)) == 0b01 and waits.overdue(0b11, 3s, at(5)) == 0b11
  expect waits.deadline(0b11, 3s) == at(3) and waits.deadline(0b10, 3s) == at(5)
  expect waits.deadline(0, 3s) is none
}

test "a bit that's shown again starts a new wait, and leaves the others as they were" {
  var waits = Waits()
  waits.follow(0b00, 0b11, 1, at(0))
  waits.follow(0b11, 0b01, 2, at(1))
  waits.follow(0b01, 0b11, 3, at(5))
  expect waits.overdue(0b11, 3s, at(7)) == 0b01 and waits.overdue(0b11, 3s, at(8)) == 0b11
}

test "an alarm that was saved without a wait is overdue at once, until it's no longer shown" {
  var waits = Waits()
  waits.follow(0b01, 0b11, 2, at(0))
  expect waits.overdue(0b11, 24h, Moment.epoch()) == 0b01
  expect waits.deadline(0b11, 24h) is some(deadline) and deadline < Moment.epoch()

  waits.follow(0b11, 0b10, 3, at(1))
  waits.follow(0b10, 0b11, 4, at(2))
  expect waits.overdue(0b11, 3s, at(4)) == 0b10
}

test "a rewound copy moves only the waits that it had, even if a later one has the same time" {
  var waits = Waits()
  waits.follow(0b000, 0b001, 1, at(0))
  waits.follow(0b001, 0b111, 2, at(60))
  var rewound = copy waits
  rewound.rewind(at(10))

  waits.follow(0b111, 0b011, 3, at(59))
  waits.follow(0b011, 0b111, 4, at(60))
  waits.rewind_like(rewound)
  expect [u64(0b001), 0b010, 0b100].map(bit => waits.deadline(bit, 3s)) == [at(3), at(13), at(63)]
}

type Second = Int where 0 <= it <= 20

test "the deadline has come just when something is overdue, whatever the clock did" (
  changes: List<(u8, Second)>,
  first_shown: u8,
  asked: u8,
  now: Second,
) {
  var waits = Waits(), shown = u64(first_shown)
  for index, (next, second) in changes {
    waits.follow(shown, u64(next), u64(index), at(second))
    shown = u64(next)
  }

  bits = shown & u64(asked)
  has_come = waits.deadline(bits, 3s) is some(deadline) and deadline <= at(now)
  expect has_come == (waits.overdue(bits, 3s, at(now)) != 0)
  expect waits.starts.size <= 8
}

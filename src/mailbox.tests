test "each post adds its bits and advances the sequence, even if they were pending" {
  var mailbox = Mailbox()
  mailbox.post(0b001)
  mailbox.post(0b100)
  mailbox.post(0b100)
  expect mailbox.pending == 0b101 and mailbox.sequence == 3
}

test "a post of no bits changes nothing" {
  var mailbox = Mailbox()
  mailbox.post(0)
  expect mailbox == Mailbox()
}

test "an acknowledgement clears only the bits that it names" {
  var mailbox = Mailbox()
  mailbox.post(0b011)
  expect mailbox.acknowledge(1, 0b101)
  expect mailbox.pending == 0b010 and mailbox.sequence == 2
}

test "a stale acknowledgement clears the older bits, but none that was posted or reposted since" {
  var mailbox = Mailbox()
  mailbox.post(0b011)
  mailbox.post(0b110)
  expect mailbox.acknowledge(1, 0b111)
  expect mailbox.pending == 0b110
}

test "an acknowledgement of a sequence that's still to come is refused" {
  var mailbox = Mailbox()
  mailbox.post(0b1)
  before = copy mailbox
  expect not mailbox.acknowledge(each(2, u64.max_value()), 0b1)
  expect mailbox == before
}

test "a masked bit waits unseen, whether it was posted before the mask or after" {
  var mailbox = Mailbox()
  mailbox.post(0b101)
  mailbox.mask(0b011)
  mailbox.post(0b010)
  expect mailbox.notice() == Notice { sequence: 2, bits: 0b100, masked: 0b011 }

  expect mailbox.acknowledge(2, 0b111)
  mailbox.unmask(0b011)
  expect mailbox.notice() == Notice { sequence: 4, bits: 0b011, masked: 0 }
}

test "an acknowledgement from before a bit was unmasked doesn't clear it" {
  var mailbox = Mailbox()
  mailbox.mask(0b01)
  mailbox.post(0b11)
  seen = mailbox.notice()
  mailbox.unmask(0b11)
  expect mailbox.acknowledge(seen.sequence, 0b11)
  expect mailbox.pending == 0b01
}

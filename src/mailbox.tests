test "each post adds its bits and advances the sequence, even if they were pending" {
  var mailbox = Mailbox()
  mailbox.post(0b001)
  mailbox.post(0b100)
  mailbox.post(0b100)
  expect mailbox.pending == 0b101 and mailbox.sequence == 3
}

test "a post of no bits changes nothing" {
  var mailbox = Mailbox()
  mailbox.post(0)
  expect mailbox == Mailbox()
}

# Notes

## Open questions about the spec
- **May a full socket hold up every subscriber?** Notices come from the listening address, so they all share one socket's send buffer. Linux keeps a datagram for a local host that's switched off in that buffer for some 3 seconds, so a few hundred such hosts with alarms could fill it. Here every send then waits for room, and the operator can raise `net.core.wmem_default`. The alternative is to send from other ports.

## Rules that must always hold
1. A late acknowledgement never clears an alarm that was posted after the sequence that it quotes.
2. I'm never sent an alarm that I've masked.
3. An alarm that I've masked is never lost, and I get it when I unmask it.
4. No alarm disappears until I acknowledge it, even if the server loses power.
5. A datagram whose tag doesn't match changes nothing.
6. A copy of an old datagram can't mask my alarms, clear them or raise them again.
7. A datagram that's dropped or refused never changes where my alarms are sent.
8. My secret never shows in a datagram, the log or the saved data.
9. The server never runs with a list in which another client has my secret.
10. If I have a fixed address, my notices go there and nowhere else, whatever datagrams arrive.

## Other rules
- Each publisher has a secret of its own, and may post to any subscriber.
- An alarm channel is one of a subscriber's 64 bits. A subscriber hears all of them, and masks those that it doesn't want.
- A mask lasts until the subscriber lifts it.
- A masked bit can't be acknowledged, even if it was delivered before it was masked. It's delivered again once it's unmasked.
- A masked bit is "never delivered" from when the server confirms the mask. The network can still bring an earlier notice late.
- A post of a bit that's already pending is a new event, and advances the sequence. Several posts of one bit are cleared by one acknowledgement of the last.
- A post of only masked bits, or any request that changes nothing, doesn't advance the sequence.
- A mask's reply waits for any notice that shows its bits and is still being sent, as when the socket's buffer is full.
- Unmasking a bit counts as posting it, so an acknowledgement from before then doesn't clear it.
- An acknowledgement is accepted even if it clears nothing. The notice that follows says what's left.
- Posts wait for a subscriber that has never subscribed. One that's taken off the list keeps its alarms, and gets them if its id is listed again.
- Counters are kept for each sender, subscriber and secret, so a new secret may start from any counter.
- A refused request uses up its counter, unless the answer is `try_again`. So once the list of clients is corrected, it has to be made again with a higher one.
- `forbidden` and `unknown_subscriber` can start at most 10,000 counters for one sender and secret. After that, a request that would start another gets `try_again`. Requests that are allowed aren't limited.
- A copy of a subscriber's latest request brings no notice and doesn't move its address, unless it's the subscriber's first accepted request since the server started.
- An `address` that's null, or isn't a text, is a bad list of clients. So is an IPv6 address with a zone, or a number with a leading zero in an IPv4 address or a port.
- If the server listens on every interface, the system picks which of its addresses a notice to a fixed address comes from.
- While nothing can be saved, every new request gets `try_again`, even a subscription. Notices still go to the addresses that the server has.
- After the data is restored from a backup, or lost, the operator changes the secrets, since sequences and counters go back with it.
- At most 100 lines about refusals are logged each second, and one more says how many were left out.
- The exit code is 2 for a bad option or list of clients, 3 if the data is in use, 4 if it's damaged, and 1 for any other failure.

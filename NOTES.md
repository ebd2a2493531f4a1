# Notes

## Open questions about the spec
None.

## Rules that must always hold
1. A late acknowledgement never clears an alarm that was posted after the sequence that it quotes.
2. I'm never sent an alarm while any mask of mine covers it.
3. An alarm that I've masked is never lost, and I get it once the last of its masks has ended.
4. No alarm disappears until I acknowledge it, even if the server loses power.
5. A datagram whose tag doesn't match changes nothing.
6. A copy of an old datagram can't mask my alarms, clear them or raise them again. The limit is that a request that got `try_again`, or no reply, can still take effect until a later one from its sender about that subscriber is accepted.
7. A datagram that's dropped or refused never changes where my alarms are sent.
8. My secret never shows in a datagram, the log or the saved data.
9. The server never runs with a list in which another client has my secret.
10. If I have a fixed address, my notices go there and nowhere else, whatever datagrams arrive.
11. An alarm of mine that stays overdue is escalated exactly once, even if the server loses power, and one that isn't overdue never is.
12. A subscriber's question changes nothing, and tells it only of those that it supervises.
13. A mask that I gave a time limit ends by itself once its time is up, even if the server loses power.
14. The server never starts without saved data, unless I tell it that it's new.

## Other rules
- Each publisher has a secret of its own, and may post to any subscriber.
- An alarm channel is one of a subscriber's 64 bits. A subscriber hears all of them, and masks those that it doesn't want.
- A mask lasts until the subscriber unmasks its bits, or its time limit is up. Without a limit it never ends by itself, and masks that were saved before there were limits have none.
- A mask's time counts from when the server carries it out, just before it's saved. A copy of the request doesn't restart it, or bring back a mask that has ended.
- A mask that changes only a time limit doesn't advance the sequence, since the notice is the same.
- A bit whose time is up stays masked until its lift is saved. Until then a new mask, an unmask or setting the clock back to before the end forestalls the lift.
- Setting the clock forward ends a mask sooner, and setting it back afterwards doesn't restore it.
- Masks run out for a subscriber that has no address, or is off the list. A lift uses no counter and moves no address.
- A lift's log line is written once the lift is saved, so a crash or a disk failure just then can leave it out.
- A masked bit can't be acknowledged, even if it was delivered before it was masked. It's delivered again once it's unmasked.
- A masked bit is "never delivered" from when the server confirms the mask. The network can still bring an earlier notice late.
- A post of a bit that's already pending is a new event, and advances the sequence. Several posts of one bit are cleared by one acknowledgement of the last.
- A post of only masked bits, or any request that changes nothing, doesn't advance the sequence.
- A mask's reply waits for any notice that shows its bits and is still being sent, as when the socket's buffer is full.
- Unmasking a bit counts as posting it, so an acknowledgement from before then doesn't clear it.
- An acknowledgement is accepted even if it clears nothing. The notice that follows says what's left.
- Posts wait for a subscriber that has never subscribed. One that's taken off the list keeps its alarms, and gets them if its id is listed again.
- Counters are kept for each sender, subscriber and secret, so a new secret may start from any counter.
- A refused request uses up its counter, unless the answer is `try_again`. So once the list of clients is corrected, it has to be made again with a higher one.
- `forbidden` and `unknown_subscriber` can start at most 10,000 counters for one sender and secret. After that, a request that would start another gets `try_again`. Requests that are allowed aren't limited.
- A copy of a subscriber's latest request brings no notice and doesn't move its address, unless it's the subscriber's first accepted request since the server started.
- An `address` that's null, or isn't a text, is a bad list of clients. So is an IPv6 address with a zone, or a number with a leading zero in an IPv4 address or a port.
- The notice of only masked bits that's sent at startup isn't sent again, even if that send fails.
- If the server listens on every interface, the system picks which of its addresses a notice to a fixed address comes from.
- A full socket may hold up every subscriber, since all notices share its send buffer. A few hundred local hosts that are switched off and have alarms could fill it, and the operator can raise `net.core.wmem_default`.
- While nothing can be saved, every new request gets `try_again`, even a subscription. Subscribers' questions are still answered, and notices still go to the addresses that the server has.
- An `escalate` has just `to`, `bit` and `after`, each written as an integer. One that's null, has another field, or has a number such as 3.0 or "3" is a bad list of clients. A repeated name is refused as bad JSON, by its line and not its client.
- An alarm waits while its bit is pending and unmasked. Only clearing or masking it ends the wait, and each wait is escalated at most once, whatever the list says later.
- Waits go on for a subscriber that has no supervisor, or is off the list. An alarm that was saved before waits were kept is overdue at once.
- Each subscriber's escalation is a post of its own, even if several share a supervisor and a bit. Its log line has all the bits that are then overdue, including any that were escalated earlier. It's written once the post is saved, so a crash or a disk failure just then can leave it out.
- If the clock is set back to before a wait's start, the wait counts from when the server sees that. If the server is down then, or stops before it can save the new start, that's when it next starts.
- Being overdue follows the clock and the list, so an alarm can stop being overdue if the clock is set back or `after` is raised. It isn't escalated a second time.
- A publisher's question is refused just as its subscription would be. So word 1 is used up as a counter, and the answer is `try_again` while nothing can be saved.
- A question whose word 3 isn't 0 is malformed.
- A folder holds saved data once a start with `--new` has begun to write its tables, even if that start then fails, as on a port that's in use, or nothing is ever posted. Damaged data counts too, so `--new` refuses it. Journal files that are both empty don't count, and nor do other files.
- The first start on data from a version without waits or time limits has to write to the disk, and fails if that's full.
- After the data is restored from a backup, or lost, the operator changes the secrets, since sequences and counters go back with it.
- At most 100 lines about refusals are logged each second, and one more says how many were left out.
- The exit code is 2 for a bad option or list of clients, 3 if the data is in use, 4 if it's damaged, and 1 for any other failure.

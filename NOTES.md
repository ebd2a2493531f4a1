# Notes

## Open questions about the spec
None.

## Rules that must always hold
1. A late acknowledgement never clears an alarm that was posted after the sequence that it quotes.
2. I'm never sent an alarm while any mask of mine covers it.
3. An alarm that I've masked is never lost, and I get it once the last of its masks has ended.
4. No alarm disappears until I acknowledge it, even if the server loses power.
5. A datagram whose tag doesn't match changes nothing.
6. A copy of an old datagram can't mask my alarms, clear them or raise them again. The limit is that a request that got `try_again`, or no reply, can still take effect until a later one from its sender about that subscriber is accepted.
7. A datagram that's dropped or refused never changes where my alarms are sent.
8. My secret never shows in a datagram, the log or the saved data.
9. The server never runs with a list in which another client has my secret.
10. If I have a fixed address, my notices go there and nowhere else, whatever datagrams arrive.
11. An alarm of mine that stays overdue is escalated exactly once, even if the server loses power, and one that isn't overdue never is.
12. A subscriber's question changes nothing, and tells it only of those that it supervises.
13. A mask that I gave a time limit ends by itself once its time is up, even if the server loses power.
14. The server never starts without saved data, unless I tell it that it's new.

## Other rules
### Alarms and masks
- The sequence advances when the notice changes, and at each post of an unmasked bit, even one that's already pending. Nothing else advances it, so a post of only masked bits doesn't, and nor does a mask that changes only a time limit.
- An acknowledgement of a bit's last post clears all of its posts. One that clears nothing is still accepted.
- A masked bit can't be acknowledged, even if it was delivered before it was masked. Unmasking it counts as posting it, so it's delivered again, and an acknowledgement from before then doesn't clear it.
- A masked bit is "never delivered" from when the server confirms the mask. So a mask's reply waits for any notice that shows its bits and is still being sent.
- A bit whose time is up stays masked until its lift is saved. Until then a new mask, an unmask or setting the clock back to before the end forestalls the lift, and afterwards setting it back doesn't restore the mask.
- One subscriber's masks that run out together may share a lift. A lift uses no counter and moves no address.
- A subscriber's alarms are kept, its waits go on and its masks run out even if it has never subscribed, has no supervisor or is off the list. It gets its alarms if its id is listed again.

### Escalations
- Being overdue follows the present clock and list, even for a wait that's under way. So an alarm can stop being overdue if the clock is set back or `after` is raised, but its wait is never escalated a second time.
- Each subscriber's escalation is a post of its own, even if several share a supervisor and a bit.
- If the clock is set back to before a wait's start, the wait counts from when the server sees that. If the server is down then, or stops before it can save the new start, that's when it next starts.

### Counters and refusals
- Counters are kept for each sender, subscriber and secret, so a new secret may start from any counter.
- A refused request uses up its counter, unless the answer is `try_again`. So once the list of clients is corrected, it has to be made again with a higher one. A publisher's question is refused just as its subscription would be, with word 1 as its counter.
- `forbidden` and `unknown_subscriber` can start at most 10,000 counters for one sender and secret. After that, a request that would start another gets `try_again`. Requests that are allowed aren't limited.

### Notices
- A copy of a subscriber's latest request brings no notice and doesn't move its address, unless it's the subscriber's first accepted request since the server started.
- The notice of only masked bits that's sent at startup isn't sent again, even if that send fails.
- A notice comes from the address that the server listens on. If that's every interface, the system picks the one for a fixed address.

### Starting
- An `address` has to be a text, with no IPv6 zone, and no leading zero in an IPv4 number or a port. An `escalate` has to have just `to`, `bit` and `after`, each written as an integer, so not as 3.0 or "3". Neither may be null. A repeated name is refused as bad JSON, by its line and not its client.
- A folder holds saved data once a start with `--new` has begun to write its tables, even if that start then fails, as on a port that's in use, or nothing is ever posted. Damaged data counts too, so `--new` refuses it. Journal files that are both empty don't count, and nor do other files.

### The log
- A lift's line has the subscriber's id and the bits. An escalation's has both ids and all the bits that are then overdue, including any that were escalated earlier.
- At most 100 lines about refusals are logged each second, and one more says how many were left out.

### The demo client
- It sends the same bytes up to five times, two seconds apart, while it gets `try_again` or no reply. If it has no final answer then, it says that the request may still take effect, unless that's a question, and exits with 1.
- If an accepted request brings no notice within two seconds, as for a subscriber with a fixed address, it prints `accepted`.
- A bad argument gets a message and exit code 1, and nothing is sent. An IPv6 server is written as `[::1]:9000`.

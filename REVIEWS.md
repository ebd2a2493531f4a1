# Reviews

## 2027-01-07, at c45eaa9
No bug was found in the server, and one small one in the demo client.

### Bug
**The demo client crashes for a subscriber that has a fixed address, after its request was carried out.**
- **Input:** start the server with a copy of demo/clients.json in which subscriber 1 has `"address": "127.0.0.1:9100"`. The ticket's cases give it a fixed address too. Run `demo/client.py 127.0.0.1:9000 1 mask 5 7 for 3600`.
- **Right answer:** it says that the mask was accepted, and exits with 0. The server replied `accepted`, and README.md says that such a subscriber's requests are carried out wherever they come from.
- **What it did:** after two seconds it printed a traceback that ends in `TimeoutError: timed out`, and exited with 1. Bits 5 and 7 were masked, so the user takes a mask that's in force for one that failed. `unmask`, `ack` and `subscribe` end in the same way.

### For the owner to decide
Each of these was seen and could hurt a user, but is documented or is the store's way of starting.
1. **Masking a bit again replaces its limit** (the open question in NOTES.md). Bit 5 was masked for 2 seconds, and then bits 5 and 6 with 0. An alarm on bit 5 was then neither delivered nor escalated, which is the harm that the ticket is about. In the other direction, a mask for 1 second ended one that had no limit.
2. **A journal that's cut short after a crash loses confirmed alarms, and the server still starts.** After 40 accepted posts and a `kill -9`, data/state.1 was cut at the end of a line halfway through. The server came up with 24 alarms at sequence 24, and logged no warning. A cut within a line is logged, and it starts then too. After a clean stop, a cut gives exit code 4. A power failure alone shouldn't do this, but a partial copy of the folder would.
3. **After a restart, one old datagram diverts a subscriber that has no fixed address.** A copy of its latest request, which had long been answered, was sent from another socket. The next alarm went there, and not to the subscriber. The eavesdropper has no race to win.
4. **A mask that was answered `try_again` can take effect later.** It was made while writes failed, and not sent again. A stranger's copy was accepted once they worked, and masked a pending alarm. That's possible until the subscriber's next request is saved, and the demo client gives up at `try_again`.
5. **A full socket holds up lifts, and not just their notices.** Every send was made to wait, by fault injection, while 1,500 masks ran out at 300 a second. Four seconds after the last had run out, 445 weren't lifted. All were four seconds later, once sends had timed out. With 500 masks, all were lifted by the first look, a second after the last ran out.
6. **A clock that's wrong at startup ends masks early.** The server started with its clock in 1970, as on a machine with no clock battery, and took a mask for an hour. When the clock was corrected a second later, the mask was lifted and a one-second-old alarm was escalated. Setting the clock back by 2 seconds made a mask last 2 seconds longer, as README.md says.

### What was tried
All of it was with the built server, and a separate client in Python.
- **The ticket's seven cases,** with the previous version's own data after a kill and after a clean stop. A limit on file size stood in for a full disk.
- **Edges:** limits from 86400 to 2^64 − 1, 64 masks with limits on one subscriber, ids 0 and 2^32 − 1, datagrams of 0 to 65,507 bytes, IPv4 and IPv6 addresses, and about 20 odd lists of clients. No message quoted a secret.
- **A model:** 30 subscribers at once made 21,000 random posts, masks, unmasks, acknowledgements and pauses, through 30 kills and spells of failing writes. No alarm was lost, and no lift was early or late.
- **The clock that the server sees** was set back by 2 seconds, by 400 days and to 1970, forward by 20 and 200 years, and then put right.
- **The disk:** syncs that take 300 ms, each data file removed, emptied, halved or changed by one bit, and the folder replaced while in use.
- **Load:** 900 masks that ran out together were lifted in 0.12 s, and 100,000 in 9 s, each with its log line. With 100,000 subscribers, floods of about 300,000 forgeries, copies or questions a second delayed no lift or escalation. The flood of copies did delay resends by about 9 seconds.

Not tried: a real power failure, and any network but loopback.

# Reviews

## 2027-01-07, at c45eaa9
No bug was found in the server, and one small one in the demo client.

### Bug
**The demo client crashes for a subscriber that has a fixed address, after its request was carried out.**
- **Input:** start the server with a copy of demo/clients.json in which subscriber 1 has `"address": "127.0.0.1:9100"`. The ticket's cases give it a fixed address too. Run `demo/client.py 127.0.0.1:9000 1 mask 5 7 for 3600`.
- **Right answer:** it says that the mask was accepted, and exits with 0. The server replied `accepted`, and README.md says that such a subscriber's requests are carried out wherever they come from.
- **What it did:** after two seconds it printed a traceback that ends in `TimeoutError: timed out`, and exited with 1. Bits 5 and 7 were masked, so the user takes a mask that's in force for one that failed. `unmask`, `ack` and `subscribe` end in the same way.

### For the owner to decide
Each of these was seen and could hurt a user, but is documented or is the store's way of starting.
1. **Masking a bit again replaces its limit** (the open question in NOTES.md). Bit 5 was masked for 2 seconds, and then bits 5 and 6 with 0. An alarm on bit 5 was then neither delivered nor escalated, which is the harm that the ticket is about. In the other direction, a mask for 1 second ended one that had no limit.
2. **A journal that's cut short after a crash loses confirmed alarms, and the server still starts.** After 40 accepted posts and a `kill -9`, data/state.1 was cut at the end of a line halfway through. The server came up with 24 alarms at sequence 24, and logged no warning. A cut within a line is logged, and it starts then too. After a clean stop, a cut gives exit code 4. A power failure alone shouldn't do this, but a partial copy of the folder would.
3. **After a restart, one old datagram diverts a subscriber that has no fixed address.** A copy of its latest request, which had long been answered, was sent from another socket. The next alarm went there, and not to the subscriber. The eavesdropper has no race to win.
4. **A mask that was answered `try_again` can take effect later.** It was made while writes failed, and not sent again. A stranger's copy was accepted once they worked, and masked a pending alarm. That's possible until the subscriber's next request is saved, and the demo client gives up at `try_again`.
5. **A full socket holds up lifts, and not just their notices.** Every send was made to wait, by fault injection, while 1,500 masks ran out at 300 a second. Four seconds after the last had run out, 445 weren't lifted. All were four seconds later, once sends had timed out. With 500 masks, all were lifted by the first look, a second after the last ran out.
6. **A clock that's wrong at startup ends masks early.** The server started with its clock in 1970, as on a machine with no clock battery, and took a mask for an hour. When the clock was corrected a second later, the mask was lifted and a one-second-old alarm was escalated. Setting the clock back by 2 seconds made a mask last 2 seconds longer, as README.md says.

### What was tried
All of it was with the built server, and a separate client in Python.
- **The ticket's seven cases,** with the previous version's own data after a kill and after a clean stop. A limit on file size stood in for a full disk.
- **Edges:** limits from 86400 to 2^64 − 1, 64 masks with limits on one subscriber, ids 0 and 2^32 − 1, datagrams of 0 to 65,507 bytes, IPv4 and IPv6 addresses, and about 20 odd lists of clients. No message quoted a secret.
- **A model:** 30 subscribers at once made 21,000 random posts, masks, unmasks, acknowledgements and pauses, through 30 kills and spells of failing writes. No alarm was lost, and no lift was early or late.
- **The clock that the server sees** was set back by 2 seconds, by 400 days and to 1970, forward by 20 and 200 years, and then put right.
- **The disk:** syncs that take 300 ms, each data file removed, emptied, halved or changed by one bit, and the folder replaced while in use.
- **Load:** 900 masks that ran out together were lifted in 0.12 s, and 100,000 in 9 s, each with its log line. With 100,000 subscribers, floods of about 300,000 forgeries, copies or questions a second delayed no lift or escalation. The flood of copies did delay resends by about 9 seconds.

Not tried: a real power failure, and any network but loopback.

## 2027-01-07, second review, at b4c4d62
No new bug was found. The code is the same as in the review above, so its bug and its six risks are still open.

### For the owner to decide
Each of these was seen and could hurt a user, but is documented or is the store's or the server library's way of working. The disk's faults were injected.
1. **After a restart on a disk that has filled up, lifts and posts can be held up long after there's room.** This is the ticket's case 5, except that a write had run out of room before the kill. Subscriber 1 masked bit 5 for 3 seconds, bit 5 was posted, and it subscribed until it got `try_again`. The server was killed, and started with the disk still full. If it then logs "nothing can be written until the copy is made", which not every run did, it tries again after 8 seconds, then 16, and then every 32.
   - With room made 25 seconds after the start, the lift came 31 seconds later, and every post until then got `try_again`. README.md says that a lift "is made once it can be", and gives no such delay.
   - It also needs room for a whole copy of the data. With 3,000 subscribers and 300 KB freed, the mask still wasn't lifted after 70 seconds. The log says how much to free.
2. **On a full disk that refuses overwrites too, the server doesn't start.** A copy-on-write file system can do that. With every write failing for lack of room, a start after a kill exited with 1, and a pending alarm wasn't sent. README.md says that it's sent "even if the disk is full", which held whenever blocks that were already written could be overwritten.
3. **A mistyped `--data` starts an empty server, on which old datagrams work again.** A stranger's copy of an old acknowledgement then cleared a new alarm. README.md warns about starting without the data, but this does it by accident, with only a warning in the log. `DATA_THERE=1` makes the server refuse to start, and README.md doesn't mention it.
4. **An id that's given to new equipment inherits the old masks.** Subscriber 1 masked bit 5 with no limit, was taken off the list, and was listed again with a new secret and a fixed address. A post of bit 5 was accepted, and was neither delivered nor escalated. No notice was sent at all, so an agent that only listens never learns of the mask.
5. **A disk that hangs stops questions too.** With a sync held for 25 seconds, and 200 subscribers each repeating a request once a second, a supervisor's questions went unanswered from the sixth second. Resends went on, and questions were answered again once the sync had returned.
6. **A lift or an escalation can be missing from the log.** While nothing read standard error, 900 masks were lifted and their notices sent, but none was logged. One later line counted those that were dropped. In the model below, 20 of 1,799 escalations had no line, as NOTES.md allows after a crash or a disk failure.

### What was tried
All of it was with the built server, and a separate client in Python.
- **A full or failing disk:** no free blocks, and writes or syncs that fail, while it runs and at a start after a kill or a clean stop. Four restarts in a row on a full disk, and a kill at each write and sync of the startup, lost no alarm or limit. After a single failure at each of those, the server either exited with 1 or went on to accept posts.
- **A model with escalations and questions:** 40 subscribers and their supervisors went through 1,799 alarms, about half of them under a time limit, with 29 restarts and 1,108 failed writes and syncs. Each was escalated once and not early, each report was right, and no sequence was reused or went back.
- **Upgrades** from 75155e8 and 228bc52, directly and by way of b84348f, after a kill and after a clean stop. Masks, alarms and counters were kept. Going back to b84348f with a limit in force exits with 2, and leaves the data usable.
- **100,000 subscribers:** during about a million posts and a million escalations, with the journal being rewritten, no lift was more than 0.6 s late. Setting the clock back under 100,000 waits held up a question for 0.15 s at most. With memory nearly full, posts got `try_again`, and an acknowledgement and a lift still worked.
- **Paths:** the data and the list reached through links, a dangling link, one data folder inside another, the list inside the data folder, and a second server on the same port or, through a link, the same data.
- **The demo client** ends in a traceback for an IPv6 server, bit 64, an id that isn't listed, or `ack` with no sequence. It has sent nothing by then.

Not tried: a real power failure, a real full disk, and any network but loopback.

# Notification bits over UDP
A UDP server that keeps 64 alarm bits for each subscriber. Publishers post bits, and the server sends them to the subscriber until it acknowledges them. A subscriber can mask bits, which then wait until it unmasks them or the mask's time is up. If an alarm goes unacknowledged, the server can tell a supervisor. Every datagram is tagged with its client's secret, and every change is on disk before it's confirmed.

## Try it
    stet build
    tmp/main --listen 127.0.0.1:9000 --clients demo/clients.json --new

The alarms are saved in ./data, or in the folder that `--data` names. `--new` creates the data, so leave it out of every later start. Refused datagrams, deliveries, escalations and lifts are logged to standard error. In another terminal, play subscriber 1 and publisher 100, with a client that needs only Python 3:

    demo/client.py 127.0.0.1:9000 1 mask 7          # sequence 1, pending [], masked [7]
    demo/client.py 127.0.0.1:9000 100 post 1 3 5 7  # accepted
    demo/client.py 127.0.0.1:9000 1 subscribe       # sequence 2, pending [3, 5], masked [7]
    demo/client.py 127.0.0.1:9000 100 post 1 5      # accepted
    demo/client.py 127.0.0.1:9000 1 ack 2 3 5       # sequence 4, pending [5], masked [7]
    demo/client.py 127.0.0.1:9000 1 unmask 7        # sequence 5, pending [5, 7], masked []

Bit 5 stays pending, since it was posted again after sequence 2. Subscriber 1's supervisor is subscriber 9, and three seconds later its alarms are overdue:

    demo/client.py 127.0.0.1:9000 9 overdue         # subscriber 1, overdue [5, 7]

A mask can have a time limit, in seconds, after which the server lifts it:

    demo/client.py 127.0.0.1:9000 1 mask 5 7 for 3600  # sequence 6, pending [], masked [5, 7]

The client sends the same bytes up to five times, two seconds apart, while it gets `try_again` or no reply. If it has no final answer then, it says that the request may still take effect, unless that's a question, and exits with 1. If an accepted request brings no notice within two seconds, as for a subscriber with a fixed address, it prints `accepted`. A bad argument gets a message and exit code 1, and nothing is sent. Write an IPv6 server as `[::1]:9000`.

For real use, write your own file in the shape of demo/clients.json, and keep it private. Give each client a different 32-bit id, and a different secret of 32 random hex digits. The file is read at startup, and the server won't start if two clients have the same id or secret.

**Masks and alarms belong to the id, whatever its secret.** So new equipment that's given an old id inherits them. An agent should subscribe when it starts, to learn its masks.

## The data folder
- Only a start with `--new` creates data.
- Without it, the server exits with 2 if the folder is missing or holds no saved data, as when its name is mistyped.
- With it, the server exits with 2 if the folder holds saved data, so it can't be left in a start script.
- Neither refusal creates or changes anything.
- If a first start is killed or fails, run it again. If that's refused, the data was created, so start without `--new`.
- The store's warning at a first start suggests `DATA_THERE=1`, which isn't needed.

If you restore the data from a backup, or start again with `--new`, give every client a new secret and restart it. Otherwise an old acknowledgement could clear a new alarm.

## Masks that run out
Word 2 of a mask is its time limit, from 1 to 86400 seconds. With 0, the mask lasts until the subscriber unmasks its bits. Anything above 86400 is malformed.

- The time counts from when the server accepts the mask, and ends at a time on the system's clock. So time when the server was down counts. **Setting the clock back makes a mask last longer,** by as much as it was set back, and setting it forward ends one sooner.
- The server then lifts the mask, within a second unless thousands run out together, and logs the subscriber's id and the bits. A lift that can't be saved is made once it can be.
- A lift is an unmask made at that moment. The sequence advances, the notice is sent, and the alarms that it uncovers start their waits. One subscriber's masks that run out together may share a lift.
- The subscriber can unmask any of the bits early, and the others keep their limit.
- **A bit stays masked while any of its masks lasts.** So masking it again can lengthen that, even to no limit, and never shortens it. An unmask ends all of the bit's masks.
- **To shorten a mask,** unmask the bit, and then mask it for the time that you want. If its alarm is pending, that's sent in between.

**Upgrading from a version without time limits:** its masks have no limit. The first start needs room on the disk, and going back afterwards takes a backup.

## Fixed addresses
Give each subscriber that never moves an `address` in the list, which is a numeric IPv4 or IPv6 address and a port from 1 to 65535:

    {"id": 1, "secret": "…", "address": "192.0.2.17:9100"}
    {"id": 2, "secret": "…", "address": "[2001:db8::17]:9100"}

- Its notices go there and nowhere else, from the address that the server listens on. It needn't subscribe to get them.
- If its notice has any pending or masked bits at startup, that's sent at once, even if the disk is full. One with only masked bits is sent just once. If it has neither, nothing is sent then.
- Its requests are carried out wherever they come from, and each reply goes back to where its request came from.
- Several subscribers may have the same address. A publisher can't have one.
- A notice that can't be sent, as to an IPv6 address from a server that listens on IPv4, is logged and holds up no other subscriber. All of them do wait while the server's one socket has a full send buffer.
- A changed or removed address takes effect at the next start.

**A subscriber without a fixed address can be diverted.** Its notices go to wherever its latest request came from, so an eavesdropper whose copy of that request arrives first gets them, while the subscriber is told `accepted`. And after the server restarts, such a subscriber hears nothing until a request of its own can be saved, which it can't be while the disk is full.

## Supervisors
A subscriber's entry may name a supervisor, which is another listed subscriber:

    {"id": 1, "secret": "…", "escalate": {"to": 9, "bit": 4, "after": 300}}

`bit` is from 0 to 63, and `after` is from 1 to 86400 whole seconds. Subscribers may share a supervisor and a bit, and may supervise each other.

- An alarm starts to wait when its bit becomes pending and unmasked, and stops when it's cleared or masked. Posting it again doesn't restart the wait.
- It's overdue once it has waited for `after` seconds by the system's clock, counting time when the server was down. If the clock is set back to before a wait's start, that wait counts from then.
- The server then posts `bit` to the supervisor, within a second unless thousands fall due together, and logs both ids and the overdue bits. One post covers all of that subscriber's overdue alarms, and each wait is escalated only once.
- That's a post like any other, so it waits if it's masked, stays until it's acknowledged, and can become overdue in its turn. If it can't be saved, it's made once it can be, provided that the alarm is still overdue.
- A new or changed `escalate` takes effect at the next start, and applies to the waits that are under way.

To learn which alarms are overdue, a supervisor sends a question. The report is about the lowest id, at or above the one asked for, that it directly supervises and that has overdue alarms, escalated or not. To list them all, ask from 0, and then from one above each id reported, until a report has no bits. A subscriber's question uses no counter, moves no address and brings no notice, and it's answered while the disk is full. A copy is answered afresh, so give each question its own word 1. A publisher's question gets `forbidden`.

**Upgrading from a version without supervisors:** its pending, unmasked alarms are overdue at once. The first start needs room on the disk, and going back afterwards takes a backup.

## The protocol
Every datagram is 38 bytes, and its numbers are big-endian.

| Bytes | Field |
|-|-|
| 1 | The version, which is 1 |
| 1 | The kind |
| 4 | The id of the client that it's from or for |
| 3 × 8 | Three words, as below. Channel k is the bit whose value is 2^k |
| 8 | The tag: SipHash-2-4 of the first 30 bytes, keyed by that client's secret, as a number |

| Kind | From | Word 1 | Word 2 | Word 3 |
|-|-|-|-|-|
| 1 subscribe | subscriber | counter | 0 | 0 |
| 2 post | publisher | counter | subscriber's id | bits |
| 3 acknowledge | subscriber | counter | sequence seen | bits handled |
| 4 mask | subscriber | counter | time limit in seconds, or 0 | bits |
| 5 unmask | subscriber | counter | 0 | bits |
| 6 question | subscriber | any number | lowest id wanted | 0 |
| 129 reply | server | request's tag | outcome | detail, or 0 |
| 130 notice | server | sequence | pending bits that aren't masked | masked bits |
| 131 report | server | question's tag | subscriber's id, or 0 if there's none | its overdue bits, or 0 |

| Outcome | Meaning |
|-|-|
| 0 accepted | It's on disk |
| 1 try_again | It may not have been saved. Send the same bytes again |
| 2 forbidden | That kind isn't for this client's role |
| 3 unknown_subscriber | The post's subscriber isn't listed |
| 4 old_counter | The detail is the latest counter. If you still mean the request, make it again with a higher one |
| 5 future_sequence | The quoted sequence hasn't been reached. Subscribe to get the current one |

A datagram that's malformed, is from an unknown client or has the wrong tag gets no reply. Datagrams aren't encrypted.

A report goes back to where its question came from, in place of a reply. For its other requests, a client has to do these things:
- **Use a higher counter for each new request,** even after it restarts. The time will do.
- **Send the same bytes until a reply other than `try_again` comes.** They're carried out at most once. Wait for that reply before making another request about the same subscriber.
- **Never take `try_again`, or no reply, for a refusal.** Such a request can still take effect until a later one from its sender about that subscriber is accepted, since the server can't tell a stranger's copy from the sender's own repeat. So a subscriber that no longer means it should subscribe until that's accepted, and see from the notice what was done.
- **As a subscriber, subscribe when it starts,** even with a fixed address. The notice that follows has its masks.
- **As a subscriber without a fixed address, subscribe again every half a minute or so.** Notices go to the address of its latest accepted request, which the server forgets when it restarts.
- **As a subscriber, expect late notices,** since the network can reorder datagrams. One from before a mask may still show its bits.

A notice is sent after each new request that's accepted from the subscriber, and whenever its sequence changes. While it shows any pending bits, it's sent again after 1, 2, 4, 8 and 16 seconds, and then every 30.

## What's proved
Here a *mailbox* is one subscriber's pending bits, masked bits and sequence. A request is *new* if its counter is higher than any that its sender has used for that subscriber.

The proofs say what a request, a lift, an escalation or a notice does. **That the server starts each lift, escalation and resend when it's due is only tested,** and so is surviving a power failure.

**Alarms,** for any run of actions on a mailbox, in which a lift is an unmask:
- A posted bit stays pending through any run whose acknowledgements quote a sequence from before the post.
- An acknowledgement clears only bits that it names, and that were in the notice whose sequence it quotes. If it quotes the current sequence, it clears all of those.
- No notice that's built between a mask and its unmask shows the bit. A masked bit that's pending is in the notice once it's unmasked, whatever was done in between.
- Only a post raises a bit, only an acknowledgement clears one, and only a mask or an unmask changes what's masked. A notice never changes unless its sequence does.

**Time limits:**
- A new mask is saved together with each of its bits' ends. That's the present time plus its limit, unless the bit was already masked for longer or with no limit, which then stands. A mask without a limit leaves its bits with no end.
- No request but an unmask that names a bit makes it run out sooner.
- A new unmask or a lift takes away the limits of just its own bits. Other requests, copies and escalations change no limit.
- A lift unmasks every bit of its subscriber's whose time is up, and no other. It does just what an unmask would to the mailbox, and starts a wait for each alarm that it uncovers.
- A lift clears no alarm, uses no counter and changes nothing of another subscriber's.

**Waits and escalations:**
- A request starts a wait for just the bits that it makes pending and unmasked. It leaves every wait that goes on as it was. An escalation's post does the same to the supervisor's waits.
- A bit is overdue if and only if it's pending and unmasked, and its wait has lasted for `after`.
- An escalation posts if and only if one of its subscriber's saved waits is overdue and hasn't been escalated. It makes one post of the listed bit to the listed supervisor, and changes no other mailbox.
- That post is saved together with a mark on just the overdue waits. The mark stays until the wait ends, so none is escalated twice. That's also checked as each change is saved.

**Questions:**
- A subscriber's question makes no change in the store, moves no address and brings no notice. It gets one report, which is sent to where it came from.
- A report that names a subscriber names one that the asker directly supervises, and has only bits that are pending and unmasked in that subscriber's saved mailbox.

**Requests:**
- A datagram becomes a request if and only if it's well formed and has the SipHash-2-4 tag of the listed client that it names. Its action, time limit, counter and subscriber are what its bytes say.
- Only a publisher may post, only to a listed subscriber, and it may do nothing else. A subscriber acts only on its own mailbox. Every request that's allowed, other than a question, is given to the store.
- If such a request is new, it performs exactly its action on its subscriber's saved mailbox, and changes no other. It's refused there only if it quotes a future sequence.
- A request that's refused, or isn't new, changes no mailbox. The exception is `try_again`, after which the change may have been saved.
- A reply says `accepted` only after the store has accepted the request and reported it saved. A refusal other than `try_again` also waits for the store.
- Once a request is accepted, none with a lower counter from that sender about that subscriber is new, so long as the sender's entry in the list stays the same.
- After `accepted` or a final refusal, a copy of the request is never new, whatever the list of clients says later. If the sender's own entry has changed, as when it's given another role, that's only tested.
- Only the functions that carry out a request, or save an escalation or a lift, make a change in the store. No change removes a mailbox or a counter, takes back a sequence or a counter, or clears a masked bit. Those rules are also checked as each change is saved.

**Notices and addresses:**
- The server sends only replies, reports and notices. A notice's bytes have the sequence, the mask and exactly the unmasked pending bits of the saved mailbox that was just read, with its subscriber's id and tag.
- A notice for a subscriber with a fixed address is sent to that address and port, and to no other.
- Any other subscriber's notices go to where an accepted request with its tag came from. Until the server restarts, only a request with a higher counter moves them.
- A notice for a subscriber that has an address is held back only if it's the same as the last one sent, and either shows no pending bits or went less than 30 seconds ago. A send that fails counts as sent. So does a notice at startup, if and only if it has no pending or masked bits.

**Starting:**
- Without `--new`, the server opens only a folder in which it has found saved data, and with it, only one in which it has found none. Looking changes no file. Telling whether a folder holds saved data is only tested.

**Secrets:**
- No two clients in the list that the server runs with have the same secret.
- If a datagram doesn't have a client's tag, that client's secret makes no difference to whether it's dropped, or why. The only detail in a refusal is the sender's own counter. This says nothing about timing.

### Where the proofs stop
- They cover the calls that return, so they don't rule out a crash or a hang.
- They take on trust the store, the sockets and the pool of workers that passes each request from the socket to its handler.
- It's only tested that each request, lift and escalation is given the system's time, and that its result and nothing else is what's saved.
- They don't show that SipHash is hard to forge, or that a request came from the client that tagged it. So unless a subscriber's address is fixed, an eavesdropper can take its notices until its next new request. That takes a copy of its latest request that arrives before the original, or is the first to arrive after a restart.

### What's only tested
- That no notice shows a bit after its mask is confirmed, when the mask races a post, a resend or a send that's held up. It's proved that the reply waits for such sends, but keeping track of them is only tested.
- That a late acknowledgement still clears the older bits.
- That the server keeps receiving and finding the notices that are due, what it sends at startup, the delays between resends, and that one subscriber's failed or slow send doesn't hold up another's.
- Finding the masks that have run out. That covers lifting each of them, on time, and sending its notice.
- That time limits survive crashes, power failures and a bad disk, and that masks from an older version's data have none.
- Finding the overdue alarms. That covers escalating each of them, and on time, and that a report has the lowest id and exactly its overdue bits.
- Where a wait counts from once the clock is set back, and that alarms from an older version's data are overdue.
- That waits and escalations survive crashes, power failures and a bad disk, and that questions are answered while it's full.
- That confirmed changes survive crashes, power failures and a bad disk, and that a subscriber's alarms survive its being taken off the list.
- That the server never starts empty on what's left of a journal, and that it can be started after a first start that was cut short.
- The code of each refusal, the limit on counters for refusals, the exit codes, reading the list of clients with its addresses and supervisors, the log, and the demo client.
- That no secret is written to the log or the disk.

The tests include comparisons with plain models of alarms, waits and time limits. They run the built server with 10,000 subscribers, with and without fixed addresses, and with 100,000 under one supervisor, whose masks then run out together.

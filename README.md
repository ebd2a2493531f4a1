# Notification bits over UDP
This is a UDP server that passes alarms to small monitoring agents on a plant network. It keeps sending each alarm until the agent acknowledges it, and can tell a supervisor about one that's left too long. Every change is on disk before it's confirmed.

- A *subscriber* is an agent that receives alarms. It has 64 alarm *bits*, numbered from 0.
- A *publisher* raises an alarm by *posting* a bit to any subscriber. The bit is then *pending* until the subscriber acknowledges it.
- A subscriber can *mask* bits that it doesn't want to hear about, and their alarms wait until they're unmasked. If a mask has a time limit, the server unmasks the bits itself, which is called a *lift*.
- A *notice* tells a subscriber which bits are masked, and which of the others are pending.
- Each notice has a *sequence*, a number that rises when there's news. An acknowledgement quotes the sequence that the subscriber saw, so it can't clear an alarm that was posted later.
- Subscribers and publishers are both *clients*. Each shares a secret with the server, and every datagram has a *tag* that's made with that secret.

## Try it
Build the server, and start it:

    stet build
    tmp/main --listen 127.0.0.1:9000 --clients demo/clients.json --new

In another terminal, play subscriber 1, its supervisor 9 and publisher 100 with the demo client, which needs only Python 3. Each comment shows what's printed.

    demo/client.py 127.0.0.1:9000 1 mask 7             # sequence 1, pending [], masked [7]
    demo/client.py 127.0.0.1:9000 100 post 1 3 5 7     # accepted
    demo/client.py 127.0.0.1:9000 1 subscribe          # sequence 2, pending [3, 5], masked [7]
    demo/client.py 127.0.0.1:9000 100 post 1 5         # accepted
    demo/client.py 127.0.0.1:9000 1 ack 2 3 5          # sequence 4, pending [5], masked [7]
    demo/client.py 127.0.0.1:9000 1 unmask 7           # sequence 5, pending [5, 7], masked []
    sleep 3
    demo/client.py 127.0.0.1:9000 9 overdue            # subscriber 1, overdue [5, 7]
    demo/client.py 127.0.0.1:9000 1 mask 5 7 for 3600  # sequence 6, pending [], masked [5, 7]

Bit 5 stays pending after the acknowledgement, because it was posted again after sequence 2. Three seconds later the supervisor finds that both alarms are overdue, and the subscriber then masks them for an hour. Run demo/client.py with no arguments to see its commands.

## Running a server
The server saves its data in ./data, or in the folder that `--data` names. It logs refused datagrams, notices, escalations and lifts to standard error.

**Use `--new` only for the first start.** It creates the data, and is refused if the folder already holds some. Without it, a folder that holds none is refused, so a mistyped name can't start an empty server. Neither refusal changes anything. If a first start fails, run it again, and leave out `--new` if that's refused. You can ignore the first start's warning about `DATA_THERE=1`.

The exit code is 2 for those refusals, a bad option or a bad list of clients. It's 3 if the data is in use, 4 if it's damaged, and 1 for any other failure.

### The list of clients
Write a file like this one, and keep it private. The server reads it only at startup.

    {
      "subscribers": [
        {"id": 1, "secret": "…", "address": "192.0.2.17:9100",
         "escalate": {"to": 9, "bit": 4, "after": 300}},
        {"id": 9, "secret": "…", "address": "[2001:db8::17]:9100"}
      ],
      "publishers": [{"id": 100, "secret": "…"}]
    }

Each client needs a different 32-bit `id`, and a different `secret` of 32 random hex digits. Only a subscriber may have an `address` or an `escalate`, and both are optional. Masks and alarms belong to the id, so new equipment that's given an old id inherits them.

### Fixed addresses
Give an `address` to each subscriber that never moves. It's a numeric IP address and a port from 1 to 65535, and subscribers may share one. The subscriber's notices then go there and nowhere else, even if it never subscribes, and at startup it's sent its notice if any bit is pending or masked. It can still make requests from anywhere.

### Supervisors
An alarm *waits* while its bit is pending and unmasked, and posting it again doesn't restart the wait. With `escalate`, it's *overdue* once it has waited for `after` seconds, from 1 to 86400. The server then *escalates* it, by posting `bit` to the supervisor `to`, which is another listed subscriber.

One post covers all of a subscriber's overdue alarms, and each wait is escalated only once. It's a post like any other, so it can be masked, or become overdue in its turn. Subscribers may share a supervisor and a bit, and may supervise each other.

### Masks that run out
A mask's time limit is from 1 to 86400 seconds, and counts from when the server accepts it. A mask without one lasts until it's unmasked. A lift is just like an unmask that's made at that moment.

**A bit stays masked while any of its masks lasts,** so masking it again never shortens that. An unmask ends all of the bit's masks. To shorten a mask, unmask the bit and mask it again, and expect its alarm in between if that's pending.

Waits and time limits go by the system's clock, and count time when the server was down. Lifts and escalations are made within a second, unless thousands fall due together. One that can't be saved is tried again for as long as it's due.

## Writing a client
Every datagram is 38 bytes, and its numbers are big-endian.

| Bytes | Field |
|-|-|
| 1 | The version, which is 1 |
| 1 | The kind |
| 4 | The id of the client that it's from or for |
| 3 × 8 | Three words, as below. In a word of bits, bit k has the value 2^k |
| 8 | The tag: SipHash-2-4 of the first 30 bytes, keyed by that client's secret, as a number |

| Kind | From | Word 1 | Word 2 | Word 3 |
|-|-|-|-|-|
| 1 subscribe | subscriber | counter | 0 | 0 |
| 2 post | publisher | counter | subscriber's id | bits |
| 3 acknowledge | subscriber | counter | sequence seen | bits handled |
| 4 mask | subscriber | counter | time limit in seconds, or 0 | bits |
| 5 unmask | subscriber | counter | 0 | bits |
| 6 question | subscriber | any number | lowest id wanted | 0 |
| 129 reply | server | request's tag | outcome | detail, or 0 |
| 130 notice | server | sequence | pending bits that aren't masked | masked bits |
| 131 report | server | question's tag | subscriber's id, or 0 if there's none | its overdue bits, or 0 |

A datagram gets no answer if it doesn't fit these tables, has a time limit above 86400, is from an unknown client or has the wrong tag. Otherwise the answer goes back to where the request came from. A subscriber's question gets a report, and any other request gets a reply.

| Outcome | Meaning |
|-|-|
| 0 accepted | It's on disk |
| 1 try_again | It may not have been saved. Send the same bytes again |
| 2 forbidden | That kind isn't for this client's role |
| 3 unknown_subscriber | The post's subscriber isn't listed |
| 4 old_counter | The detail is the latest counter. If you still mean the request, make it again with a higher one |
| 5 future_sequence | The quoted sequence hasn't been reached. Subscribe to get the current one |

A client has to do these things:
- **Use a higher counter for each new request,** even after it restarts, since that's how the server tells a request from a copy. The time will do.
- **Send the same bytes until a reply other than `try_again` comes.** They're carried out at most once. Wait for that reply before making another request about the same subscriber.
- **Never take `try_again`, or no reply, for a refusal.** Anyone's copy of that request can still take effect until a later one from its sender about that subscriber is accepted. A subscriber that no longer means it should subscribe until that's accepted, and see from the notice what was done.
- **Subscribe when it starts,** if it's a subscriber, to learn its masks. Without a fixed address, subscribe again every half a minute or so. Notices then go to where its latest accepted request came from, which the server forgets when it restarts.
- **Expect late notices,** since the network can reorder datagrams. One from before a mask may still show its bits.

A notice is sent after each new request that's accepted from the subscriber, and whenever its sequence changes. While it shows any pending bits, it's sent again after 1, 2, 4, 8 and 16 seconds, and then every 30.

A supervisor asks a question to learn which alarms are overdue, escalated or not. The report is about the lowest id, at or above the one wanted, that it directly supervises and that has any. To list them all, ask from 0, and then from one above each id reported, until a report has no bits. A question changes nothing and uses no counter. A copy is answered afresh, so give each question its own word 1.

## Known limits
**The network**
- Datagrams aren't encrypted.
- An eavesdropper can take the notices of a subscriber that has no fixed address, until its next new request. It only has to send a copy of the latest request that arrives before the original, or is the first after a restart.
- All notices share one socket. While its send buffer is full, every subscriber waits, and lifts can be held up too. A few hundred local hosts that are switched off could fill it, and raising `net.core.wmem_default` helps.
- A server that listens on IPv4 can't send to an IPv6 address, and logs each such notice.

**The disk**
- While the disk is full, every new request gets `try_again`. Questions are still answered, and notices still go to the addresses that the server has. After a restart, it has only the fixed ones until it can save again.
- After a restart on a disk that had filled up, saving may need room for a copy of the data, and may resume up to about half a minute after there's room.
- On a full disk that refuses overwrites too, as a copy-on-write file system can, the server may not start.
- A disk that hangs can stop questions from being answered.
- If you restore the data from a backup, or start again with `--new`, give every client a new secret and restart it. Otherwise an old acknowledgement could clear a new alarm.
- A partial copy of the data folder can lose alarms with no warning, and counts as a restore from a backup.

**The clock**
- Setting the clock forward escalates alarms early, and ends masks early.
- Setting it back makes masks and waits last longer by as much. But if it's set to before a wait's start, that wait counts from then.

**The log**
- Log lines can be dropped while nothing reads them. A crash or a disk failure just as a lift or an escalation is saved can also leave its line out.

**Upgrades**
- Masks from a version without time limits have none, and pending, unmasked alarms from a version without supervisors are overdue at once. The first start on such data fails if the disk is full, and going back afterwards takes a backup.

## What's proved
The compiler proves these rules for every input. A request is *new* if its counter is higher than any that its sender has used for that subscriber.

- **Alarms.** Only a post raises a bit, and only an acknowledgement clears one. That clears only bits that it names and that were in the notice whose sequence it quotes, and never one that was posted since. If the sequence is the current one, it clears all of those.
- **Masks.** No notice that's built while a bit is masked shows it, and a masked alarm is shown once it's unmasked. A bit runs out when the last of its masks does, and no request but an unmask makes that sooner. A lift unmasks just the subscriber's bits whose time is up, and clears no alarm.
- **Escalations.** A wait starts when its bit becomes pending and unmasked, and no request restarts it while that lasts. An escalation makes one post of the listed bit to the listed supervisor, if and only if a saved wait is overdue and hasn't been escalated. No wait is escalated twice.
- **Questions.** A subscriber's question changes nothing, and gets one report. That has only pending, unmasked bits of a subscriber that the asker directly supervises. That the asker is its supervisor is checked for each report.
- **Requests.** A datagram becomes a request if and only if it's well formed and has the tag of the listed client that it names. Only a publisher may post, and a subscriber acts only on its own bits. An allowed request does just what its bytes say if it's new, unless it quotes a future sequence, and otherwise changes no alarm or mask.
- **Replies.** Any reply but `try_again` is sent only after the store has reported the request saved. A copy of the request is never new after that, so long as its sender's entry in the list stays the same.
- **Saved data.** No change takes back a sequence or a counter, or clears a masked bit. The store also checks that as each change is saved.
- **Notices.** A notice has just what's saved for its subscriber, and never changes unless its sequence does. It goes to the fixed address if there is one, and otherwise to where an accepted request with that subscriber's tag came from. It's held back only if it's the same as the last one sent, and either shows no pending bits or went less than 30 seconds ago. A send that fails counts as sent, and so does an empty notice at startup.
- **Starting.** Without `--new` the server opens only a folder in which it has found data, and with it only one in which it has found none.
- **Secrets.** No two clients have the same secret. If a datagram lacks a client's tag, that client's secret makes no difference to whether it's dropped, or why.

The proofs take the store, the sockets and the pool of workers on trust. They don't rule out a crash, a hang or a leak through timing, and don't show that SipHash is hard to forge.

## What's only tested
- **Timing.** It's only tested that the server finds each lift, escalation and resend when it's due, gives it the system's time and saves its result. The same goes for what it sends at startup, and for waits after the clock is set back.
- **Failures.** It's only tested that alarms, masks, waits and counters survive crashes, power failures, a bad disk and changes to the list of clients, and that older versions' data loads.
- **Races.** It's only tested that no notice shows a bit after its mask is confirmed, when the mask races a post or a send, and that one subscriber's slow send doesn't hold up another's.
- **Answers.** It's only tested that a late acknowledgement still clears the older bits, that a report has the lowest id and exactly its overdue bits, and that each refusal has the right outcome.
- **Secrets.** It's only tested that no secret is written to the log or the disk.
- **The rest.** Reading the list of clients, telling whether a folder holds data, the limit on refusals, the exit codes, the log and the demo client are only tested too.

The tests compare the server with plain models of alarms, waits and masks, and run the built server with up to 100,000 subscribers. To run everything, use `stet prove --thorough` and then `stet test --thorough --scripts`.

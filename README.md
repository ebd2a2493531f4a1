# Notification bits over UDP
A UDP server that keeps 64 alarm bits for each subscriber. Publishers post bits, and the server sends them to the subscriber until it acknowledges them. A subscriber can mask bits, which then wait until it unmasks them. Every datagram is tagged with its client's secret, and every change is on disk before it's confirmed.

## Try it
    stet build
    tmp/main --listen 127.0.0.1:9000 --clients demo/clients.json

The alarms are saved in ./data, or in the folder that `--data` names. Refused datagrams and deliveries are logged to standard error. In another terminal, play subscriber 1 and publisher 100, with a client that needs only Python 3:

    demo/client.py 127.0.0.1:9000 1 mask 7          # sequence 1, pending [], masked [7]
    demo/client.py 127.0.0.1:9000 100 post 1 3 5 7  # accepted
    demo/client.py 127.0.0.1:9000 1 subscribe       # sequence 2, pending [3, 5], masked [7]
    demo/client.py 127.0.0.1:9000 100 post 1 5      # accepted
    demo/client.py 127.0.0.1:9000 1 ack 2 3 5       # sequence 4, pending [5], masked [7]
    demo/client.py 127.0.0.1:9000 1 unmask 7        # sequence 5, pending [5, 7], masked []

Bit 5 stays pending, since it was posted again after sequence 2.

For real use, write your own file in the shape of demo/clients.json, and keep it private. Give each client a different 32-bit id, and a secret of 32 random hex digits. The file is read at startup.

## The protocol
Every datagram is 38 bytes, and its numbers are big-endian.

| Bytes | Field |
|-|-|
| 1 | The version, which is 1 |
| 1 | The kind |
| 4 | The id of the client that it's from or for |
| 3 × 8 | Three words, as below. Channel k is the bit whose value is 2^k |
| 8 | The tag: SipHash-2-4 of the first 30 bytes, keyed by that client's secret, as a number |

| Kind | From | Word 1 | Word 2 | Word 3 |
|-|-|-|-|-|
| 1 subscribe | subscriber | counter | 0 | 0 |
| 2 post | publisher | counter | subscriber's id | bits |
| 3 acknowledge | subscriber | counter | sequence seen | bits handled |
| 4 mask | subscriber | counter | 0 | bits |
| 5 unmask | subscriber | counter | 0 | bits |
| 129 reply | server | request's tag | outcome | detail, or 0 |
| 130 notice | server | sequence | pending bits that aren't masked | masked bits |

| Outcome | Meaning |
|-|-|
| 0 accepted | It's on disk |
| 1 try_again | It may not have been saved. Send the same bytes again |
| 2 forbidden | That kind isn't for this client's role |
| 3 unknown_subscriber | The post's subscriber isn't listed |
| 4 old_counter | The detail is the latest counter. If you still mean the request, make it again with a higher one |
| 5 future_sequence | The quoted sequence hasn't been reached. Subscribe to get the current one |

A datagram that's malformed, is from an unknown client or has the wrong tag gets no reply. Datagrams aren't encrypted.

A client has to do these things:
- **Use a higher counter for each new request,** even after it restarts. The time will do.
- **Send the same bytes until a reply comes.** They're carried out at most once. Wait for that reply before making another request about the same subscriber.
- **As a subscriber, subscribe again every half a minute or so.** Notices go to the address of its latest accepted request, which the server forgets when it restarts.
- **As a subscriber, expect late notices,** since the network can reorder datagrams. One from before a mask may still show its bits.

A notice is sent after each new request that's accepted from the subscriber, and whenever its sequence changes. While it shows any bits, it's sent again after 1, 2, 4, 8 and 16 seconds, and then every 30.

## What's proved
These are about the functions that change a mailbox, check a datagram and build a notice. They take the store's tables on trust.
- A posted bit stays pending through any run of actions whose acknowledgements quote a sequence from before the post.
- An acknowledgement clears only bits that it names, and that were in the notice whose sequence it quotes. If it quotes the current sequence, it clears all of those.
- A notice has every pending bit that isn't masked, and none that is. A masked bit that's pending is in the notice once it's unmasked, whatever was done in between.
- A new post's bits become pending, and no request but an acknowledgement that names a bit takes it away.
- A request that's refused, or whose counter isn't new, changes no mailbox. No request changes more than one.
- A datagram becomes a request only if it has the tag of the client that it names, and only the function that carries out a request changes the saved alarms.

Every change is also checked as it's saved, so that no mailbox is removed and no sequence goes back.

The rest is only tested: that the tag is SipHash-2-4, how a request's fields are read, who may make which request, that mask and unmask requests take effect, when and where notices are sent, the log, and that confirmed changes survive crashes, power failures and a bad disk. The tests include a comparison with a plain model, and a run of the built server with 10,000 subscribers.

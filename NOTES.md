# Notes

## Open questions about the spec
- **Whose secret tags a post?** The spec gives secrets only to subscribers. A publisher that knew a subscriber's secret could forge its acknowledgements, so here each publisher has a secret of its own. Any publisher may post to any subscriber.
- **Does a mask end by itself?** The spec says "for a while", and also "until they're unmasked". Here a mask lasts until the subscriber lifts it.
- **Can a masked bit be acknowledged,** if it was delivered before it was masked? Here it can't, since it's "never lost while masked". It's delivered again once it's unmasked.
- **What is an alarm channel?** Here it's one of a subscriber's 64 bits. A subscriber hears all of them, and masks those that it doesn't want.

## Rules that must always hold
1. A late acknowledgement never clears an alarm that was posted after the sequence that it quotes.
2. I'm never sent an alarm that I've masked.
3. An alarm that I've masked is never lost, and I get it when I unmask it.
4. No alarm disappears until I acknowledge it, even if the server loses power.
5. A datagram whose tag doesn't match changes nothing.
6. A copy of an old datagram can't mask my alarms, clear them or raise them again.

# Notes

## Open questions about the spec
- **Does order "per key" reach across topics?** Brokers differ, so the contract says which: `key` does, and `topic+key` doesn't.
- **Does a late duplicate break order, as in 1 2 1?** The contract says that too: `ordered` duplicates keep their place, and `unordered` ones may come at any time after the first delivery.
- **Must every subscriber's stream differ?** It can't always, since a strict contract or a short input may leave one legal stream. Subscribers that have been treated alike so far are dealt different oddities while there are enough to go round, which may still come to the same deliveries.
- **Who supplies the input of a replay?** Either side. The broker can replay the input that it recorded, or be started again with liberties switched off.

## Rules that must always hold
1. I never get messages out of an order that the contract promises.
2. I get only messages that were published to my topics, and none twice unless the contract allows duplicates.
3. After a flush nothing is held back, and I have every message unless the contract allows losses.
4. The same seed and the same ordered input give me the same deliveries.
5. The report lists every liberty taken: with all of them switched off, I get each message once, at once and in order.
6. Switching a liberty off leaves the others as they were, and the contract still holds.

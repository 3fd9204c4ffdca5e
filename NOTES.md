# Notes

## Open questions about the spec
- **Does order "per key" reach across topics?** Brokers differ, so the contract says which: `key` does, and `topic+key` doesn't.
- **Does a late duplicate break order, as in 1 2 1?** The contract says that too: `ordered` duplicates keep their place, and `unordered` ones may come at any time after the first delivery.
- **Must every subscriber's stream differ?** It can't always, since a strict contract or a short input may leave one legal stream. Subscribers that have been treated alike so far are dealt different oddities while there are enough to go round, which may still come to the same deliveries. With `--order key` and two keys, two subscribers get the same stream of four messages from about one seed in nine, and of thirty from one in a hundred.
- **Who supplies the input of a replay?** Either side. The broker can replay the input that it recorded, or be started again with liberties switched off.
- **Should a `resume` end the name's earlier connection?** It doesn't, so both get the stream. Nor can it tell that a count is from before a replay, once someone has subscribed with that name again.
- **Should a client be able to send megabytes before it reads?** It can't, since the broker doesn't read from a connection while a send to it is blocked. A subscriber that publishes about 3.5 MB to itself without reading hangs, and is cut off after a minute.
- **Should Unicode's other spaces, controls and line breaks be refused?** Names and payloads may have U+0085, U+00A0 or U+2028, so a client has to split only at ASCII's space and line feed.

## Rules that must always hold
1. I never get messages out of an order that the contract promises.
2. I get only messages that were published to my topics, and none twice unless the contract allows duplicates.
3. After a flush nothing is held back, and I have every message unless the contract allows losses.
4. The same seed and the same ordered input give me the same deliveries, in later versions of the broker too.
5. The report lists every liberty taken: with all of them switched off, I get each message once, at once and in order.
6. Switching a liberty off leaves the others as they were, and the contract still holds.

## Other rules
- The ordered input is the subscribes, publishes and flushes, in the order that the broker accepted them. Clients that race may be ordered differently next time, but `replay` keeps the recorded order.
- A subscriber's stream can depend on which others share its topics. It doesn't depend on which of them subscribed first between two publishes.
- A subscriber gets only what's published after it subscribes. Topics match exactly, with no wildcards.
- A publisher is the name in the command, whichever connection sends it.
- Messages without a key aren't ordered by any scope that has `key`.
- A copy looks just like the first delivery.
- A loss is decided when the message is published, so a flush loses nothing. A liberty is reported from then too, even if it turns out to change no order.
- A subscriber's stream goes on growing while its client is slow or away. A client that closes its sending side counts as away.
- A name can subscribe once, and once more after each replay. Otherwise it has to `resume`, whose count includes `flushed` lines.
- A connection has at most one subscriber, and can still send any other command.
- Each replay's list replaces the last one's, and also applies to what's published afterward.
- A replay is refused if a pattern names a subscriber or a message but matches no liberty. `--off` can't be checked in that way.
- A replay cuts off a stream or a report that's still being sent. The stream ends with `replayed`, and the report with an error.
- A full run refuses a flush only if nothing has been published since the last one.
- If memory runs short before the run is full, the commands that a full run would refuse get `error out of memory`. That starts while there's still enough to flush what's held.
- A connection whose first line looks like HTTP, as `subscribe ann HTTP/1.1` does, is closed with no reply.
- A connection has a minute to send its first command, and can then be idle for any time between commands.
- A client is cut off if it's silent for a minute partway through a line, or reads nothing for a minute while a send to it is blocked. A subscriber can then `resume`.

# Notes

## Open questions about the spec
None.

## Rules that must always hold
1. I never get messages out of an order that the contract promises.
2. I get only messages that were published to my topics, and none twice unless the contract allows duplicates.
3. After a plain `flush` nothing is held back, and I have every message unless the contract allows losses.
4. The same seed and the same ordered input give me the same deliveries, in later versions of the broker too.
5. The report lists every liberty taken: with all of them switched off, I get each message once, at once and in order.
6. Switching a liberty off leaves the others as they were, and the contract still holds.
7. Whatever verdicts I give, a search ends. The blamed liberties alone give streams that failed, and leaving out any one of them gives streams that I passed.
8. Every trial's streams obey the contract, and are those of a replay with the same liberties off.
9. Once I've read `flushed TOPIC`, nothing that was published to that topic before the command is still to come, not even a copy.
10. A run that never uses `flush TOPIC` gives the same deliveries and report as it did before there was such a command, apart from the quotes in a heading.
11. A heading's options, pasted into a POSIX shell, repeat its run and do nothing else, whatever my subscribers are called.
12. Every whole command that can still be read from my connection is carried out, in order, even if its reply can't be delivered. That stops at a line that isn't a command.
13. A command that's within the limits gets a reply, even if it's a refusal, so long as I stay connected and read.

## Other rules
- Order per `key` reaches across topics, and order per `topic+key` doesn't.
- Subscribers' streams needn't differ. Those that have been treated alike so far are dealt different oddities while there are enough to go round, which may still come to the same deliveries.
- Either side can supply a replay's input. The broker replays what it recorded, or is started again with liberties switched off.
- The ordered input is the subscribes, publishes and flushes, in the order that the broker accepted them. Clients that race may be ordered differently next time, but `replay` keeps the recorded order.
- A subscriber's stream can depend on which others share its topics. It doesn't depend on which of them subscribed first between two publishes.
- A subscriber gets only what's published after it subscribes. Topics match exactly, with no wildcards.
- A publisher is the name in the command, whichever connection sends it.
- Messages without a key aren't ordered by any scope that has `key`.
- A copy looks just like the first delivery.
- A loss is decided when the message is published, so a flush loses nothing. A liberty is reported from then too, even if it turns out to change no order.
- `flush TOPIC` releases a delivery of another topic only if the contract puts it ahead of one that's released, and counts it in the reply. The `unordered` copies of such a message stay held, even those of a `repeat`.
- What `flush TOPIC` leaves held comes when it would have, even if it was only waiting behind a message that has now gone. Later messages don't wait for one that has gone.
- A TOPIC that's too long or has a control character gets `flush`'s usage error, which closes the connection like any other. A line that isn't UTF-8, or has a carriage return inside it, gets its usual error.
- A subscriber's stream goes on growing while its client is slow or away. A client that closes its sending side counts as away.
- A name can subscribe once, and once more after each replay. Otherwise it has to `resume`, whose count includes `flushed` and `flushed TOPIC` lines.
- A `resume` doesn't end the name's earlier connection, so both get the stream. Nor can it tell that a count is from before a replay or a trial, once the name has subscribed again.
- The broker doesn't read from a connection while a send to it is blocked. A subscriber that publishes about 3.5 MB to itself without reading hangs, and is cut off after a minute.
- Names and payloads may have Unicode's other spaces, controls and line breaks, such as U+0085, U+00A0 and U+2028. A client has to split only at ASCII's space and line feed.
- A connection has at most one subscriber, and can still send any other command.
- Each replay's list replaces the last one's, and also applies to what's published afterward.
- A replay is refused if a pattern names a subscriber or a message but matches no liberty. `--off` and `--only` can't be checked in that way.
- A replay cuts off a stream or a report that's still being sent. The stream ends with `replayed`, and the report with an error.
- A replay has no time limit, and other clients wait while it runs.
- The same run and verdicts give the same trials.
- A search knows only its own verdicts, since the client may have changed since an earlier one.
- A search that ends at once still replays the run, so its subscribers are sent `replayed`.
- While a search's result stands, the liberties of later messages are reported as `off`.
- A trial's heading has the form of a result's: an `--only=` for each liberty that's taken, or else `--off=*:*:*`.
- While a trial waits, input gets `error a search is going on` even if the run is full or memory is short. But a `subscribe` on a subscriber's connection gets its usual error.
- A verdict takes effect when the next trial starts or the search ends. If a replay or another verdict gets there first, it gets `error no such trial`.
- A full run refuses a plain `flush` only if nothing has been published since the last plain one. It refuses `flush TOPIC` as it would a publish.
- If memory runs short before the run is full, the commands that a full run would refuse get `error out of memory`. That starts while there's still enough to flush and deliver what was accepted.
- When memory is short, any line of over 8 KB may get `error out of memory` without being parsed. Its connection carries on, even if the line wasn't a command. Other clients' unfinished lines count toward the shortage.
- A connection whose first line looks like HTTP, as `subscribe ann HTTP/1.1` does, is closed with no reply.
- A connection has a minute to send its first command, and can then be idle for any time between commands.
- A client is cut off if it's silent for a minute partway through a line, or reads nothing for a minute while a send to it is blocked. A subscriber can then `resume`. The commands that it has sent by then are still carried out.
- Before a subscriber is sent `replayed`, the commands that have already arrived on its connection are answered.

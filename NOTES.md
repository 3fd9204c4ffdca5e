# Notes

## Open questions about the spec
None.

## Rules that must always hold
The first four hold whichever liberties are off, and in every replay and trial.

1. I never get messages out of an order that the contract promises.
2. I get only messages that were published to my topics after I subscribed, and none twice unless the contract allows duplicates.
3. After a plain `flush` nothing is held back, and I have every message unless the contract allows losses.
4. Once I've read `flushed TOPIC`, nothing that was published to that topic before the command is still to come, not even a copy.
5. The same seed and the same ordered input give me the same deliveries and report, in later versions of the broker too.
6. The report lists every liberty taken. Switching one off leaves the others as they were, and with all of them off, I get each message once, at once and in order.
7. A heading's options, pasted into a POSIX shell, repeat its run and do nothing else, whatever my subscribers are called.
8. Whatever verdicts I give, a search ends. The blamed liberties alone give streams that failed, and leaving out any one of them gives streams that I passed.
9. A trial's streams are those of a replay with the same liberties off, and the same run and verdicts give the same trials.
10. Every whole command that can still be read from my connection is carried out, in order, even if I've left or been cut off and its reply can't be delivered. That stops at a line that isn't a command.
11. A command that's within the limits gets a reply, even if it's a refusal, so long as I stay connected and read. Those that have arrived are answered before I'm sent `replayed`.

## Other rules
These are the ones that neither SPEC.md nor README.md gives.

### Input and streams
- The ordered input is the subscribes, publishes and flushes, in the order that the broker accepted them. Clients that race may be ordered differently next time, but `replay` keeps the recorded order.
- A subscriber's stream can depend on which others share its topics, but not on which of them subscribed first between two publishes. Streams needn't differ: there may be too few oddities to go round, and different ones may come to the same deliveries.
- Topics match exactly, with no wildcards.
- A publisher is the name in the command, whichever connection sends it.
- Messages without a key aren't ordered by any scope that has `key`.
- A copy looks just like the first delivery.
- A loss is decided when the message is published, so a flush loses nothing. A liberty is reported from then too, even if it turns out to change no order.
- A message that was only waiting behind one that `flush TOPIC` released still comes when it would have. Later messages don't wait for one that has gone.

### Replays and searches
- Each replay's list replaces the last one's, and also applies to what's published afterward.
- A replay is refused if a pattern names a subscriber or a message but matches no liberty. `--off` and `--only` can't be checked in that way. A comma doesn't separate patterns, since a name may have one.
- A replay cuts off a stream or a report that's still being sent. The stream ends with `replayed`, and the report with an error.
- A replay has no time limit, and other clients wait while it runs.
- A search knows only its own verdicts, since the client may have changed since an earlier one.
- A search that ends at once still replays the run, so its subscribers are sent `replayed`.
- The heading of a trial or a result has an `--only=` for each liberty that's taken, or else `--off=*:*:*`. While a result stands, the liberties of later messages are reported as `off`.
- A verdict takes effect when the next trial starts or the search ends. If a replay or another verdict gets there first, it gets `error no such trial`.

### Refusals
- A full run refuses a publish, a new subscriber and `flush TOPIC`. It refuses a plain `flush` only if nothing has been published since the last plain one. When memory is short, the same commands get `error out of memory`.
- When memory is short, any line of over 8 KB may get that error without being parsed. Its connection carries on, even if the line wasn't a command. Other clients' unfinished lines count toward the shortage.
- If a `subscribe`, a publish or a flush could be refused for several reasons, it gets the first of these: its connection already has a subscriber (for a `subscribe`), a search is going on, memory is short, the run is full. That holds even if its line wasn't parsed. Any other unparsed line, even a `resume`, gets just `error out of memory`.

### Lines
- A TOPIC that's too long or has a control character gets `flush`'s usage error. But a tab or a form feed counts as white space, so `flush` with only those after it is a plain flush. A line that isn't UTF-8, or has a carriage return inside it, gets its usual error.
- Names and payloads may have Unicode's other spaces, controls and line breaks, such as U+0085, U+00A0 and U+2028. A client has to split only at ASCII's space and line feed.
- A connection whose first line looks like HTTP, as `subscribe ann HTTP/1.1` does, is closed with no reply.

### Connections
- A connection has at most one subscriber, and can still send any other command.
- A name can subscribe once, and once more after each replay. Otherwise it has to `resume`, whose count includes `flushed` and `flushed TOPIC` lines. A `resume` doesn't end the name's earlier connection, so both get the stream.
- A subscriber's stream goes on growing while its client is slow or away. A client that closes its sending side counts as away.
- A client is cut off if it takes a minute to send its first command, is silent for a minute partway through a line, or reads nothing for a minute while a send to it is blocked. A subscriber can then `resume`. Between commands, a client can be idle for any time.
- The broker doesn't read from a connection while a send to it is blocked. So a subscriber that publishes about 3.5 MB to itself without reading hangs until it's cut off.

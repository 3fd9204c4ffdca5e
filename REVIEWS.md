# Reviews

## 2027-01-08, after `flush TOPIC`

Two bugs, both in the memory that README.md says is enough. No wrong delivery, report or blame was found.

### Bugs
Memory was limited with `STET_MEMORY`, as in test/memory.stet.

**1. With the 2 GB that README.md asks for, only 512 clients can connect.**
- Input: start the broker with `STET_MEMORY=2G`. On 512 connections that stay open, send `subscribe s0 t` to `subscribe s511 t`. On one more, send `publish shop t k` or `subscribe s512 t`.
- Right answer: `ok 1`, or `ok`. README.md says that a run holds 1,000 subscribers and that 2 GB is enough to fill it, and gives no limit on connections.
- What it did: `error the broker is too busy`, while using 11 MB. So no new connection can publish or flush either. With `3G` the limit is 768. With `4G`, 1,000 subscribers and a publisher fit.

**2. A run that's full of subscriptions can't be replayed in 2 GB, or searched in 3 GB.**
- Input: no contract options. 1,000 subscribers, each with a name of 255 bytes, each subscribe to 998 topics of their own, also of 255 bytes, and disconnect. All get `ok`. Then send `replay` under `STET_MEMORY=2G`, or `search` under `3G`.
- Right answer: `ok`, and `ok found 0`. README.md says that 2 GB is enough to replay a full run, and 3 GB to search one whose subscribers have the longest names.
- What it did: `error out of memory`, to both. With short subscriber names, both work in 2 GB. Few users would have such a run.

### For the owner to decide
Each of these was seen, and may be what you want.
- **A publisher that closes without reading its replies loses publishes, and nobody is told.** Of 1,000 whole `publish` lines sent in one write before closing, 282 were accepted. If it closes only its sending side and reads on, all are. Neither README.md nor NOTES.md warns of it.
- **A stale `resume` skips messages with no error.** After README.md's first example, send `replay *:*:*` and subscribe ann again. `resume ann 2` then gives 3 and 4, so a client that had read 2 and 4 never gets 1. README.md warns of it.
- **A search's result leaves the broker well behaved.** After `ok found 1`, 100 more publishes got no liberty, so a later test on the same broker would pass unchallenged. README.md says so.
- **`flush TOPIC` can end another topic's wait.** Under `--order key`, `flush mail` released a held order with the same key. This is NOTES.md's first open question.
- **A subscriber that publishes to itself without reading is stalled, and then cut off.** Of 20,000 publishes of 1 KB, 456 were accepted. Its write ended after a minute, with no error. NOTES.md says that it hangs.
- **White space after `flush` is no topic.** `flush` and a space, as from a script's empty variable, releases every topic. So does a form feed as the TOPIC, though NOTES.md gives a control character the usage error.

### What was tried
- 400 generated runs on real sockets, under mixed contracts, with late subscribers and both kinds of flush. Every stream and flush count matched a separate model that works from the report. Each run was also resumed, replayed with liberties off, and run afresh without its `flush TOPIC` commands, which gave the same report.
- Searches of a third of those, with random verdicts (679 trials). No streams came twice, and replays bore out each blame.
- Four publishers racing, each flushing its own topic, and then a replay.
- Odd names through a report's heading and back, the largest seed and counts, control characters, CRLF, payloads that look like HTTP or `flushed`, a line cut short, and 70 s of silence.
- Full runs, by steps and by bytes, with hot keys, several scopes and many topic flushes. The slowest replay took 7.5 s, for 490,000 flushes of a 255-byte topic while 2,410 deliveries were held.

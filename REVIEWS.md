# Reviews

## 2027-01-08, after `flush TOPIC`

Two bugs, both in the memory that README.md says is enough. No wrong delivery, report or blame was found.

### Bugs
Memory was limited with `STET_MEMORY`, as in test/memory.stet.

**1. With the 2 GB that README.md asks for, only 512 clients can connect.**
- Input: start the broker with `STET_MEMORY=2G`. On 512 connections that stay open, send `subscribe s0 t` to `subscribe s511 t`. On one more, send `publish shop t k` or `subscribe s512 t`.
- Right answer: `ok 1`, or `ok`. README.md says that a run holds 1,000 subscribers and that 2 GB is enough to fill it, and gives no limit on connections.
- What it did: `error the broker is too busy`, while using 11 MB. So no new connection can publish or flush either. With `3G` the limit is 768. With `4G`, 1,000 subscribers and a publisher fit.

**2. A run that's full of subscriptions can't be replayed in 2 GB, or searched in 3 GB.**
- Input: no contract options. 1,000 subscribers, each with a name of 255 bytes, each subscribe to 998 topics of their own, also of 255 bytes, and disconnect. All get `ok`. Then send `replay` under `STET_MEMORY=2G`, or `search` under `3G`.
- Right answer: `ok`, and `ok found 0`. README.md says that 2 GB is enough to replay a full run, and 3 GB to search one whose subscribers have the longest names.
- What it did: `error out of memory`, to both. With short subscriber names, both work in 2 GB. Few users would have such a run.

### For the owner to decide
Each of these was seen, and may be what you want.
- **A publisher that closes without reading its replies loses publishes, and nobody is told.** Of 1,000 whole `publish` lines sent in one write before closing, 282 were accepted. If it closes only its sending side and reads on, all are. Neither README.md nor NOTES.md warns of it.
- **A stale `resume` skips messages with no error.** After README.md's first example, send `replay *:*:*` and subscribe ann again. `resume ann 2` then gives 3 and 4, so a client that had read 2 and 4 never gets 1. README.md warns of it.
- **A search's result leaves the broker well behaved.** After `ok found 1`, 100 more publishes got no liberty, so a later test on the same broker would pass unchallenged. README.md says so.
- **`flush TOPIC` can end another topic's wait.** Under `--order key`, `flush mail` released a held order with the same key. This is NOTES.md's first open question.
- **A subscriber that publishes to itself without reading is stalled, and then cut off.** Of 20,000 publishes of 1 KB, 456 were accepted. Its write ended after a minute, with no error. NOTES.md says that it hangs.
- **White space after `flush` is no topic.** `flush` and a space, as from a script's empty variable, releases every topic. So does a form feed as the TOPIC, though NOTES.md gives a control character the usage error.

### What was tried
- 400 generated runs on real sockets, under mixed contracts, with late subscribers and both kinds of flush. Every stream and flush count matched a separate model that works from the report. Each run was also resumed, replayed with liberties off, and run afresh without its `flush TOPIC` commands, which gave the same report.
- Searches of a third of those, with random verdicts (679 trials). No streams came twice, and replays bore out each blame.
- Four publishers racing, each flushing its own topic, and then a replay.
- Odd names through a report's heading and back, the largest seed and counts, control characters, CRLF, payloads that look like HTTP or `flushed`, a line cut short, and 70 s of silence.
- Full runs, by steps and by bytes, with hot keys, several scopes and many topic flushes. The slowest replay took 7.5 s, for 490,000 flushes of a 255-byte topic while 2,410 deliveries were held.

## 2027-01-08, a second look at the same code

Two more bugs. In each, a command at the edge of the limits gets a reset connection and no reply. No wrong delivery, report or blame was found. The two bugs above are still open.

### Bugs
**3. With large messages and little memory, connections are reset where input should be refused.**
- Input: start the broker with `STET_MEMORY=256M` and `--order topic`. On 60 connections, send `subscribe s0 t` to `subscribe s59 t`, and pause their reading for a few seconds. On one more, send `publish shop t k` with a payload of 1,000,000 bytes, again and again, reading each reply.
- Right answer: a publish gets `error out of memory`, and a plain `flush` then gets `ok`. README.md says that "input gets `error out of memory` while there's still enough for a plain `flush`", and NOTES.md says the same.
- What it did, in three runs of three: the 160th publish got no reply, and its connection was reset. `flush` on a new connection got `error out of memory`. Once the subscribers had read on, it gave `ok 3296`, and s0 had every accepted message. With 50 subscribers, both answers were right.
- If the 60 read all along, the publisher's answers are right. But in two runs of three, 6 to 8 of the subscribers were reset before their `flushed`, with no error.
- A long `subscribe` is reset too. Under `64M`, with one absent subscriber, publish payloads of 10,000 bytes until one is refused, and then subscribe to the topics `t0` to `t139999`.

**4. A run that the broker accepted can't be replayed, and its search can't finish.**
- Input: `--order topic --duplicates ordered`, with no limit on memory. A is 254 `x`s and an `a`, and B is 254 `x`s and a `b`. Send `subscribe ann A B`, `publish shop A a` 64,400 times, `flush B` 435,000 times, and `flush`, which gives `ok 3950`. Then send `replay`, or send `search` and pass every trial.
- Right answer: `ok`, and a search that ends. README.md says that even a full run replays, and NOTES.md's rule 7 says that a search ends whatever the verdicts.
- What it did: `replay` got no reply, and was reset after 10 s, on every try. So was `verdict 8 pass`, twice. The run was kept, and `replay *:*:*` worked, but nothing could then bring the first streams back.
- It depends on the machine's speed, and few users would have such a run. With topics of 30 bytes, the replay took 3.4 s.

### For the owner to decide
Each of these was seen, and may be what you want.
- **A heading that's pasted into a shell can give another run, with no warning.** In README.md's first example, name the subscriber `Consumer$1`, and fail every stream but 1 2 3 4. The search ends with 2 1 3 4 and `--only=Consumer$1:1:delay`. Through bash, those options give 1 2 3 4, so the bug seems to be gone. `CORP\ann` does likewise, and a name with `;` runs a command. README.md offers the heading for bug reports, and doesn't say to quote it.
- **A client that publishes what it has handled can't run in a trial, and a replay doubles its output.** Ann published one mail for each order that she got. After `replay *:*:*` her five mails stayed in the input, and she added four more. In a trial, each publish got `error a search is going on`, so a test that needs them would fail whatever the liberties.
- **Under `--order key`, subscribers often get the same stream,** though SPEC.md gives each a different one. With s0 to s9 on one topic, and 20 messages with two keys in turn, five got all of one key and then all of the other. Some two of ten matched for 58 of 60 seeds, and two of three for 6. NOTES.md allows it.
- **Liberties that are joined by a comma are taken as one pattern, which matches nothing.** In README.md's first example, `--off ann:1:drop,ann:2:delay` switches nothing off, and `--only` with that list switches everything off. Neither warns. NOTES.md says that these options aren't checked.
- **With a hard limit of 1,024 open files, only 704 clients can connect,** and with 256 only 160. The broker's log says how to raise it, but README.md doesn't mention it.

### What was tried
- 200 searches (3,088 trials) with one to four known culprits, judged from the streams alone, with each verdict sent on a subscriber's own connection. Some began under `--off` and `--only`. Each blamed just its culprits, within the limit on trials, and its heading gave the same streams and report on a new broker.
- SIGTERM, SIGINT and SIGKILL with messages held and a subscriber blocked, a restart on the same port, a `resume` after it, and a second broker on a port in use.
- Replays while three publishers sent 30,000 messages. None was lost or out of order.
- 20,000 replays and searches, each with a new connection. Memory stayed at 3 MB.
- Messages of 1 MB to 1,000 connected subscribers, and a run full of them to 510 in 2 GB.
- Full runs under `--duplicates ordered`, where waits add up. One subscriber fell 3,022 messages behind.
- Empty, repeated and malformed options.

# Reviews

## 2027-01-08, at d6de1b8 (after smoke)

**No bug was found.**

### What was tried
All of it was run against the built server.
- 2,032 drawn maps with every kind of tile, up to 20 by 20 or 256 long, many of them symmetric. The answers to all five queries matched a separate model written for this review, with their paths, cover, watchers, ties and verdicts, at several values of `spacing`, `limit` and `slack`.
- About 90 odd requests: repeated and unknown fields, extreme ids, odd names, bad rows and tiles, deep nesting, and lines of 4 MiB and one byte more.
- Three editors changing one map while four clients made calls on it. Each of the answers that were replayed (about 6,000) matched its own version, and each `outdated` among them named the next change.
- 600 edits of a 256 by 256 map, each ending four calls; 1,025 maps of that size; 400 connections; clients that leave, stall or split a request; a shutdown while busy; and a restart.
- 13 maps of 256 by 256, nearly all with smoke. The slowest call took 32 s, and the largest 63 MB, which is within what README.md says.

### For the owner to decide
These follow README.md, NOTES.md or the ticket, but could hurt a user. The worst is first.
1. **A broken map is called `even`.** On `A.#.B`, with `flag` at `[2,0]`, nobody reaches the flag and the teams never meet. `arrivals`, `contacts` and `approaches` all have the verdict `even`, as a fair arena does. Should the verdict say that there was nothing to compare?
2. **A long lane beside a smoke screen isn't listed.** On `A.........`, `~~~~~~~~~~`, `B.......##`, `sightlines` with a `longer_than` of 5 gives only the top lane, and `has_more` is false. With a wall for the smoke, it also gives the bottom one, which is 7 long. The ticket asks for `spacing` to go through smoke, but a designer can't see one lane from the other, and learns of the second only after curing the first.
3. **`visible` leaves out the near face of a cloud.** On `A...~B`, the view from `[0,0]` ends at `[3,0]`, so a player at `[4,0]` is hidden although no smoke lies in between. This is the open question in NOTES.md.
4. **Slow calls hold up small ones.** `sightlines` on an open map of 64 by 64 takes 0.1 s alone. On 4 cores it took 4 s beside four calls on large maps, and 11 s beside eight. Calls of clients that have left count too: 24 of them made a 10 s `approaches` take 30 s. The owner has accepted that those calls run on.
5. **A version from before a restart can match another map.** After a restart, the first map stored is version 1 again, and an upload that names version 1 replaces it with no warning. The owner has accepted this, and README.md warns of it.

## 2027-01-08, at 846e325 (a second look)

**No bug was found.**

### What was tried
All of it was run against the built server, and chosen from what the review above left out.
- Large maps: 370 drawn ones from 24 to 90 cells a side, and two of 256 by 256. All five queries matched a new brute-force model, in their cells, ticks, cover, watchers, later contacts, order of sightlines and verdict on contacts. Paths weren't compared.
- The server from before smoke (d164281) beside this one, on 306 maps with no smoke. Every answer was the same, and the times were within about 3%.
- 300 maps given a quarter turn with the teams swapped. Every verdict's scores swapped too.
- Time limits: clients that are silent for two minutes, send a byte every 6 s, stop partway through a request, stop reading for 50 s or 80 s, or read 19 MB slowly. Each was kept or closed as NOTES.md says. The hour's limit wasn't tried.
- Thousands of `visible`, `download` and `place` requests sent at once, which delayed another client by 10 ms at most. A `cancel` or an edit got through at once behind eight streaming calls. Memory didn't grow over 10,000 connections.
- Memory limits from 24 to 300 MB, with the store filled or eight calls at once. Every call ended with `done` or `stopped`, no map was lost, and the server carried on.
- An edit of all 65,536 cells, 4 MiB lists of tiny values, and 45 odd lines: escapes, half surrogates, bad UTF-8, CRLF, nulls, and numbers with points or exponents.
- 50 calls on ten maps of 256 by 256 that were meant to be slow, such as colonnades, a ring of pillars and a field of drops. The slowest took 23 s.

### For the owner to decide
The five above are still open. These follow NOTES.md or come from the server library, but could hurt a user. The worst is first.
1. **A large batch hangs if it's all sent before any is read,** as the sample in README.md does it. On a 256 by 256 map of pillars, 10,000 `visible` requests sent that way were answered in 3 s. With 65,536, one for each cell, both sides waited for a minute, and the connection was then reset. Should README.md tell a client to read while it sends?
2. **A blank line ends a connection's calls.** `{"id":1,"op":"contacts","map":"t"}` followed by two newlines gets `started`, and then a `bad_request` with no `id`, and no results. A file of requests can easily end that way. Should a blank line be skipped?
3. **A request that doesn't fit in memory gets no error.** With `STET_MEMORY=48M` and 477 maps of 256 by 256, a `place` of 65,536 tiles reset the connection, and only the server's log said why. An `upload` in that state gets `full`.

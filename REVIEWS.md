# Reviews

## 2027-01-08, at d6de1b8 (after smoke)

**No bug was found.**

### What was tried
All of it was run against the built server.
- 2,032 drawn maps with every kind of tile, up to 20 by 20 or 256 long, many of them symmetric. The answers to all five queries matched a separate model written for this review, with their paths, cover, watchers, ties and verdicts, at several values of `spacing`, `limit` and `slack`.
- About 90 odd requests: repeated and unknown fields, extreme ids, odd names, bad rows and tiles, deep nesting, and lines of 4 MiB and one byte more.
- Three editors changing one map while four clients made calls on it. Each of the answers that were replayed (about 6,000) matched its own version, and each `outdated` among them named the next change.
- 600 edits of a 256 by 256 map, each ending four calls; 1,025 maps of that size; 400 connections; clients that leave, stall or split a request; a shutdown while busy; and a restart.
- 13 maps of 256 by 256, nearly all with smoke. The slowest call took 32 s, and the largest 63 MB, which is within what README.md says.

### For the owner to decide
These follow README.md, NOTES.md or the ticket, but could hurt a user. The worst is first.
1. **A broken map is called `even`.** On `A.#.B`, with `flag` at `[2,0]`, nobody reaches the flag and the teams never meet. `arrivals`, `contacts` and `approaches` all have the verdict `even`, as a fair arena does. Should the verdict say that there was nothing to compare?
2. **A long lane beside a smoke screen isn't listed.** On `A.........`, `~~~~~~~~~~`, `B.......##`, `sightlines` with a `longer_than` of 5 gives only the top lane, and `has_more` is false. With a wall for the smoke, it also gives the bottom one, which is 7 long. The ticket asks for `spacing` to go through smoke, but a designer can't see one lane from the other, and learns of the second only after curing the first.
3. **`visible` leaves out the near face of a cloud.** On `A...~B`, the view from `[0,0]` ends at `[3,0]`, so a player at `[4,0]` is hidden although no smoke lies in between. This is the open question in NOTES.md.
4. **Slow calls hold up small ones.** `sightlines` on an open map of 64 by 64 takes 0.1 s alone. On 4 cores it took 4 s beside four calls on large maps, and 11 s beside eight. Calls of clients that have left count too: 24 of them made a 10 s `approaches` take 30 s. The owner has accepted that those calls run on.
5. **A version from before a restart can match another map.** After a restart, the first map stored is version 1 again, and an upload that names version 1 replaces it with no warning. The owner has accepted this, and README.md warns of it.

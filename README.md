# Where Teams First Meet

This server tells a level designer whether an arena for two teams is fair, before anyone has played it. You upload the arena as a grid of tiles, and ask about it in three ways:

- `arrivals` finds how soon each team can reach each objective, such as a flag.
- `contacts` finds the places where the teams first see each other.
- `approaches` finds how soon each team can be seen without cover in its starting area, and for how long on the way to each objective.

Times are in *ticks*, and a straight step from one cell to the next takes 10 of them. Each of the three calls ends with a *verdict*, which adds up its results and says which team they favor.

The server also finds sightlines that are too long, and tells a level editor what's visible from its cursor. Its main rules for sight, running times and map versions are proved for every map, while cover and most of the verdict are only tested. [The last section](#whats-proved-and-whats-tested) says exactly which is which.

## Is my arena fair?

Build the server and start it. It keeps maps in memory and has no sign-in, so listen only where every client is trusted.

```sh
stet build
tmp/main --listen 127.0.0.1:9000
```

In this arena, the teams start at `A` and `B`, each `#` is a wall, and each `=` is low cover. The flag will be at `[3,1]`, which is one cell left of the middle.

    A...#...B
    ..=...=..
    ....#....

Run this in a second terminal. It uploads the arena, makes the three calls, and prints their verdicts.

```sh
python3 - <<'END'
import json, socket, threading
server = socket.create_connection(("127.0.0.1", 9000))
requests = b'''\
{"id":0,"op":"upload","map":"yard","rows":["A...#...B","..=...=..","....#...."],"objectives":{"flag":[3,1]}}
{"id":1,"op":"arrivals","map":"yard"}
{"id":2,"op":"contacts","map":"yard"}
{"id":3,"op":"approaches","map":"yard"}
'''

def send():
    server.sendall(requests)
    server.shutdown(socket.SHUT_WR)

# Read while sending, or a large batch will stall.
threading.Thread(target=send, daemon=True).start()
verdicts = {}
for line in server.makefile(encoding="utf-8"):
    answer = json.loads(line)
    if answer["type"] == "error":
        raise SystemExit(answer["message"])
    if answer["type"] == "done":
        verdicts[answer["id"]] = answer["verdict"]

for id, call in [(1, "arrivals"), (2, "contacts"), (3, "approaches")]:
    print(call, json.dumps(verdicts[id]))
END
```

It prints these lines:

```text
arrivals {"favored": "a", "a": {"results": 1, "outright": 0, "lead": 20}, "b": {"results": 0, "outright": 0, "lead": 0}}
contacts {"favored": "even", "a": {"results": 0, "outright": 0, "lead": 0}, "b": {"results": 0, "outright": 0, "lead": 0}}
approaches {"favored": "a", "a": {"results": 1, "outright": 0, "lead": 20}, "b": {"results": 0, "outright": 0, "lead": 0}}
```

In a verdict, `favored` is `a`, `b`, `even` or `undecided`. The last of those is a tie that shows nothing, because there were no results or nobody can reach an objective. Each team then has its score: the number of `results` that favor it, how many of those it wins `outright` (whatever the times), and its total `lead` in ticks in the others.

So this arena isn't fair. The teams meet on equal terms, but team a reaches the flag 20 ticks sooner, and is exposed for 20 fewer ticks on the way. Move the flag to `[4,1]` and run the script again, and all three verdicts are `even`.

## Maps

A cell is `[x,y]`, and `[0,0]` is the top left.

| Tile | Meaning |
|-|-|
| `.` | Floor |
| `A` `B` | Floor in a team's starting area. Each team needs at least one |
| `#` | A wall |
| `=` | Low cover. A step onto it takes 20 more ticks |
| `~` | Smoke. It's floor to a runner, and hides what's behind it |
| `^` `v` `<` `>` | A drop, which is entered and left only the way that it points |

A straight step takes 10 ticks. A diagonal one takes 14, and needs floor or smoke on all four cells around the corner that it crosses.

Two standing players see each other unless the line between their cells' centers touches a wall or smoke, even at a corner. The exception is at *arm's length*: players in one cell, or in cells that share a side, always see each other. So a player in smoke sees only that far, and is seen only from there.

A player *has cover* if the line touches low cover in a neighboring cell, unless the opponent stands on that cell or the player stands on low cover. Smoke isn't cover.

## Protocol

Each line over TCP is one JSON object. A request has an integer `id` of your choosing and an `op`. Its answers have that `id`, a `type`, and the `version` of the map that they describe. A line that's empty, or has only spaces, tabs and carriage returns, is skipped and gets no answer.

### Quick calls

A quick call gets one answer.

| Quick call | Fields | Answer |
|-|-|-|
| `upload` | `map`, `rows`, optional `objectives` | `stored`, with the rectangle that `changed`, corners included |
| `place` | `map`, `tiles` | `stored`, likewise. To move a wall, send `"tiles":[{"at":[1,1],"tile":"."},{"at":[1,0],"tile":"#"}]` |
| `visible` | `map`, `from` | `view`, with `spans` of `[y, first x, last x]`, and the cells among them that are `covered` |
| `download` | `map` | `map`, with `rows` and `objectives` |
| `delete` | `map` | `deleted` |
| `list` | | `maps`, with their `names` |
| `cancel` | `call`, the id of a background call | `cancel_result`, with `was_open` |

### Background calls

| Background call | Fields | Results |
|-|-|-|
| `arrivals` | `map` | An `arrival` for each `objective`, with the `ticks` and `path` of teams `a` and `b`. A team that can't get there is left out |
| `contacts` | `map`, optional `spacing` and `limit` | A `contact` for each first sighting, earliest first |
| `sightlines` | `map`, `longer_than` (in whole cells), optional `spacing` and `limit` | A `sightline` with `from`, `to` and `length`, longest first |
| `approaches` | `map`, optional `slack` | One `spawn`, and then an `approach` for each `objective`, in the order of `arrivals` |

`spacing` is a whole number of steps from 0 to 256, and 4 unless you say. `slack` is a whole number of ticks from 0 to 500, and 100 unless you say.

A background call answers `started`, then its results, and then one of these. Other calls' messages may come in between.

- `done` has the `count` of results, and the [`verdict`](#verdicts) if there's one. `has_more` is true if `limit` cut the results short. For `arrivals` and `approaches`, `unreachable` names the objectives that neither team can reach, in the order of the results. It's left out if there are none.
- `outdated` means that someone changed the map. It has the rectangle that `changed`, and the `new_version` unless the map was deleted.
- `canceled` follows your `cancel`.
- `error` has a `message` and the `code` `stopped`, if the server couldn't finish, as when it runs out of memory.

For example, these requests upload a small map and ask for its contacts:

```json
{"id":1,"op":"upload","map":"corner","rows":["..=B","A###"]}
{"id":2,"op":"contacts","map":"corner"}
```

A new server answers that team a rounds the corner at tick 10, and finds team b already behind low cover:

```json
{"type":"stored","id":1,"version":1,"changed":{"from":[0,0],"to":[3,1]}}
{"type":"started","id":2,"version":1}
{"type":"contact","id":2,"version":1,"tick":10,"favored":"b","a":{"at":[0,0],"has_cover":false,"ticks":10,"path":[[0,1],[0,0]]},"b":{"at":[3,0],"has_cover":true,"ticks":0,"path":[[3,0]]}}
{"type":"done","id":2,"version":1,"count":1,"has_more":false,"verdict":{"favored":"b","a":{"results":0,"outright":0,"lead":0},"b":{"results":1,"outright":1,"lead":0}}}
```

### Versions

Each change to a map gives it a new version, and ends the background calls about the old one.

A request that names a `map` may add a `version`, and is then refused unless that's the current one. So an `upload` with a `version` can't overwrite a colleague's edits, and gets `no_such_map` if the map is gone. One with no `version` makes the map, or replaces whatever is there.

Versions start again when the server does, so an old one can match a different map. An editor should forget its versions whenever it reconnects.

### Refusals and limits

A request that's refused gets just an `error`, with a `message`, and the connection carries on. Its `code` is `bad_request`, `bad_map`, `no_such_map`, `stale_version`, `id_in_use`, `too_many_calls` or `full`.

The limits are 256 by 256 cells, 64 objectives, 128 bytes in a name, 1,024 maps, 8 open calls on a connection, 2,000 results from a call, and 4 MiB in a request.

### When a connection closes

You may close your sending side after your last request, and you still get all of your results.

When the server closes a connection itself, the connection's open calls end too. Unless you've stopped reading, it first sends an `error` with no `id`, and one of these codes:

| Code | Why the connection was closed |
|-|-|
| `bad_request` | A line that isn't blank had no integer `id` |
| `too_large` | A line was over 4 MiB, even a blank one |
| `idle` | You sent no request or blank line for an hour, or stalled for a minute partway through a request |
| `full` | The server had no room for another connection |
| `shutting_down` | The server is shutting down |
| `stopped` | The server gave up on the connection, as when a request doesn't fit in its memory |

After `stopped`, an edit that got no answer was made in full or not at all, so reconnect and `download` the map to see which.

**Read while you send.** Once unread answers fill the connection's buffers, your calls pause and the server stops reading requests. If you then read nothing for a minute, it resets the connection, with no error. So a client that sends a large batch before it reads will hang, and be cut off. One that reads as it sends, like the script above, can send any number.

## What the results mean

### Arrivals

An arrival is the fastest route to an objective from any of a team's starting cells, whether or not it's seen on the way.

### Contacts

Both teams spread from their starting areas at tick 0, along every route at once. A runner stops on coming into sight of a cell that the other team has reached by then, and that's a contact. The opponent is put in the best such cell: one with cover, then the one reached soonest, then the nearest.

Every contact promises that:
- Its two players see each other, and its `tick` is the later of their times. The other waits in place until then.
- Each player has a legal path of exactly their `ticks`, and isn't seen before its last cell.
- No player of that team gets to that cell sooner *without being seen on the way*.

Only the first contact also promises that no two players can see each other sooner, anywhere or by any route. If there's no contact, they never can. A later contact's cell may be reached sooner by running on through an earlier contact. On this map, with a `spacing` of 1, the contacts are at ticks 20 and 50:

    .....
    .#B#.
    ...#A

B could be at `[0,0]` at tick 30 along the top row, but A sees that row from tick 20. The second contact is that of the runner who goes unseen along the bottom.

### Sightlines

Every line that's too long is considered, between any two cells that either team can reach, longest first. `from` is the end that comes first in reading order, and equal lengths go by `from` and then `to`. Only `spacing` and `limit` leave a line out. So unless `has_more` is true, every line that's too long has both ends within `spacing` steps of a reported one that's at least as long.

An open room has many such lines, and a large one can reach the limit. Raise `spacing` or `longer_than` to see all of it.

### Spacing

A contact or a sightline is left out if both of its ends are within `spacing` steps (4 unless you say) of one that was already reported. These steps are straight, and go around walls and through smoke. Contacts that tie in both players' times and in length are all kept, so that a tie never decides who's favored.

Since the steps go through smoke, a reported lane can hide another across a smoke screen, although neither can be seen from the other. A smaller `spacing` shows it. On this map, `sightlines` with a `longer_than` of 5 gives only the top lane, and with a `spacing` of 1 it gives the bottom one too:

    A.........
    ~~~~~~~~~~
    B.......##

### Exposure, the spawn and approaches

A player in a cell is *exposed* at a tick if, by that tick or on it, the other team can reach a cell that sees the player, and against which the player has no cover. Opponents take their fastest routes, seen or not, and may wait, or stand in the player's own cell. The `watcher` is the one of those cells that's reached soonest, then the nearest, then the first in reading order. It has `at`, `ticks` and `path`.

**The spawn** has, for each of `a` and `b`, the earliest `tick` at which any of the team's starting cells is exposed, that cell as `at`, and its `watcher`. Of cells that tie, it's the one nearest its watcher, then the first in reading order. A team that's never exposed there is left out.

**In an approach,** a runner leaves any starting cell at tick 0, and never waits. A step is exposed if the runner is exposed in the cell that it ends on, at the tick that it ends, and all of its ticks then count. Of the legal routes that take at most `slack` ticks more than the team's fastest, an approach gives one with the fewest exposed ticks, and then the fewest ticks. The same map and `slack` always give the same one.

Each of `a` and `b` has `ticks`, `path`, `exposed` (in ticks), `exposed_at` (the cells that its exposed steps end on), and the `watcher` of the first of those, if there's one. A team that can't get there is left out. On this map, with a flag at `[2,1]`, A's fastest route is along the bottom, and is exposed for all of its 30 ticks:

    ...###
    .#.###
    A....B

With a `slack` of 20 or more, A goes round the top, which takes 50 ticks with only 20 exposed.

### Who is favored

In an arrival or a contact, `favored` is the side that arrives first, by a `lead` in ticks, or else `even`. But a side wins outright, with no `lead`, if it alone can reach the objective, or it alone has cover at the contact.

A spawn favors the side that's exposed later, and an approach the side with fewer exposed ticks, even if it arrives later. The `lead` is the difference. A side wins outright if it alone is never exposed in its spawn, or alone can reach the objective. If both teams are left out of a result, it's `even` with no `lead`.

### Verdicts

The `verdict` of a complete `arrivals`, `contacts` or `approaches` call goes to the side with more results, then more outright wins, then the greater total lead. A tie is `even`, or `undecided` if the call has `unreachable` or no results at all. A single result is never `undecided`.

**The verdict on contacts** counts places, so its numbers can differ from a count of the list. It always comes from the contacts that a `spacing` of 4 gives, whichever you asked for, and `limit` counts only the listed ones.
- Two contacts are in one place if they tie in `tick`, earlier time and length, have the same `favored` and `lead`, and both players of either one are within 4 steps of the other's line. A chain of such pairs is one place too.
- A place adds one to its side's `results`, and adds its outright win or its `lead` once.

## Speed and memory

These times were measured on 256 by 256 maps, one call at a time. They aren't limits: nothing stops a slow call, and a busy machine or another map may take longer.

| Call | Map | About |
|-|-|-|
| `visible` | Any that was tried | 2 to 8 ms |
| `arrivals` | Any that was tried | 0.1 s or less |
| `contacts` | Open or cluttered, with small starting areas | 3 s or less |
| `contacts` | A field of scattered pillars | 15 to 20 s |
| `contacts` | The left half all `A`, and the right half all `B` | 30 s |
| `contacts` | `A` and `B` alternating, with some pillars or low cover | 40 s, the slowest found |
| `sightlines` | Cluttered, or a town of streets | 1 s or less |
| `sightlines` | Open | 5 s |
| `sightlines` | Scattered pillars, or a picket fence | 15 to 25 s |
| `sightlines` | Open, with a `spacing` of 10 and a `longer_than` of 0 | 25 s |
| `sightlines` | Pillars or a fence, with a `spacing` of 9 and a `longer_than` of 0 | 60 to 85 s, the slowest found |
| `approaches` | Cluttered, or one winding corridor | 2 s or less |
| `approaches` | Open, with or without low cover | 5 s |
| `approaches` | Scattered pillars, or picket fences | 20 to 25 s |
| `approaches` | Scattered pillars, with low cover on every other cell | 30 s, the slowest found at the usual `slack` |
| `approaches` | Dozens of small detours and then open ground, with a `slack` of 500 | 20 s |
| `approaches` | The same with pillars | 40 s, the slowest found |

Scattered smoke takes about as long as pillars or a fence in the same cells. On a map that's nearly all smoke, a call takes 3 s or less, or up to 15 s for `contacts` between thousands of starting cells.

The time for `contacts` grows with the number of pairs of opposing starting cells that see each other, and it sends no contact until it has looked at them all. Its verdict adds a second at most. `sightlines` is slowest on open ground, with the smallest `spacing` that gets through most of the map before it reaches the limit.

`approaches` spends most of its time taking the view from every cell, before it sends the spawn. The number of objectives hardly matters, and `slack` only does where many detours each save a little exposure.

The server takes about 10 connections for each GB of its memory, and tells the rest that it's `full`. That isn't memory set aside for them. On the largest maps, 8 calls at once take 50 to 70 MB, or 170 MB if each finds 2,000 sightlines, and one `contacts` call on alternating `A` and `B` takes 80 MB. One `approaches` call takes 20 to 40 MB, and 8 take 100 to 180 MB. With a `slack` of 500, the most found was 80 MB for one, and 550 MB for 8. Calls that don't fit end with `stopped`.

## What's proved, and what's tested

### Proved

These hold for every map.

*Sight*
- Sight is mutual. A view has exactly the cells whose line touches no wall or smoke, and those at arm's length that aren't walls. Nothing is seen from inside a wall.
- Nobody sees through smoke, and a player in it sees just what's at arm's length. Where a line touches no smoke, only a wall blocks it.

*Running*
- A legal step never jumps, enters a wall, cuts a wall's corner or goes the wrong way over a drop. Each step that's described under Maps is legal, and takes the time given there.
- No legal route beats an arrival, and a team is left out only if it has no route.
- Turning any amount of floor (`.`) into smoke never changes the ticks of an arrival, or whether a team gets there.

*Contacts and sightlines*
- A contact's players see each other, and its tick is the later of their times. Each time is the soonest that the team can be in that cell without being seen on the way.
- Contacts are found earliest first. No two opponents can see each other before the first one, or at all if there's none.
- A sightline's ends see each other, and are farther apart than `longer_than`.
- Unless `has_more` is true, every line that's too long, between cells that either team can reach, has both ends within `spacing` steps of a found one that's at least as long.

*Exposure*
- A spawn's cell is one of the team's starting cells, and is exposed at its `tick`. None is exposed sooner, or at all if the team is left out.
- An approach is within `slack`, and its `exposed` and `exposed_at` are those of its path. No legal route within `slack` is less exposed, or as exposed and quicker. A team is left out only if it has no route.
- A watcher sees the player, who has no cover from it. No opponent can do that sooner.

*Fairness*
- In an arrival, a spawn or an approach, `favored` and `lead` follow from the ticks, as described above.
- The `done` of `arrivals` and `approaches` names exactly the objectives to which neither team has a legal route, in order. A verdict is never `even` if its call names one, or has no results.
- Take a map whose mirror image or half turn just swaps the teams. Its spawn is `even`. Team a is as quick to an objective, and as exposed on the way, as team b is to the matching objective.

*Versions*
- A view or a result is true of the version that its message names. An open call is always on its map's current version, and gets no results after it has ended.
- Changing a tile or an objective gives the map a new version. Each open call on that map ends with exactly one `outdated`, which has the new version and a region that holds every changed cell. If the map was deleted, the region is all of it. No other call is touched.
- An upload that names a version is refused unless the map is at that version. A refused upload changes no map and ends no call.

### Where the proofs stop

- The proofs begin with a request and a map that have already been read. They don't show that a call finishes.
- They show that each result that's queued for a client is true, but not that every result is queued. So the order of contacts, the first contact, and that no long line is missed are proved of what the search finds. That you get all of it, in order, is only tested.
- Who has cover is only tested. The proofs about exposure take the server's word for it.

### Checked on every call

The server checks two things as it runs. A call that fails either check ends with `stopped`, and the proofs above rely on that.
- Every reported time comes with a legal path of exactly that many ticks, for an arrival, a contact's player, a watcher or an approach. The server walks each path again before sending it, and checks an approach's exposure too. It's proved that no wrong path passes this check, and only tested that the search never offers one.
- A result was worked out for the same version and query as the call that it's sent to.

### Only tested

These are compared with slow, plain versions of the rules, on drawn maps of up to about 650 cells:
- The right players have cover.
- A contact's paths are the unseen ones, its opponent is put in the best cell, and the right later contacts are reported.
- Sightlines have the right order and `length`, players can reach their ends, and those that `spacing` hides are left out.
- The right watcher, and the right starting cell, is taken of those that tie in time. These maps have up to about 250 cells.

Other tests cover the rest:
- The steps of `spacing` go through smoke and stay on the map, and smoke gives no cover.
- `has_more` is true only when `limit` cut the results short.
- The results are the same wherever a search pauses, so a map and a `slack` always give the same approach.
- The right side is favored at a contact, and the rest of every `verdict` is right. That includes when it's `undecided`, how places are counted, that `spacing` never changes a verdict, and that a symmetric map's verdicts favor neither side.
- Requests other than `upload` are refused if they name an old version, an upload on the right version is stored, and each refusal has the right `code`.
- `changed` is the smallest region, and an edit places the tiles that it names.
- Results are all sent, in order, even with editors that race or stop reading.
- A call ends with `stopped` if the server can't finish it, as when it runs out of memory, and a client receives `stopped` if its request doesn't fit.
- Blank lines change no answer, and a connection is closed after an idle hour.
- Maps and requests are read correctly, and the answers are written correctly as JSON.

# Notes

## Open questions
None.

## Rules that must always hold
1. If I can see a standing player, that player can see me, and nobody sees through a wall.
2. Every arrival time comes with a path that a player could really run, in exactly that many ticks.
3. Nobody can reach an objective sooner than its arrival says, or see an opponent before the first contact. In every contact the players see each other, and neither could be in that cell sooner without being seen on the way.
4. One answer never mixes results from different versions of my map.
5. When I change the map, every call about the old version ends, and each is told once of a region that holds every changed tile and objective.
6. An arena that's the same for both teams is never said to favor one.
7. A sightline's ends see each other, and are farther apart than the length that I asked about.
8. Unless `has_more` is true, every line that's too long has both ends within `spacing` steps of a reported one that's at least as long.
9. The `spacing` that I ask for never changes a verdict.
10. An upload that names a version never replaces any other version.
11. An approach has a legal path of exactly its `ticks` and `exposed`, and no legal route within `slack` is less exposed.
12. No starting cell is exposed sooner than `spawn` says.
13. Nobody sees through smoke.
14. Turning floor into smoke never changes the ticks of an arrival.
15. A map with no smoke gets the answers that it would if there were no such tile.
16. If neither team can reach an objective, a complete `arrivals` or `approaches` call names it, and its verdict isn't `even`.
17. Blank lines between my requests never change their answers.
18. A cell of smoke is seen only from itself and the four cells beside it, since sight is mutual.

## Other rules
- Any change to a map ends all of its open calls, however far the change is from their results.
- An upload or an edit that changes nothing keeps the version, ends no call and has no `changed`. The order of objectives isn't a change.
- An upload's `version` is checked before its rows and objectives, so a bad map with an old version gets `stale_version`.
- `changed` is the smallest rectangle around the changed tiles and objectives, including cells that a resize removed.
- An edit places all of its tiles or none. If it names a cell twice, the later tile stays.
- Versions count up across all maps, and start again when the server does.
- A wall may cover an objective, which nobody can then reach. Nothing is visible from inside a wall.
- A player can stand on any tile but a wall, and players don't block each other.
- Smoke is a tile like any other, so placing it on a starting cell, low cover, a drop or a wall replaces that, and can change an arrival. Rule 14 is about `.`.
- Players who are diagonal neighbors don't see each other if any of the four cells around their corner is smoke, so they can pass each other with no contact.
- A drop only limits movement, and doesn't affect sight.
- Sightlines, and the `spawn` of an `approaches` call, begin to arrive only once the whole map has been surveyed.
- A runner's starting cell isn't a step, so it never counts toward `exposed`, even if it's exposed at tick 0.
- An unknown field is refused, and so is a field or an objective that's given twice. If that's the `id`, the error has the last one.
- A last line with no newline is ignored.
- The limit of 4 MiB is on every line, so a longer one gets `too_large` even if it's blank.
- The error for an id that's in use has no `id`, so that it isn't taken for the end of the open call.
- A client that closes its sending side still gets its results. A shutdown may wait up to 4 s for such a client's calls.
- A verdict on contacts counts all that a `spacing` of 4 gives, even if that's more than a call may list.
- The calls of a client that has left run on, and keep its connection's place, until there's something to send.
- Before it sends a connection's `stopped`, the server discards its input until there's a pause of 0.1 s, or for 2 s at most. A client that sends more after that is reset, and may miss the error if it's far behind in its reading. No error follows an answer that was cut off partway.
- A call has no limit on its time or its memory.
- A `spawn` is a result even if it leaves both teams out. So with no objectives, `approaches` is `even` for teams that can never meet, while `contacts` is `undecided`.
- A call pauses while its client isn't reading. A connection is closed after an hour with no request or blank line, or a minute of stalling partway through a request or an answer.

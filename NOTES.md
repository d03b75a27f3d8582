# Notes

## Open questions
None.

## Rules that must always hold
1. If I can see a standing player, that player can see me. Nobody sees through a wall or smoke, and a cell of smoke is seen only from itself and the four cells beside it.
2. Every arrival time comes with a path that a player could really run, in exactly that many ticks, and nobody can reach the objective sooner. Turning floor (`.`) into smoke never changes those ticks.
3. Nobody can see an opponent before the first contact. In every contact the players see each other, and neither could be in that cell sooner without being seen on the way.
4. A sightline's ends see each other, and are farther apart than the length that I asked about. Unless `has_more` is true, every line that's too long has both ends within `spacing` steps of a reported one that's at least as long.
5. No starting cell is exposed sooner than `spawn` says.
6. An approach has a legal path of exactly its `ticks` and `exposed`, and no legal route within `slack` is less exposed.
7. An arena that's the same for both teams is never said to favor one.
8. The `spacing` that I ask for never changes a verdict.
9. If neither team can reach an objective, a complete `arrivals` or `approaches` call names it, and its verdict isn't `even`.
10. One answer never mixes results from different versions of my map. When I change the map, every call about the old version ends, however far the change is from its results, and each is told once of a region that holds every changed tile and objective.
11. An upload that names a version never replaces any other version.
12. Blank lines between my requests never change their answers.

## Other rules

### Maps and edits
- An upload or an edit that changes nothing keeps the version, ends no call and has no `changed`. The order of objectives isn't a change, so the stored order stays.
- An upload's `version` is checked before its rows and objectives, so a bad map with an old version gets `stale_version`.
- `changed` takes in the objectives that changed as well as the tiles, and the cells that a resize removed.
- An edit places all of its tiles or none. If it names a cell twice, the later tile stays.
- Smoke is a tile like any other, so placing it on a starting cell, low cover, a drop or a wall replaces that, and can change an arrival.
- A wall may cover an objective, which nobody can then reach.
- Versions count up across all maps.

### Results
- A player can stand on any tile but a wall, and players don't block each other.
- Diagonal neighbors can pass each other with no contact, if any of the four cells around their corner is smoke.
- A runner's starting cell isn't a step, so it never counts toward `exposed`, even if it's exposed at tick 0.
- A `spawn` is a result even if it leaves both teams out. So with no objectives, `approaches` is `even` for teams that can never meet, while `contacts` is `undecided`.
- Sightlines begin to arrive only once the whole map has been surveyed.
- A call has no limit of its own on memory.

### Requests and connections
- An unknown field is refused, and so is a field or an objective that's given twice. If that's the `id`, the error has the last one.
- A last line with no newline is ignored.
- The error for an id that's in use has no `id`, so that it isn't taken for the end of the open call.
- A shutdown may wait up to 4 s for the calls of a client that has closed its sending side.
- The calls of a client that has left run on, and keep its connection's place, until there's something to send.
- Before it sends a connection's `stopped`, the server discards its input until there's a pause of 0.1 s, or for 2 s at most. A client that sends more after that is reset, and may miss the error if it's far behind in its reading. No error follows an answer that was cut off partway.

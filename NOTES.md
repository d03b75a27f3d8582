# Notes

## Open questions
- **Who may connect?** The spec names no users, so there's no sign-in, and every client can read and change every map.
- **Should maps survive a restart?** The editor has the original, so the server keeps them only in memory. Versions start again too, so a `version` from before a restart can match a different map. The alternative is to begin from the clock.
- **Should an upload be able to name a version?** It can't, so it replaces a colleague's edits with no warning. `place` and `delete` can.
- **Should the calls of a client that has left end at once?** The server can't tell it from one that only closed its sending side, so its calls and its connection last until there's something to send. With 256 MB, two clients that each left 8 slow calls kept everyone out for 33 s. The alternatives are a heartbeat message, or no results for a client that has stopped sending.
- **Should a call's time or memory be limited?** Neither is, and README.md has the worst that was measured. A limit would end some calls on legal maps with `stopped`.
- **How fast is a player?** The spec gives no speeds. A step takes 10 ticks, a diagonal one 14, and climbing onto low cover 20 more.
- **What makes a side favored?** At an objective, it's arriving first. At a sighting, it's being the only one behind low cover, or else being in place first.
- **Does height affect sight?** A drop only limits movement, since sight has to be mutual.

## Rules that must always hold
1. If I can see a standing player, that player can see me, and nobody sees through a wall.
2. Every arrival time comes with a path that a player could really run, in exactly that many ticks.
3. Nobody can reach an objective sooner than its arrival says, or see an opponent before the first contact. In every contact the players see each other, and neither could be in that cell sooner without being seen on the way.
4. One answer never mixes results from different versions of my map.
5. When I change the map, every call about the old version ends, and each is told once of a region that holds every changed tile and objective.
6. An arena that's the same for both teams is never said to favor one.
7. A sightline's ends see each other, and are farther apart than the length that I asked about.
8. Unless `has_more` is true, every line that's too long has both ends within `spacing` steps of a reported one that's at least as long.
9. The `spacing` that I ask for never changes a verdict.

## Other rules
- Any change to a map ends all of its open calls, however far the change is from their results.
- An upload or an edit that changes nothing keeps the version, ends no call and has no `changed`. The order of objectives isn't a change.
- `changed` is the smallest rectangle around the changed tiles and objectives, including cells that a resize removed.
- An edit places all of its tiles or none. If it names a cell twice, the later tile stays.
- Versions count up across all maps, and start again when the server does.
- A wall may cover an objective, which nobody can then reach. Nothing is visible from inside a wall.
- A player can stand on any tile but a wall, and players don't block each other.
- Sightlines begin to arrive only once the whole map has been surveyed.
- An unknown field is refused, and so is a field or an objective that's given twice. If that's the `id`, the error has the last one.
- A line that isn't JSON with an integer `id` is refused, and closes the connection. A last line with no newline is ignored.
- The error for an id that's in use has no `id`, so that it isn't taken for the end of the open call.
- A client that closes its sending side still gets its results. A shutdown may wait up to 4 s for such a client's calls.
- A verdict on contacts counts all that a `spacing` of 4 gives, even if that's more than a call may list.
- A call with no results has the verdict `even`, as when there's no objective or the teams can never meet.
- A call pauses while its client isn't reading. A connection is closed after an hour with no request, or a minute of stalling partway through a request or an answer.

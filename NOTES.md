# Notes

## Open questions
- **Who may connect?** The spec names no users, so there's no sign-in, and every client can read and change every map.
- **Should maps survive a restart?** The editor has the original, so the server keeps them only in memory.
- **How fast is a player?** The spec gives no speeds. A step takes 10 ticks, a diagonal one 14, and climbing onto low cover 20 more.
- **What makes a side favored?** At an objective, it's arriving first. At a sighting, it's being the only one behind low cover, or else being in place first.
- **Does height affect sight?** A drop only limits movement, since sight has to be mutual.

## Rules that must always hold
1. If I can see a standing player, that player can see me, and nobody sees through a wall.
2. Every arrival time comes with a path that a player could really run, in exactly that many ticks.
3. Nobody can reach an objective, or see an opponent, sooner than the server says.
4. One answer never mixes results from different versions of my map.
5. When I change the map, every call about the old version ends, and I'm told a region that holds every changed cell.
6. An arena that's the same for both teams is never said to favor one.

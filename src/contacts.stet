// Where the teams first see each other: the race's sightings, less those that show a place again.
import format { Flat }
import ./cover
import ./favor { Edge }
import ./grid { Cell, Grid, Team }
import ./movement { Route, Ticks }
import ./progress { Progress }
import ./race { Race }
import ./sight { can_see }
import ./sightings { Sighting, Sightings, first_arrives }
import ./strip { Spacing, Strip }

const steps_per_turn = 256

pub data Player { at: Cell, has_cover: Bool, route: Flat<Route> }

// At `tick`, the later of the two players arrives.
pub data Contact { tick: Ticks, edge: Flat<Edge>, a: Player, b: Player }

// Whether the player has a legal route, and no runner of the team is there sooner.
spec fn Player.is_true_of(self, grid: Grid, team: Team) -> Bool {
  @route.value.is_legal(grid, team, @at) and first_arrives(grid, team, @at, @route.value.ticks)
}

pub spec fn Contact.is_true_of(self, grid: Grid) -> Bool {
  @a.is_true_of(grid, :a)
    and @b.is_true_of(grid, :b)
    and can_see(grid, @a.at, @b.at)
    and @tick == max(@a.route.value.ticks, @b.route.value.ticks)
}

data Reported { sighting: Sighting, strip: Frozen<Strip> }

pub type Search { sightings: Sightings, spacing: Spacing, reported: List<Reported> = [] }

pub fn Search.grid(self) -> read Grid { @sightings.race.grid }

pub fn Search.new(grid: Grid, spacing: Spacing) -> Search {
  claim identical(result.grid(), grid)

  Search { sightings: Sightings(grid), spacing }
}

pub fn Search.advance(edit self) -> Progress<Contact> {
  claim identical(@grid(), old @grid())
  claim if result is :found(contact) { contact.is_true_of(@grid()) }

  for _ in 0..steps_per_turn {
    match @sightings.step() {
      :working => {}
      :found(sighting) => if not @repeats(sighting) { return :found(@report(sighting)) }
      :finished => return :finished
    }
  }

  :working
}

fn Search.repeats(self, sighting: Sighting) -> Bool {
  @reported.any(earlier => {
    earlier.sighting == sighting
      or (earlier.sighting.is_before(sighting)
        and earlier.strip.has_both(@grid(), sighting.a, sighting.b))
  })
}

fn Search.report(edit self, sighting: Sighting) -> Contact {
  proved require sighting.is_true_of(@sightings.race)

  claim result.is_true_of(@grid()) and result.tick == sighting.rank.tick

  strip = Frozen.of(Strip.around(@grid(), sighting.a, sighting.b, @spacing))
  @reported.push(Reported { sighting, strip })

  a = player(@sightings.race, :a, sighting.a, sighting.b)
  b = player(@sightings.race, :b, sighting.b, sighting.a)
  Contact { tick: max(a.route.value.ticks, b.route.value.ticks), edge: Flat(edge(a, b)), a, b }
}

fn player(race: Race, team: Team, at: Cell, opponent: Cell) -> Player {
  route = race.route(team, at) else panic("a runner has no route")
  Player { at, has_cover: cover.protects(race.grid, at, opponent), route: Flat(route) }
}

fn edge(a: Player, b: Player) -> Edge {
  match (a.has_cover, b.has_cover) {
    (true, false) => favor.outright(:a)
    (false, true) => favor.outright(:b)
    else => favor.by_time(a.route.value.ticks, b.route.value.ticks)
  }
}

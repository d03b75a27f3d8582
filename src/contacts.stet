// Where the teams first see each other: the race's sightings, less those that show a place again.
import format { Flat }
import ./cover
import ./favor { Edge, Scores }
import ./grid { Cell, Grid, Team }
import ./movement { Route, Ticks }
import ./places
import ./progress { Progress }
import ./race { Race }
import ./sight { can_see }
import ./sightings { Sighting, Sightings, can_ever_meet, can_meet_by, first_arrives }
import ./strip { Spacing, Strip }

const steps_per_turn = 256

pub data Player { at: Cell, has_cover: Bool, route: Flat<Route> }

// At `tick`, the later of the two players arrives.
pub data Contact { tick: Ticks, edge: Flat<Edge>, a: Player, b: Player }

// Whether the player has a legal route, and no runner of the team is there sooner.
spec fn Player.is_true_of(self, grid: Grid, team: Team) -> Bool {
  @route.value.is_legal(grid, team, @at) and first_arrives(grid, team, @at, @route.value.ticks)
}

pub spec fn Contact.is_true_of(self, grid: Grid) -> Bool {
  @a.is_true_of(grid, :a)
    and @b.is_true_of(grid, :b)
    and can_see(grid, @a.at, @b.at)
    and @tick == max(@a.route.value.ticks, @b.route.value.ticks)
}

fn Contact.new(race: Race, sighting: Sighting) -> Contact {
  proved require sighting.is_true_of(race)

  claim result.is_true_of(race.grid) and result.tick == sighting.rank.tick

  a = player(race, :a, sighting.a, sighting.b)
  b = player(race, :b, sighting.b, sighting.a)
  tick = max(a.route.value.ticks, b.route.value.ticks)
  Contact { tick, edge: Flat(sighting.edge(race)), a, b }
}

data Reported { sighting: Sighting, strip: Frozen<Strip> }

fn Reported.hides(self, grid: Grid, later: Sighting) -> Bool {
  @sighting == later or (@sighting.is_before(later) and @strip.has_both(grid, later.a, later.b))
}

pub type Search { sightings: Sightings, spacing: Spacing, reported: List<Reported> = [] }
  claim match @reported.last() {
    some(last) => @sightings.latest_tick is some(tick) and last.sighting.rank.tick <= tick
    none => @sightings.latest_tick is none
  }

pub fn Search.grid(self) -> read Grid { @sightings.race.grid }

// The tick of the last contact that was found.
pub spec fn Search.latest_tick(self) -> Ticks? { @reported.last()?.sighting.rank.tick }

pub fn Search.new(grid: Grid, spacing: Spacing) -> Search {
  claim identical(result.grid(), grid) and result.latest_tick() is none

  Search { sightings: Sightings(grid), spacing }
}

pub fn Search.advance(edit self, steps: Int = steps_per_turn) -> Progress<Contact> {
  claim identical(@grid(), old @grid())
  claim if result is :found(contact) {
    contact.is_true_of(@grid()) and @latest_tick() == contact.tick
  } else {
    @latest_tick() == old @latest_tick()
  }

  // Contacts come earliest first. No two players can meet before the first, or if there's none.
  claim match (result, old @latest_tick()) {
    (:found(contact), some(previous)) => previous <= contact.tick
    (:found(contact), none) => not can_meet_by(@grid(), contact.tick - 1)
    (:finished, none) => not can_ever_meet(@grid())
    else => true
  }

  for _ in 0..steps {
    sighting = match @sightings.step() {
      :working => continue
      :found(found) => found
      :finished => return :finished
    }

    grid = @sightings.race.grid
    if @reported.any(earlier => earlier.hides(grid, sighting)) { continue }
    strip = Frozen.of(Strip.around(grid, sighting.a, sighting.b, @spacing))
    @reported.push(Reported { sighting, strip })
    return :found(Contact(@sightings.race, sighting))
  }

  :working
}

// Returns the scores of a search that has finished.
pub fn Search.scores(self) -> Scores { places.scores(@sightings.race, @sightings.taken) }

fn player(race: Race, team: Team, at: Cell, opponent: Cell) -> Player {
  route = race.route(team, at) else panic("a runner has no route")
  Player { at, has_cover: cover.protects(race.grid, at, opponent), route: Flat(route) }
}

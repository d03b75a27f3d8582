// When each cell becomes exposed, for a player of each team. It stays exposed from then on, since
// an opponent may wait.
import format { Flat }
import ./cover
import ./grid { Cell, Grid, Team }
import ./movement { Route, Ticks }
import ./race { Race }
import ./race_frontier { RaceRunner }
import ./sight { Sight, can_see }
import ./threats { Posts, Threat }

// Whether an opponent at `from` sees a player who has no cover from there.
pub spec fn threatens(grid: Grid, from: Cell, player: Cell) -> Bool {
  opaque
  can_see(grid, player, from) and not cover.protects(grid, player, from)
}

// The rule: whether the team's opponents can reach a cell that threatens this one, by this tick.
pub spec fn is_exposed(grid: Grid, team: Team, cell: Cell, tick: Int) -> Bool {
  opaque
  any from: Cell {
    any route: Route {
      threatens(grid, from, cell)
        and route.is_legal(grid, team.opponent(), from)
        and route.ticks <= tick
    }
  }
}

// The opponent who exposes a cell first.
pub data Watcher { at: Cell, route: Flat<Route> }

// Whether the watcher has a legal route to a cell that threatens this one, and none comes sooner.
pub spec fn Watcher.is_true_of(self, grid: Grid, team: Team, cell: Cell) -> Bool {
  @route.value.is_legal(grid, team.opponent(), @at)
    and threatens(grid, @at, cell)
    and every tick: Ticks {
      is_exposed(grid, team, cell, tick) == (@route.value.ticks <= tick)
    }
}

// Whether the cell is exposed just from this threat's arrival on, or never if there's none.
spec fn is_first(found: Threat?, race: Race, team: Team, cell: Cell) -> Bool {
  opaque
  (if found is some(threat) {
    threatens(race.grid, threat.at, cell) and race.ticks(team.opponent(), threat.at) == threat.ticks
  } else {
    true
  })
    and every from: Cell {
      if threatens(race.grid, from, cell) {
        threats.is_no_later(found, race.ticks(team.opponent(), from))
      }
    }
}

proof fn is_exposed_from_then_on(found: Threat?, race: Race, team: Team, cell: Cell) {
  require race.is_unbeaten(), race.is_attained(), is_first(found, race, team, cell)

  claim every tick: Ticks {
    is_exposed(race.grid, team, cell, tick) == (found is some(threat) and threat.ticks <= tick)
  }

  if found is some(threat) {
    prove race.frontier.has(RaceRunner {
      team: team.opponent(),
      cell: threat.at,
      ticks: threat.ticks,
    })
  }
}

// The first threat to a player of each team, in one cell.
data Threats { to_a: Threat?, to_b: Threat? }

spec fn Threats.are_first(self, race: Race, cell: Cell) -> Bool {
  is_first(@to_a, race, :a, cell) and is_first(@to_b, race, :b, cell)
}

// A survey of the grid, which takes one view from each cell.
pub type Exposure {
  pub readonly race: Frozen<Race>,
  sight: Frozen<Sight>,
  a_posts: Frozen<Posts>,
  b_posts: Frozen<Posts>,
  rows: List<Frozen<List<Threats>>> = [],
}
  claim @race.is_unbeaten() and @race.is_attained() and identical(@sight.grid, @race.grid)
  claim @a_posts.are_of(@race.value, :a) and @b_posts.are_of(@race.value, :b)
  claim every cell: Cell {
    if @race.grid.has(cell) and cell.y < @rows.size {
      @rows[cell.y].value.get(cell.x) is some(found) and found.are_first(@race.value, cell)
    }
  }

pub fn Exposure.new(grid: Grid) -> Exposure {
  claim identical(result.grid(), grid)

  race = Frozen.of(Race.finished(grid))
  Exposure {
    race,
    sight: Frozen.of(Sight(grid)),
    a_posts: Frozen.of(Posts(race.value, :a)),
    b_posts: Frozen.of(Posts(race.value, :b)),
  }
}

pub fn Exposure.grid(self) -> read Grid { @race.grid }

pub fn Exposure.is_complete(self) -> Bool { @rows.size == @grid().height }

pub fn Exposure.survey_next_row(edit self) {
  require not @is_complete()

  claim identical(@grid(), old @grid())

  row = List.filled_by(@grid().width, x => @survey(Cell(x, @rows.size)))
  @rows.push(Frozen.of(row))
}

fn Exposure.survey(self, cell: Cell) -> Threats {
  claim result.are_first(@race.value, cell)

  view = @sight.view(cell)
  Threats {
    to_a: @b_posts.first_threat(@grid(), cell, view),
    to_b: @a_posts.first_threat(@grid(), cell, view),
  }
}

// Returns the first threat to a player of this team.
pub fn Exposure.threat(self, team: Team, cell: Cell) -> Threat? {
  require @is_complete(), @grid().has(cell)

  claim every tick: Ticks {
    is_exposed(@grid(), team, cell, tick) == (result is some(threat) and threat.ticks <= tick)
  }

  claim if result is some(threat) {
    threatens(@grid(), threat.at, cell) and @race.ticks(team.opponent(), threat.at) == threat.ticks
  }

  both = @rows[cell.y].value[cell.x]
  found = if team is :a { both.to_a } else { both.to_b }
  proof is_exposed_from_then_on(found, @race.value, team, cell)
  found
}

pub fn Exposure.exposes(self, team: Team, cell: Cell, tick: Ticks) -> Bool {
  claim result == is_exposed(@grid(), team, cell, tick)

  @threat(team, cell) is some(threat) and threat.ticks <= tick
}

pub fn Exposure.watcher(self, team: Team, cell: Cell) -> Watcher? {
  claim match result {
    some(watcher) => watcher.is_true_of(@grid(), team, cell)
    none => every tick: Ticks { not is_exposed(@grid(), team, cell, tick) }
  }

  at = (try @threat(team, cell)).at
  route = @race.route(team.opponent(), at) else panic("a watcher has no route")
  Watcher { at, route: Flat(route) }
}

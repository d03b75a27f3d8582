// When each cell becomes exposed, for a player of each team. It stays exposed from then on, since
// an opponent may wait.
import format { Flat }
import ./grid { Cell, Grid, Team }
import ./movement { Route, Ticks }
import ./race { Race }
import ./sight { Sight }
import ./threats { Posts, Threat }

// The opponent who exposes a cell first.
pub data Watcher { at: Cell, route: Flat<Route> }

// The first threat to a player of each team, in one cell.
data Threats { to_a: Threat?, to_b: Threat? }

// A survey of the grid, which takes one view from each cell.
pub type Exposure {
  pub readonly race: Frozen<Race>,
  sight: Frozen<Sight>,
  a_posts: Frozen<Posts>,
  b_posts: Frozen<Posts>,
  rows: List<Frozen<List<Threats>>> = [],
}

pub fn Exposure.new(grid: Grid) -> Exposure {
  race = Frozen.of(Race.finished(grid))
  Exposure {
    race,
    sight: Frozen.of(Sight(grid)),
    a_posts: Frozen.of(Posts(race.value, :a)),
    b_posts: Frozen.of(Posts(race.value, :b)),
  }
}

pub fn Exposure.grid(self) -> read Grid { @race.grid }

pub fn Exposure.is_complete(self) -> Bool { @rows.size == @grid().height }

pub fn Exposure.survey_next_row(edit self) {
  require not @is_complete()

  row = List.filled_by(@grid().width, x => @survey(Cell(x, @rows.size)))
  @rows.push(Frozen.of(row))
}

fn Exposure.survey(self, cell: Cell) -> Threats {
  view = @sight.view(cell)
  Threats {
    to_a: @b_posts.first_threat(@grid(), cell, view),
    to_b: @a_posts.first_threat(@grid(), cell, view),
  }
}

// Returns the first threat to a player of this team.
pub fn Exposure.threat(self, team: Team, cell: Cell) -> Threat? {
  require @is_complete(), @grid().has(cell)

  threats = @rows[cell.y].value[cell.x]
  if team is :a { threats.to_a } else { threats.to_b }
}

pub fn Exposure.exposes(self, team: Team, cell: Cell, tick: Ticks) -> Bool {
  @threat(team, cell) is some(threat) and threat.ticks <= tick
}

pub fn Exposure.watcher(self, team: Team, cell: Cell) -> Watcher? {
  at = (try @threat(team, cell)).at
  route = @race.route(team.opponent(), at) else panic("a watcher has no route")
  Watcher { at, route: Flat(route) }
}

// The places from which a team can catch a player in the open, and which of them comes first.
import ./cover
import ./grid { Cell, Coordinate, Grid, Team }
import ./movement { Ticks }
import ./race { Race }
import ./sight { Span, shows }

const window = 16

// An opponent's earliest arrival at a cell that sees a player who has no cover from it.
pub data Threat { at: Cell, ticks: Ticks }

fn Threat.is_before(self, other: Threat, player: Cell) -> Bool {
  if @ticks != other.ticks { return @ticks < other.ticks }
  (@at.distance_squared(player), @at.y, @at.x)
    < (other.at.distance_squared(player), other.at.y, other.at.x)
}

// A team's earliest arrival at a cell, and the soonest in the `window` cells from there eastward.
data Post { ticks: i32?, soonest_ahead: i32? }

// One team's arrivals, laid out so that a search can skip the ground that it reaches too late.
pub type Posts { rows: List<List<Post>> }
  claim every row in @rows { looks_ahead(row) }

spec fn looks_ahead(row: [Post]) -> Bool {
  every x in 0..row.size {
    every ahead in x..min(x + window, row.size) {
      if row[ahead].ticks is some(ticks) {
        row[x].soonest_ahead is some(soonest) and soonest <= ticks
      }
    }
  }
}

pub spec fn Posts.ticks(self, cell: Cell) -> Ticks? {
  (try (try @rows.get(cell.y)).get(cell.x)).ticks
}

pub spec fn Posts.are_of(self, race: Race, team: Team) -> Bool {
  every cell: Cell {
    if race.grid.has(cell) { @ticks(cell) == race.ticks(team, cell) }
  }
}

pub fn Posts.new(race: Race, team: Team) -> Posts {
  claim result.are_of(race, team)

  Posts { rows: List.filled_by(race.grid.height, y => row_posts(race, team, y)) }
}

fn row_posts(race: Race, team: Team, y: Coordinate) -> List<Post> {
  claim result.size == race.grid.width and looks_ahead(result)
  claim every x in 0..result.size { result[x].ticks == race.ticks(team, Cell(x, y)) }

  times =
    List.filled_by(race.grid.width, x => race.ticks(team, Cell(x, y)).map(ticks => i32(ticks)))
  List.filled_by(times.size, x => Post {
    ticks: times[x],
    soonest_ahead: times[x..].first_items(window).filter_map(ticks => ticks).min(),
  })
}

// When the team can be in this cell, unless the player has cover from it.
pub spec fn Posts.threat_ticks(self, grid: Grid, player: Cell, at: Cell) -> Ticks? {
  if cover.protects(grid, player, at) { none } else { @ticks(at) }
}

pub spec fn is_no_later(first: Threat?, arrival: Ticks?) -> Bool {
  if arrival is some(ticks) { first is some(threat) and threat.ticks <= ticks } else { true }
}

// Returns the threat in a player's view that's reached soonest, then the nearest, then the first in
// reading order.
pub fn Posts.first_threat(self, grid: Grid, player: Cell, view: [Span]) -> Threat? {
  claim if result is some(threat) {
    shows(view, threat.at) and @threat_ticks(grid, player, threat.at) == threat.ticks
  }

  claim every cell: Cell {
    if shows(view, cell) { is_no_later(result, @threat_ticks(grid, player, cell)) }
  }

  var first: Threat? = none
  for done, span in view {
    row = @rows[span.y]
    var x: Int = span.first
    while x <= span.last {
      invariant if first is some(threat) {
        shows(view, threat.at) and @threat_ticks(grid, player, threat.at) == threat.ticks
      }

      invariant every cell: Cell {
        if shows(view[..done], cell) or (span.has(cell) and cell.x < x) {
          is_no_later(first, @threat_ticks(grid, player, cell))
        }
      }

      // No cell of the window can do better than its soonest arrival at its nearest cell.
      post = row[x]
      nearest = Cell(player.x.clamp(x, x + window - 1), span.y)
      if not would_be_first(player, nearest, post.soonest_ahead, first) {
        x += window
        continue
      }

      at = Cell(x, span.y)
      if post.ticks is some(ticks) and would_be_first(player, at, ticks, first) {
        if cover.protects(grid, player, at) {
          x = cover.shelter_end(player, at)
        } else {
          first = Threat { at, ticks }
        }
      }

      x += 1
    }
  }

  first
}

inline fn would_be_first(player: Cell, at: Cell, arrival: i32?, first: Threat?) -> Bool {
  ticks = arrival else return false
  if first is some(other) { Threat { at, ticks }.is_before(other, player) } else { true }
}

// A map as a designer uploads it: a grid on which both teams can start, and its objectives.
import ./grid { Cell, Grid, Team, Tile }
import ./movement { is_unreachable }
import ./refusal { Refusal }

pub const max_objectives = 64

pub type Name = Text where 1 <= it.size <= 128

pub type Arena { pub readonly grid: Grid, pub readonly objectives: Map<Name, Cell> }

pub fn Arena.new(take grid: Grid, take objectives: Map<Name, Cell>) -> Arena fails Refusal {
  for team in Team.all {
    if not grid.rows.any(row => row.has(team.start)) {
      fail Refusal(:bad_map, "team {team.name} has no starting area")
    }
  }

  if objectives.size > max_objectives {
    fail Refusal(:bad_map, "a map has at most {max_objectives} objectives")
  }

  for _, cell in objectives { grid.check_has(cell) }

  Arena { grid, objectives }
}

// Those of the first `count` objectives that neither team can reach, in order.
pub spec fn Arena.unreachable_names(self, count: Int) -> [Name] {
  if count <= 0 { return [] }
  earlier = @unreachable_names(count - 1)
  if count <= @objectives.size and is_unreachable(@grid, @objectives.value_at(count - 1)) {
    earlier + [@objectives.key_at(count - 1)]
  } else {
    earlier
  }
}

pub data Placement { at: Cell, tile: Tile }

// Returns the map with all of the tiles placed, in order.
pub fn Arena.edited(self, placements: [Placement]) -> Arena fails Refusal {
  var grid = @grid
  for placement in placements { grid.set(placement.at, placement.tile) }
  Arena(grid, @objectives)
}

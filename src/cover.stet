// Low cover doesn't block a standing player's sight, but one who is right behind it can duck.
import ./grid { Cell, Grid, max_side }
import ./sight { Span, line_touches }

// Whether the line to `threat` touches low cover beside `player`. Cover that the threat stands on
// doesn't count, and a player who stands on cover has none.
pub fn protects(grid: Grid, player: Cell, threat: Cell) -> Bool {
  x = player.x + (threat.x - player.x).sign()
  y = player.y + (threat.y - player.y).sign()
  is_behind_cover = [Cell(x, player.y), Cell(player.x, y), Cell(x, y)].any(beside => {
    grid.get(beside) == :low_cover and beside != threat and line_touches(player, threat, beside)
  })

  is_behind_cover and grid.get(player) != :low_cover
}

// If the player has cover from `threat`, that holds eastward along its row, at least as far as the
// column that's returned. Each cell beside the player shelters a wedge, and this is where one ends.
pub fn shelter_end(player: Cell, threat: Cell) -> Int {
  claim result >= threat.x
  claim every grid: Grid {
    every other: Cell {
      if protects(grid, player, threat) and other.y == threat.y and threat.x <= other.x <= result {
        protects(grid, player, other)
      }
    }
  }

  depth = (threat.y - player.y).abs()
  if depth <= 1 { return threat.x }  // In these rows, a threat may stand on the cover.

  // The line to a threat that's `dx` columns east of the player touches these cells beside the
  // player, where "ahead" is toward the threat's row:
  //   west            if                dx <= -depth
  //   ahead and west  if  -3 * depth <= dx <= -depth / 3
  //   ahead           if      -depth <= dx <= depth
  //   ahead and east  if   depth / 3 <= dx <= 3 * depth
  //   east            if       depth <= dx
  // `ends` has the upper bounds of the first four. The last wedge goes on to the edge of the map.
  ends = [-depth, (-depth).floor_div(3), depth, 3 * depth]
  player.x + (ends.first_where(end => player.x + end >= threat.x) else max_side)
}

// Returns the cells of a view in which a player has cover from the viewer.
pub fn covered_cells(grid: Grid, viewer: Cell, view: [Span]) -> List<Cell> {
  var covered = List<Cell>()
  for span in view {
    for x in span.first..=span.last {
      if protects(grid, Cell(x, span.y), viewer) { covered.push(Cell(x, span.y)) }
    }
  }

  covered
}

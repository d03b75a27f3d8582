// Finds where two versions of a map differ.
import ./arena { Arena }
import ./grid { Cell, Grid }

// A rectangle of cells, which includes both of its corners.
pub data Region { from: Cell, to: Cell }

pub fn Region.has(self, cell: Cell) -> Bool {
  @from.x <= cell.x <= @to.x and @from.y <= cell.y <= @to.y
}

pub fn whole(grid: Grid) -> Region {
  claim every cell: Cell { result.has(cell) == grid.has(cell) }

  Region { from: Cell(0, 0), to: Cell(grid.width - 1, grid.height - 1) }
}

pub spec fn holds(region: Region?, cell: Cell) -> Bool { region is some(area) and area.has(cell) }

// Whether an objective is at `cell` in one map, and not there under that name in the other.
spec fn has_objective_only_in(arena: Arena, other: Arena, cell: Cell) -> Bool {
  any name, at in arena.objectives { at == cell and other.objectives.get(name) != cell }
}

// Whether a cell's tile or its objectives differ between two maps.
pub spec fn differs(before: Arena, after: Arena, cell: Cell) -> Bool {
  before.grid.get(cell) != after.grid.get(cell)
    or has_objective_only_in(before, after, cell)
    or has_objective_only_in(after, before, cell)
}

fn including(region: Region?, cell: Cell) -> Region {
  Region { from, to } = region else return Region { from: cell, to: cell }
  Region {
    from: Cell(min(from.x, cell.x), min(from.y, cell.y)),
    to: Cell(max(to.x, cell.x), max(to.y, cell.y)),
  }
}

fn changed_tiles(before: Grid, after: Grid) -> Region? {
  claim every cell: Cell { before.get(cell) == after.get(cell) or holds(result, cell) }
  claim if result is not none {
    any cell: Cell { before.get(cell) != after.get(cell) }
  }

  var region: Region? = none
  for y in 0..max(before.height, after.height) {
    for x in 0..max(before.width, after.width) {
      invariant every cell: Cell {
        if (cell.y, cell.x) < (y, x) { before.get(cell) == after.get(cell) or holds(region, cell) }
      }

      here = Cell(x, y)
      if before.get(here) != after.get(here) { region = including(region, here) }
    }
  }

  region
}

// Returns the smallest region that has every changed tile and objective, or none if nothing
// changed.
pub fn changed(before: Arena, after: Arena) -> Region? {
  claim every cell: Cell {
    if differs(before, after, cell) { holds(result, cell) }
  }

  claim if result is not none {
    any cell: Cell { differs(before, after, cell) }
  }

  var region = changed_tiles(before.grid, after.grid)
  objectives = objectives_only_in(before, after) + objectives_only_in(after, before)
  for at, objective in objectives {
    invariant every cell: Cell {
      if differs(before, after, cell) { holds(region, cell) or objectives[at..].has(cell) }
    }

    region = including(region, objective)
  }

  region
}

fn objectives_only_in(arena: Arena, other: Arena) -> List<Cell> {
  claim every cell: Cell {
    result.has(cell) == has_objective_only_in(arena, other, cell)
  }

  arena.objectives.filter_map((name, cell) => if other.objectives.get(name) == cell {
    none
  } else {
    cell
  })
}

// Maps for the tests of every module.
import ./arena { Arena, Name }
import ./grid { Cell, Grid }

pub fn grid_of(rows: [Str]) -> Grid { Grid.parse(rows.map(row => "{row}")) }

pub fn arena_of(rows: [Str], objectives: [(Str, Cell)] = []) -> Arena {
  var named = Map<Name, Cell>()
  for (name, cell) in objectives { named[name] = cell }
  Arena(grid_of(rows), named)
}

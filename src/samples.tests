// Maps for the tests of every module.
import random
import ./arena { Arena, Name }
import ./exposure { Exposure }
import ./grid { Cell, Grid }

pub fn grid_of(rows: [Str]) -> Grid { Grid.parse(rows.map(row => "{row}")) }

pub fn arena_of(rows: [Str], objectives: [(Str, Cell)] = []) -> Arena {
  var named = Map<Name, Cell>()
  for (name, cell) in objectives { named[name] = cell }
  Arena(grid_of(rows), named)
}

pub fn arena_of_texts(rows: [Text]) -> Arena { Arena(Grid.parse(rows), Map()) }

pub fn surveyed(grid: Grid) -> Exposure {
  var exposure = Exposure(grid)
  while not exposure.is_complete() { exposure.survey_next_row() }
  exposure
}

// Returns a map of up to `max_side` rows and columns, from nearly empty to very cluttered.
pub fn random_rows(seed: u64, max_side: Int) -> List<Text> {
  var rng = random.new(seed)
  (width, height) = (2 + rng.below(max_side - 1), 1 + rng.below(max_side))
  drawn_rows(edit rng, width, height)
}

// Returns a wide or a tall map with more than `cell_count` cells. It's narrow, since the model is
// slow on long diagonals.
pub fn long_rows(seed: u64, cell_count: Int) -> List<Text> {
  var rng = random.new(seed)
  short = 3 + rng.below(5)
  long = cell_count / short + 1 + rng.below(20)
  if rng.below(2) == 0 {
    drawn_rows(edit rng, long, short)
  } else {
    drawn_rows(edit rng, short, long)
  }
}

// Returns a map with wide lanes and starting areas, in which many contacts tie. It's a small map
// whose columns are each repeated a few times.
pub fn stretched_rows(seed: u64) -> List<Text> {
  var rng = random.new(seed)
  (width, height) = (2 + rng.below(6), 2 + rng.below(6))
  repeats = List.filled_by(width, _ => 1 + rng.below(4))
  var rows = drawn_rows(edit rng, width, height).map(row => copy row.bytes)
  for edit row in rows {
    for edit tile in row {
      if tile == '.' and rng.below(3) == 0 { tile = "AB=="[rng.below(4)] }
    }
  }

  rows.map(
    row => List
      .filled_by(width, x => List.filled(repeats[x], row[x]))
      .flat_map(run => run)
      .utf8_lossy()
  )
}

fn drawn_rows(edit rng: random.Rng, width: Int, height: Int) -> List<Text> {
  symbols = "#########===^v<>" + ".".repeat(10 + rng.below(80))
  var tiles = List.filled_by(width * height - 2, _ => symbols[rng.below(symbols.size)])
  for at in 0..min(rng.below(3), tiles.size) { tiles[at] = "AB"[rng.below(2)] }
  tiles.extend("AB")
  rng.shuffle(edit tiles)

  // Half of the maps have no smoke. In the rest, it covers from a little of the floor to most.
  smoke_percent = [0, 0, 0, 5, 20, 70][rng.below(6)]
  for edit tile in tiles {
    if tile == '.' and rng.below(100) < smoke_percent { tile = '~' }
  }

  tiles.chunks(width).map(row => row.utf8_lossy())
}

import ./model
import ./samples { grid_of, long_rows, random_rows }

fn sightlines_on(
  grid: Grid,
  longer_than: Length,
  spacing: Spacing,
  steps: Int = steps_per_turn,
) -> List<Sightline> {
  var search = Search(grid, longer_than, spacing), lines = List<Sightline>()
  loop {
    match search.advance(steps) {
      :working => {}
      :found(line) => lines.push(line)
      :finished => return lines
    }
  }
}

fn described(rows: [Str], longer_than: Length, spacing: Spacing = 2) -> List<Text> {
  sightlines_on(grid_of(rows), longer_than, spacing)
    .map(line => "{line.from} to {line.to}: {line.length}")
}

test "a line of exactly the allowed length isn't too long" {
  expect described(["A...B"], 4).is_empty()
  expect described(["A...B"], 3) == ["[0,0] to [4,0]: 4"]
  expect described(["A...B", "....."], 4) == ["[0,0] to [4,1]: 4.12"]
}

test "corridors that lie side by side are each reported once" {
  expect described(["A.....#", "#######", "B......"], 2)
    == ["[0,2] to [6,2]: 6", "[0,0] to [5,0]: 5"]
}

test "a line doesn't end where no player can stand" {
  expect described(["..>A..B<.."], 2) == ["[3,0] to [6,0]: 3"]
}

test "a line into smoke is only one cell long" {
  expect described(["A~~B"], 1).is_empty()
  expect described(["A~", "#B"], 0, spacing: 0) == ["[0,0] to [1,0]: 1", "[1,0] to [1,1]: 1"]
}

test "a lane is reported even if both of its ends have longer lines" {
  rows = ["A###B"] + List<Str>.filled(4, ".###.") + ["....."]
  sides: List<Text> = ["[0,0] to [0,5]: 5", "[4,0] to [4,5]: 5"]
  expect described(rows, 3, spacing: 0) == sides + ["[0,5] to [4,5]: 4"]
  expect described(rows, 3, spacing: 4) == sides
  expect described(["A###B", "....."], 3) == ["[0,1] to [4,1]: 4"]
}

test "every street of a town is reported, after its longer avenues" {
  rows = List.filled_by(
    52,
    y => List
      .filled_by(32, x => match (x, y) {
        (0, 0) => "A"
        (31, 51) => "B"
        else => if x % 10 < 2 or y % 10 < 2 { "." } else { "#" }
      })
      .join(""),
  )

  avenues = [0, 10, 20, 30].map(x => "[{x},0] to [{x + 1},51]: 51.01")
  streets = [0, 10, 20, 30, 40, 50].map(y => "[0,{y}] to [31,{y + 1}]: 31.02")
  expect described(rows.map(row => row[..]), 30, spacing: 4) == avenues + streets
}

test "lines of one length come in the reading order of their ends" {
  expect described(["A..", "...", "..B"], 2, spacing: 0)
    == ["[0,0] to [2,2]: 2.83", "[2,0] to [0,2]: 2.83"]
  expect described(["A..", ".##", "B##"], 1, spacing: 0)
    == ["[0,0] to [2,0]: 2", "[0,0] to [0,2]: 2"]
}

type Small = Int where 0 <= it <= 5

test "every line that's too long lies along a reported one that's at least as long" (
  seed: u64,
  longer_than: Small,
  spacing: Small,
) {
  rows = random_rows(seed, 12)
  strips = sightlines_on(Grid.parse(rows), u16(longer_than), spacing).map(
    line => (
      model.length_squared(line.from, line.to),
      Set.of(model.near_line(rows, line.from, line.to, spacing)),
    )
  )

  for (from, to) in model.long_lines(rows, longer_than) {
    needed = model.length_squared(from, to)
    expect strips.any(((length, near)) => length >= needed and near.has(from) and near.has(to))
  }
}

fn check_against_model(rows: [Text], longer_than: Small, spacing: Small) {
  lines = sightlines_on(Grid.parse(rows), u16(longer_than), spacing)
  expect lines.map(line => (line.from, line.to)) == model.sightlines(rows, longer_than, spacing)
  for line in lines {
    expect (line.length - F64(model.length_squared(line.from, line.to)).sqrt()).abs() <= 0.005
  }
}

test "sightlines are those that are left when every line is taken in turn" (
  seed: u64,
  longer_than: Small,
  spacing: Small,
) {
  check_against_model(random_rows(seed, 9), longer_than, spacing)
}

test "so are those of a map that takes more than a turn to survey" {
  set_time_limit(120s)
  check_against_model(long_rows(u64(each(0..6)), steps_per_turn), 3, 1)
}

test "it makes no difference where a search pauses" (
  seed: u64,
  extra_steps: Small,
  spacing: Small,
) {
  grid = Grid.parse(random_rows(seed, 30))
  unpaused = sightlines_on(grid, 2, spacing, Int.max_value())
  expect sightlines_on(grid, 2, spacing, 1 + extra_steps) == unpaused
  expect sightlines_on(grid, 2, spacing) == unpaused
}

test "a line is reported from its first end, even if that's the cell where a survey pauses" {
  width = 100
  index = each(1, 2) * steps_per_turn + each(-1, 0, 1)
  (x, y) = (index % width, index / width)
  var rows = List<Text>.filled(12, "#".repeat(width))
  rows[0] = "A..".pad_end(width, '#')
  rows[y] = "{"#".repeat(x)}B...".pad_end(width, '#')
  expect described(rows.map(row => row[..]), 1)
    == ["[{x},{y}] to [{x + 3},{y}]: 3", "[0,0] to [2,0]: 2"]
}

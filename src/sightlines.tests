import ./model
import ./samples { grid_of, random_rows }

fn sightlines_on(grid: Grid, longer_than: Length, spacing: Spacing) -> List<Sightline> {
  var search = Search(grid, longer_than, spacing), lines = List<Sightline>()
  loop {
    match search.advance() {
      :working => {}
      :found(line) => lines.push(line)
      :finished => return lines
    }
  }
}

fn described(rows: [Str], longer_than: Length) -> List<Text> {
  sightlines_on(grid_of(rows), longer_than, 2)
    .map(line => "{line.from} to {line.to}: {line.length}")
}

test "a line of exactly the allowed length isn't too long" {
  expect described(["A...B"], 4).is_empty()
  expect described(["A...B"], 3) == ["[0,0] to [4,0]: 4"]
  expect described(["A...B", "....."], 4) == ["[0,0] to [4,1]: 4.12"]
}

test "corridors that lie side by side are each reported once" {
  expect described(["A.....#", "#######", "B......"], 2)
    == ["[0,2] to [6,2]: 6", "[0,0] to [5,0]: 5"]
}

test "a line doesn't end where no player can stand" {
  expect described(["..>A..B<.."], 2) == ["[3,0] to [6,0]: 3"]
}

type Small = Int where 0 <= it <= 5

test "every cell's longest line is reported, or lies along one that is" (
  seed: u64,
  longer_than: Small,
  spacing: Small,
) {
  rows = random_rows(seed, 9)
  reachable = Set.of(model.arrivals(rows, :a).keys() + model.arrivals(rows, :b).keys()).keys()
  lines = sightlines_on(Grid.parse(rows), u16(longer_than), spacing)
  expect lines.map(line => -model.length_squared(line.from, line.to)).is_sorted()
  for line in lines {
    expect model.sees(rows, line.from, line.to)
      and reachable.has(line.from)
      and reachable.has(line.to)
    expect model.length_squared(line.from, line.to) > longer_than * longer_than
  }

  strips = lines.map(
    line => (
      model.length_squared(line.from, line.to),
      model.near_line(rows, line.from, line.to, spacing),
    )
  )
  for from in reachable {
    seen = reachable.filter(to => model.sees(rows, from, to))
    longest = seen.map(to => model.length_squared(from, to)).max() else panic("a cell sees itself")
    if longest <= longer_than * longer_than { continue }
    ends = seen.filter(to => model.length_squared(from, to) == longest)
    expect strips.any(
      ((length, near)) => length >= longest and near.has(from) and ends.any(to => near.has(to))
    )
  }
}

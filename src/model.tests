// Slow, plain versions of the rules in README.md. They read a map's text, and call none of the
// server's code.
import ./grid { Cell, Team }

pub fn cells(rows: [Text]) -> List<Cell> {
  List.filled_by(rows.size * rows[0].size, i => Cell(i % rows[0].size, i / rows[0].size))
}

// Walks along the line in steps so small that one lands on every edge and corner that it meets.
fn cells_on_line(from: Cell, to: Cell) -> List<Cell> {
  (dx, dy) = (to.x - from.x, to.y - from.y)
  steps = 2 * max(dx.abs(), 1) * max(dy.abs(), 1)
  var touched = List<Cell>()
  for step in 0..=steps {
    (px, py) = (from.x * steps + dx * step, from.y * steps + dy * step)
    for x in (px - steps / 2).ceil_div(steps)..=(px + steps / 2) / steps {
      for y in (py - steps / 2).ceil_div(steps)..=(py + steps / 2) / steps {
        touched.push_unique(Cell(x, y))
      }
    }
  }

  touched
}

pub fn sees(rows: [Text], from: Cell, to: Cell) -> Bool {
  cells_on_line(from, to).all(cell => rows[cell.y][cell.x] != '#')
}

pub fn has_cover(rows: [Text], player: Cell, threat: Cell) -> Bool {
  rows[player.y][player.x] != '=' and cells_on_line(player, threat).any(cell => {
    is_beside = max((cell.x - player.x).abs(), (cell.y - player.y).abs()) == 1
    is_beside and cell != threat and rows[cell.y][cell.x] == '='
  })
}

pub fn step(rows: [Text], from: Cell, to: Cell) -> Int? {
  allowed = match (to.x - from.x, to.y - from.y) {
    (1, 0) => ".AB=>"
    (-1, 0) => ".AB=<"
    (0, 1) => ".AB=v"
    (0, -1) => ".AB=^"
    (1 | -1, 1 | -1) => ".AB"
    else => return none
  }

  for y in [from.y, to.y] {
    for x in [from.x, to.x] {
      if not allowed.has(rows[y][x]) { return none }
    }
  }

  if allowed == ".AB" { 14 } else if rows[to.y][to.x] == '=' { 30 } else { 10 }
}

// Tries every step from every cell that's been reached, until no time improves.
pub fn arrivals(rows: [Text], team: Team) -> Map<Cell, Int> {
  start: u8 = if team is :a { 'A' } else { 'B' }
  all = cells(rows)
  var best = Map.of(all.filter(cell => rows[cell.y][cell.x] == start), cell => (cell, 0))
  loop {
    before = copy best
    for from, ticks in before {
      for to in all {
        total = ticks + (step(rows, from, to) else continue)
        best[to] = min(total, best.get(to) else total)
      }
    }

    if best == before { return best }
  }
}

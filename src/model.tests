// Slow, plain versions of the rules in README.md. They read a map's text, and call none of the
// server's code.
import ./grid { Cell }

pub fn cells(rows: [Text]) -> List<Cell> {
  List.filled_by(rows.size * rows[0].size, i => Cell(i % rows[0].size, i / rows[0].size))
}

// Walks along the line in steps so small that one lands on every edge and corner that it meets.
fn cells_on_line(from: Cell, to: Cell) -> List<Cell> {
  (dx, dy) = (to.x - from.x, to.y - from.y)
  steps = 2 * max(dx.abs(), 1) * max(dy.abs(), 1)
  var touched = List<Cell>()
  for step in 0..=steps {
    (px, py) = (from.x * steps + dx * step, from.y * steps + dy * step)
    for x in (px - steps / 2).ceil_div(steps)..=(px + steps / 2) / steps {
      for y in (py - steps / 2).ceil_div(steps)..=(py + steps / 2) / steps {
        touched.push_unique(Cell(x, y))
      }
    }
  }

  touched
}

pub fn sees(rows: [Text], from: Cell, to: Cell) -> Bool {
  cells_on_line(from, to).all(cell => rows[cell.y][cell.x] != '#')
}

pub fn has_cover(rows: [Text], player: Cell, threat: Cell) -> Bool {
  rows[player.y][player.x] != '=' and cells_on_line(player, threat).any(cell => {
    is_beside = max((cell.x - player.x).abs(), (cell.y - player.y).abs()) == 1
    is_beside and cell != threat and rows[cell.y][cell.x] == '='
  })
}

// Why no line that's too long is missed. Each remaining line has a pending one from the same cell
// that's at least as long, so the line that's taken is as long as any that it hides.
part of sightlines

proof fn wider_is_farther(from: Cell, near: Cell, far: Cell) {
  require near.y == far.y, (near.x - from.x).abs() <= (far.x - from.x).abs()

  claim from.distance_squared(near) <= from.distance_squared(far)

  spec small = (near.x - from.x).abs()
  spec large = (far.x - from.x).abs()
  prove small * small <= large * large
}

spec fn is_offered(pending: [Line], line: Line) -> Bool {
  any other in pending {
    other.from == line.from and other.length_squared() >= line.length_squared()
  }
}

proof fn is_no_deeper(line: Line, depth: Size) {
  require line.length_squared() < (depth + 1) * (depth + 1)

  claim line.to.y - line.from.y <= depth
}

proof fn none_is_left(search: Search) {
  require search.surveyed_count >= search.grid().cell_count(), search.pending.is_empty()

  claim show_all(search.reported, search.grid(), search.longer_than(), search.spacing)

  spec grid = search.grid()
  prove every line: Line {
    if can_reach(grid, line.from)
        and can_reach(grid, line.to)
        and is_too_long(grid, line.from, line.to, search.longer_than()) {
      line.is_shown_by(search.reported, grid, search.spacing)
    }
  } by {
    spec turned = Line { from: line.to, to: line.from }
    prove turned.length_squared() == line.length_squared()
    prove can_see(grid, line.to, line.from)
    prove search.remaining.began_with(line) or search.remaining.began_with(turned)
  }
}

// Why no line that's too long is missed. Each remaining line has a pending one from the same cell
// that's at least as long, so the line that's taken is as long as any that it hides.
part of sightlines

proof fn wider_is_farther(from: Cell, near: Cell, far: Cell) {
  require near.y == far.y, (near.x - from.x).abs() <= (far.x - from.x).abs()

  claim from.distance_squared(near) <= from.distance_squared(far)

  spec small = (near.x - from.x).abs()
  spec large = (far.x - from.x).abs()
  prove small * small <= large * large
}

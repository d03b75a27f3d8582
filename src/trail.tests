test "paths that branch are kept whole across pages" {
  cells = List.filled_by(3 * page_size, i => Cell(i % 256, i / 256))
  var trail = Trail(), marks = List<Mark>()
  for cell in cells { marks.push(trail.add(marks.last(), cell)) }

  size = each(1, page_size, page_size + 1, cells.size)
  branch = trail.add(marks[size - 1], Cell(255, 255))
  expect trail.path(marks[size - 1]) == cells[..size]
  expect trail.path(branch) == cells[..size] + [Cell(255, 255)]
}

// The paths of a search, which share their beginnings. There can be millions of steps, so full
// pages are frozen, and aren't copied with each turn of a call.
import ./grid { Cell }

const page_size = 4096

// Where a path ends in the trail.
pub type Mark = u32

data Step { x: u8, y: u8, previous: Mark? }

pub type Trail { full_pages: List<Frozen<List<Step>>> = [], page: List<Step> = [] }

pub fn Trail.new() -> Trail { Trail {} }

// Adds a path that's one step longer than `previous`, or that begins at this cell.
pub fn Trail.add(edit self, previous: Mark?, cell: Cell) -> Mark {
  if @page.size == page_size { @full_pages.push(Frozen.of(replace(edit @page, []))) }
  @page.push(Step { x: u8(cell.x), y: u8(cell.y), previous })
  u32(@full_pages.size * page_size + @page.size - 1)
}

pub fn Trail.path(self, end: Mark) -> List<Cell> {
  var path = List<Cell>(), next: Mark? = end
  while next is some(mark) {
    step = @step_at(mark)
    path.push(Cell(step.x, step.y))
    next = step.previous
  }

  path.reverse()
  path
}

fn Trail.step_at(self, mark: Mark) -> Step {
  (number, at) = (mark / page_size, mark % page_size)
  if number == @full_pages.size { @page[at] } else { @full_pages[number].value[at] }
}

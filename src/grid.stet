// A rectangle of tiles. Cell (0, 0) is in the north-west corner, and y grows southward.
import ./refusal { Refusal }

pub const max_side = 256

pub type Side = Int where 1 <= it <= max_side
pub type Coordinate = Int where 0 <= it < max_side

pub data Cell { x: Coordinate, y: Coordinate }

pub fn Cell.new(x: Coordinate, y: Coordinate) -> Cell { Cell { x, y } }

pub fn Cell.distance_squared(self, other: Cell) -> Int {
  claim result == (other.x - @x).power(2) + (other.y - @y).power(2)

  (dx, dy) = (other.x - @x, other.y - @y)
  dx * dx + dy * dy
}

// Reading order has the top row first, and goes from left to right.
pub fn Cell.is_before(self, other: Cell) -> Bool { (@y, @x) < (other.y, other.x) }

pub Cell is Shown {
  fn text(self) -> Text { "[{@x},{@y}]" }
}

// A cell is sent as [x, y].
pub Cell is StandIn {
  fn stand_in(self) -> (Coordinate, Coordinate) { (@x, @y) }
  fn from_stand_in(take pair: (Coordinate, Coordinate)) -> Cell? { Cell(pair.0, pair.1) }
}

pub table Tile | symbol: Char {
  floor        | '.'
  wall         | '#'
  low_cover    | '='
  smoke        | '~'
  drop_north   | '^'
  drop_south   | 'v'
  drop_west    | '<'
  drop_east    | '>'
  start_a      | 'A'
  start_b      | 'B'
}

fn Tile.from_symbol(symbol: Char) -> Tile? { Tile.all.first_where(tile => tile.symbol == symbol) }

pub Tile is Shown, FromText {
  fn text(self) -> Text { "{@symbol}" }

  fn read(text: Str) -> Tile? {
    [symbol] = text.char_list() else return none
    Tile.from_symbol(symbol)
  }
}

pub table Team | start: Tile {
  a            | :start_a
  b            | :start_b
}

pub fn Team.opponent(self) -> Team {
  if self is :a { :b } else { :a }
}

pub type Grid {
  pub readonly width: Side,
  pub readonly height: Side,
  pub readonly rows: List<List<Tile>>,
}
  claim @rows.size == @height
  claim every row in @rows { row.size == @width }

// Reads a grid that has one text for each row, and one symbol for each tile.
pub fn Grid.parse(lines: [Text]) -> Grid fails Refusal {
  height = Side.of(lines.size) else fail Refusal(:bad_map, "a map has 1 to {max_side} rows")
  width =
    Side.of(lines[0].char_count()) else fail Refusal(:bad_map, "a map has 1 to {max_side} columns")

  var rows = List<List<Tile>>()
  for y, line in lines {
    var row = List<Tile>()
    for symbol in line.chars {
      tile = Tile.from_symbol(symbol)
        else fail Refusal(:bad_map, "the symbol at [{row.size},{y}] isn't a tile")
      row.push(tile)
    }

    if row.size != width { fail Refusal(:bad_map, "row {y} isn't as long as row 0") }
    rows.push(row)
  }

  Grid { width, height, rows }
}

pub fn Grid.lines(self) -> List<Text> { @rows.map(row => row.map(tile => tile.text()).join("")) }

pub fn Grid.has(self, cell: Cell) -> Bool { cell.x < @width and cell.y < @height }

// Refuses a cell that a client named, unless it's on the grid.
pub fn Grid.check_has(self, cell: Cell) fails Refusal {
  claim succeeds == @has(cell)

  if not @has(cell) { fail Refusal(:bad_request, "{cell} is outside the map") }
}

pub fn Grid.get(self, cell: Cell) -> Tile? {
  claim result == @rows.get(cell.y)?.get(cell.x)

  if @has(cell) { @rows[cell.y][cell.x] } else { none }
}

pub fn Grid.set(edit self, cell: Cell, tile: Tile) fails Refusal {
  @check_has(cell)
  @rows[cell.y][cell.x] = tile
}

pub fn Grid.is_wall(self, cell: Cell) -> Bool { @get(cell) == :wall }

pub fn Grid.blocks_sight(self, cell: Cell) -> Bool { @get(cell) is some(:wall | :smoke) }

pub fn Grid.cell_count(self) -> Size { @width * @height }

// Cells are numbered in reading order.
pub fn Grid.index_of(self, cell: Cell) -> Size { cell.y * @width + cell.x }

pub proof fn Grid.indexes_match(self) {
  claim every cell: Cell {
    if @has(cell) {
      @index_of(cell) < @cell_count() and @cell_at(@index_of(cell)) == cell
    }
  }
}

pub fn Grid.cell_at(self, index: Size) -> Cell { Cell(index % @width, index / @width) }

pub fn Grid.cells(self) -> List<Cell> { List.filled_by(@cell_count(), index => @cell_at(index)) }

pub fn Grid.starts(self, team: Team) -> List<Cell> {
  claim every cell: Cell { result.has(cell) == (@get(cell) == team.start) }

  cells = @cells()
  prove every cell: Cell {
    if @has(cell) { cells.has(cell) }
  } by {
    prove cells[@index_of(cell)] == cell
  }

  cells.filter(cell => @get(cell) == team.start)
}

// Visits the cells that share an edge or a corner with `cell`.
pub fn Grid.each_neighbor(self, cell: Cell, visit: fn(Cell)) {
  for y in max(cell.y - 1, 0)..min(cell.y + 2, @height) {
    for x in max(cell.x - 1, 0)..min(cell.x + 2, @width) {
      if Cell(x, y) != cell { visit(Cell(x, y)) }
    }
  }
}

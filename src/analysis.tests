import random
import ./arena { Name }
import ./grid { Cell, Grid }
import ./model
import ./samples { arena_of_texts, random_rows, stretched_rows }
import ./stealth { Slack }
import ./strip { Spacing }
import ./symmetry { Symmetry }

// The symbols that stand opposite to "AB^v<>.#=~".
table opposites(symmetry: Symmetry) -> Str {
  :east_west        => "BA^v><.#=~"
  :north_south      => "BAv^<>.#=~"
  :half_turn        => "BAv^><.#=~"
  :falling_diagonal => "BA<>^v.#=~"
  :rising_diagonal  => "BA><v^.#=~"
}

fn image(symmetry: Symmetry, corner: Cell, cell: Cell) -> Cell {
  match symmetry {
    :east_west => Cell(corner.x - cell.x, cell.y)
    :north_south => Cell(cell.x, corner.y - cell.y)
    :half_turn => Cell(corner.x - cell.x, corner.y - cell.y)
    :falling_diagonal => Cell(cell.y, cell.x)
    :rising_diagonal => Cell(corner.y - cell.y, corner.x - cell.x)
  }
}

// Draws an arena that's the same for both teams. Its objectives may be on the axis or under walls,
// and are in no order.
fn fair_arena(seed: u64, symmetry: Symmetry) -> Arena {
  var rng = random.new(seed)
  width = 2 + rng.below(23)
  height = if symmetry is :falling_diagonal | :rising_diagonal { width } else { 2 + rng.below(23) }
  corner = Cell(width - 1, height - 1)
  var cells = List.filled_by(width * height, i => Cell(i % width, i / width))
  rng.shuffle(edit cells)

  smoke = "~".repeat([0, 0, 5, 40][rng.below(4)])
  symbols = "#########===^v<>" + ".".repeat(10 + rng.below(80)) + smoke
  var rows = List.filled(height, List.filled(width, u8(' '))), starts_left = 1 + rng.below(3)
  for cell in cells {
    if rows[cell.y][cell.x] != ' ' { continue }
    opposite = image(symmetry, corner, cell)
    choices = if cell == opposite { "..#=~" } else if starts_left > 0 { "A" } else { symbols[..] }
    symbol = choices[rng.below(choices.size)]
    if symbol == 'A' { starts_left -= 1 }
    rows[cell.y][cell.x] = symbol
    rows[opposite.y][opposite.x] =
      opposites(symmetry)["AB^v<>.#=~".find(symbol) else panic("not a tile")]
  }

  var places =
    cells.last_items(rng.below(9)).flat_map(cell => [cell, image(symmetry, corner, cell)])
  rng.shuffle(edit places)
  var objectives = Map<Name, Cell>()
  for at, place in places { objectives["{at}"] = place }
  Arena(Grid.parse(rows.map(row => row.utf8_lossy())), objectives)
}

fn summary_of(arena: Arena, query: Query) -> Summary {
  var analysis = Analysis(arena, query)
  loop {
    if analysis.advance() is some(:done(summary)) { return summary }
  }
}

test "an arena that's the same for both teams gives them the same score" (
  seed: u64,
  symmetry: Symmetry,
  slack: Slack,
) {
  arena = fair_arena(seed, symmetry)
  claim symmetry.fits(arena.grid)
  for query in [
    Query.arrivals(Target { map: "m" }),
    :contacts(ContactsQuery { map: "m" }),
    :approaches(ApproachesQuery { map: "m", slack }),
  ] {
    summary = summary_of(arena, query)
    tie: favor.Outcome = if summary.count > 0 and summary.unreachable is none {
      :even
    } else {
      :undecided
    }

    expect summary.verdict is some(verdict) and verdict.favored == tie and verdict.a == verdict.b
  }
}

fn verdict_on_contacts(rows: [Text], spacing: Spacing) -> Verdict {
  summary = summary_of(arena_of_texts(rows), :contacts(ContactsQuery { map: "m", spacing }))
  summary.verdict else panic("no verdict")
}

test "the spacing that's asked for never changes a verdict" (seed: u64, spacing: Spacing) {
  rows = random_rows(seed, 30)
  verdicts = [0, 1, 4, spacing].map(asked => verdict_on_contacts(rows, asked))
  expect verdicts.all(verdict => verdict == verdicts[0])
}

fn check_against_model(rows: [Text], spacing: Spacing) {
  verdict = verdict_on_contacts(rows, spacing)
  expect [verdict.a, verdict.b].map(score => (score.results, score.outright, score.lead))
    == model.contact_scores(rows)
}

test "a verdict on contacts counts each place once" (seed: u64, spacing: Spacing) {
  check_against_model(stretched_rows(seed), spacing)
  check_against_model(random_rows(seed, 11), spacing)
}

// Drawn maps seldom have these two cases.

test "two contacts are one place even if only one of them is near the other's line" {
  check_against_model(["....A.....", ".....#..A.", ".....BB#.."], 4)
  check_against_model(
    ["..........B", ".....B....=", ".....=B.B..", "A.....A=...", "...........", "..........A"],
    4,
  )
}

test "a contact that a spacing of 4 leaves out is no part of a place" {
  check_against_model(["BA.B...", "A.=.=.A"], 0)
}

import ./model
import ./samples { grid_of, long_rows, random_rows }

fn contacts_on(grid: Grid, spacing: Spacing, steps: Int = steps_per_turn) -> List<Contact> {
  var search = Search(grid, spacing), contacts = List<Contact>()
  loop {
    match search.advance(steps) {
      :working => {}
      :found(contact) => contacts.push(contact)
      :finished => return contacts
    }
  }
}

fn described(rows: [Str]) -> List<Text> {
  contacts_on(grid_of(rows), 1).map(contact => {
    Edge { favored, lead } = contact.edge.value
    margin = if lead is some(ticks) { "by {ticks}" } else { "outright" }
    "{contact.tick}: {contact.a.at} sees {contact.b.at}, {favored} {margin}"
  })
}

type SmallSpacing = Int where 0 <= it <= 3

expect described(["A...B"]) == ["0: [0,0] sees [4,0], even by 0"]
expect described(["A..=B"]) == ["0: [0,0] sees [4,0], b outright"]
expect described(["A.#.B"]).is_empty()

test "the side that's in place first is favored, unless only the other has cover" {
  expect described(["....B", ".####", "A####"]) == ["20: [0,0] sees [4,0], b by 20"]
  expect described([".=...B", ".#####", "A#####"]) == ["20: [0,0] sees [5,0], a outright"]
}

test "diagonal neighbors don't see each other past smoke" {
  expect described(["A~", "#B"]).sorted()
    == ["10: [0,0] sees [1,0], a by 10", "10: [1,0] sees [1,1], b by 10"]
}

test "a smaller spacing can list a contact that favors the other side" {
  rows: List<Str> = ["A...#", ".##=B"]
  expect described(rows) == ["20: [2,0] sees [4,1], b by 20", "40: [0,0] sees [3,0], a by 40"]
}

test "each lane has its own contact, in order of time" {
  rows = [
    ".......",
    "A#####B",
    ".#####.",
    ".......",
  ]
  expect described(rows) == ["10: [0,0] sees [6,0], even by 0", "20: [0,3] sees [6,3], even by 0"]
}

test "nobody runs on through a contact, even if that's the quicker way to a later one" {
  rows: List<Str> = [
    ".....",
    ".#B#.",
    "...#A",
  ]
  expect described(rows) == ["20: [4,0] sees [2,0], b by 10", "50: [4,0] sees [0,0], a by 30"]
  expect Race.finished(grid_of(rows)).ticks(:b, Cell(0, 0)) == 30
}

test "a contact's players aren't seen on their way, and have the cover that it says" (seed: u64) {
  rows = random_rows(seed, 11)
  arrived = model.race(rows).arrived
  for contact in contacts_on(Grid.parse(rows), 0) {
    for (team, me, enemy) in [(Team.a, contact.a, contact.b), (Team.b, contact.b, contact.a)] {
      expect me.has_cover == model.has_cover(rows, me.at, enemy.at)
      path = me.route.value.path
      var tick = 0
      for at in 1..path.size {
        expect not arrived.any(other => {
          other.team != team and other.tick <= tick and model.sees(rows, other.cell, path[at - 1])
        })

        tick += model.step(rows, path[at - 1], path[at]) else panic("the step isn't legal")
      }

      expect tick == me.route.value.ticks
    }
  }
}

test "the first contact is as soon as any two opponents could see each other" (seed: u64) {
  rows = random_rows(seed, 9)
  b_arrivals = model.arrivals(rows, :b)
  var possible = List<Ticks>()
  for a, a_ticks in model.arrivals(rows, :a) {
    for b, b_ticks in b_arrivals {
      if model.sees(rows, a, b) { possible.push(max(a_ticks, b_ticks)) }
    }
  }

  expect contacts_on(Grid.parse(rows), 2).first()?.tick == possible.min()
}

fn check_against_model(rows: [Text], spacing: Spacing) {
  found = contacts_on(Grid.parse(rows), spacing).map(contact => model.Meeting {
    a: contact.a.at,
    b: contact.b.at,
    a_ticks: contact.a.route.value.ticks,
    b_ticks: contact.b.route.value.ticks,
  })

  expected = model.contacts(rows, spacing)
  expect found.map(model.Meeting.rank) == expected.map(model.Meeting.rank)
  expect Set.of(found) == Set.of(expected)
}

test "contacts are those of a race that's played out tick by tick" (
  seed: u64,
  spacing: SmallSpacing,
) {
  check_against_model(random_rows(seed, 11), spacing)
}

test "so are those of a race that takes several turns" {
  set_time_limit(120s)
  check_against_model(long_rows(u64(each(0..12)), 2 * steps_per_turn), 1)
}

test "it makes no difference where a race pauses" (seed: u64, spacing: SmallSpacing) {
  grid = Grid.parse(random_rows(seed, 40))
  unpaused = contacts_on(grid, spacing, Int.max_value())
  expect contacts_on(grid, spacing, 1) == unpaused
  expect contacts_on(grid, spacing) == unpaused
}

test "a map that's the same for both teams favors neither" (
  seed: u64,
  is_turned: Bool,
  spacing: SmallSpacing,
) {
  west = random_rows(seed, 12).map(row => row.replace("B", "#"))
  (symbols, opposites) = ("A<>^v.#=~", if is_turned { "B><v^.#=~" } else { "B><^v.#=~" })
  rows = List.filled_by(west.size, y => {
    source = west[if is_turned { west.size - 1 - y } else { y }].bytes.reversed()
    west[y]
      + source.map(symbol => opposites[symbols.find(symbol) else panic("not a tile")]).utf8_lossy()
  })

  var scores = Scores {}
  for contact in contacts_on(Grid.parse(rows), spacing) { scores.add(contact.edge.value) }
  expect scores.a == scores.b
}

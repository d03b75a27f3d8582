// Slow, plain versions of the rules in README.md. They read a map's text, and call none of the
// server's code.
import ./grid { Cell, Team }

pub fn cells(rows: [Text]) -> List<Cell> {
  List.filled_by(rows.size * rows[0].size, i => Cell(i % rows[0].size, i / rows[0].size))
}

// The cell itself, and those around it.
pub fn neighbors(rows: [Text], cell: Cell) -> List<Cell> {
  var found = List<Cell>()
  for y in max(cell.y - 1, 0)..min(cell.y + 2, rows.size) {
    for x in max(cell.x - 1, 0)..min(cell.x + 2, rows[0].size) { found.push(Cell(x, y)) }
  }

  found
}

// Walks along the line in steps so small that one lands on every edge and corner that it meets.
fn all_on_line(from: Cell, to: Cell, passes: fn(Cell) -> Bool) -> Bool {
  (dx, dy) = (to.x - from.x, to.y - from.y)
  steps = 2 * max(dx.abs(), 1) * max(dy.abs(), 1)
  for step in 0..=steps {
    (px, py) = (from.x * steps + dx * step, from.y * steps + dy * step)
    for x in (px - steps / 2).ceil_div(steps)..=(px + steps / 2) / steps {
      for y in (py - steps / 2).ceil_div(steps)..=(py + steps / 2) / steps {
        if not passes(Cell(x, y)) { return false }
      }
    }
  }

  true
}

fn cells_on_line(from: Cell, to: Cell) -> List<Cell> {
  var touched = List<Cell>()
  _ = all_on_line(from, to, cell => {
    touched.push_unique(cell)
    true
  })

  touched
}

pub fn sees(rows: [Text], from: Cell, to: Cell) -> Bool {
  is_in_smoke = rows[from.y][from.x] == '~' or rows[to.y][to.x] == '~'
  if is_in_smoke and length_squared(from, to) > 1 { return false }
  all_on_line(from, to, cell => match rows[cell.y][cell.x] {
    '#' => false
    '~' => cell == from or cell == to
    else => true
  })
}

pub fn has_cover(rows: [Text], player: Cell, threat: Cell) -> Bool {
  rows[player.y][player.x] != '=' and cells_on_line(player, threat).any(cell => {
    is_beside = max((cell.x - player.x).abs(), (cell.y - player.y).abs()) == 1
    is_beside and cell != threat and rows[cell.y][cell.x] == '='
  })
}

pub fn step(rows: [Text], from: Cell, to: Cell) -> Int? {
  allowed = match (to.x - from.x, to.y - from.y) {
    (1, 0) => ".~AB=>"
    (-1, 0) => ".~AB=<"
    (0, 1) => ".~AB=v"
    (0, -1) => ".~AB=^"
    (1 | -1, 1 | -1) => ".~AB"
    else => return none
  }

  for y in [from.y, to.y] {
    for x in [from.x, to.x] {
      if not allowed.has(rows[y][x]) { return none }
    }
  }

  if allowed == ".~AB" { 14 } else if rows[to.y][to.x] == '=' { 30 } else { 10 }
}

// Tries every step from every cell that's been reached, until no time improves.
pub fn arrivals(rows: [Text], team: Team) -> Map<Cell, Int> {
  start: u8 = if team is :a { 'A' } else { 'B' }
  all = cells(rows)
  var best = Map.of(all.filter(cell => rows[cell.y][cell.x] == start), cell => (cell, 0))
  loop {
    before = copy best
    for from, ticks in before {
      for to in all {
        total = ticks + (step(rows, from, to) else continue)
        best[to] = min(total, best.get(to) else total)
      }
    }

    if best == before { return best }
  }
}

pub fn length_squared(from: Cell, to: Cell) -> Int {
  (to.x - from.x).pow(2) + (to.y - from.y).pow(2)
}

// The open cells within `spacing` straight steps of a line.
pub fn near_line(rows: [Text], from: Cell, to: Cell, spacing: Int) -> List<Cell> {
  if spacing == 0 { return cells_on_line(from, to) }
  nearer = near_line(rows, from, to, spacing - 1)
  cells(rows).filter(
    cell => rows[cell.y][cell.x] != '#' and nearer.any(other => length_squared(cell, other) <= 1)
  )
}

// Every line that's too long between cells that either team can reach, in the order that they're
// considered.
pub fn long_lines(rows: [Text], longer_than: Int) -> List<(Cell, Cell)> {
  (a, b) = (arrivals(rows, :a), arrivals(rows, :b))
  reachable = cells(rows).filter(cell => a.has(cell) or b.has(cell))
  var lines = List<(Cell, Cell)>()
  for at, from in reachable {
    for to in reachable[at + 1..] {
      if length_squared(from, to) > longer_than * longer_than and sees(rows, from, to) {
        lines.push((from, to))
      }
    }
  }

  lines.sorted_by(((from, to)) => (-length_squared(from, to), from.y, from.x, to.y, to.x))
}

pub fn sightlines(rows: [Text], longer_than: Int, spacing: Int) -> List<(Cell, Cell)> {
  var kept = List<(Cell, Cell)>(), strips = List<Set<Cell>>()
  for (from, to) in long_lines(rows, longer_than) {
    if strips.any(near => near.has(from) and near.has(to)) { continue }
    kept.push((from, to))
    strips.push(Set.of(near_line(rows, from, to, spacing)))
  }

  kept
}

pub data Meeting { a: Cell, b: Cell, a_ticks: Int, b_ticks: Int }

pub fn Meeting.rank(self) -> (Int, Int, Int) {
  (max(@a_ticks, @b_ticks), min(@a_ticks, @b_ticks), length_squared(@a, @b))
}

pub data Visit { team: Team, cell: Cell, tick: Int }
pub data Race { arrived: List<Visit>, meetings: List<Meeting> }

pub fn race(rows: [Text]) -> Race {
  var due = List<Visit>(), arrived = List<Visit>(), found = List<Meeting>()
  for cell in cells(rows) {
    if rows[cell.y][cell.x] == 'A' { due.push(Visit { team: :a, cell, tick: 0 }) }
    if rows[cell.y][cell.x] == 'B' { due.push(Visit { team: :b, cell, tick: 0 }) }
  }

  while due.map(visit => visit.tick).min() is some(tick) {
    earlier_count = arrived.size
    for visit in due.filter(visit => visit.tick == tick) {
      if not arrived.any(other => other.team == visit.team and other.cell == visit.cell) {
        arrived.push(visit)
      }
    }

    due.retain(visit => visit.tick > tick)
    for runner in arrived[earlier_count..] {
      spotters = best_spotters(rows, arrived, runner)
      for spotter in spotters {
        (a, b) = if runner.team is :a { (runner, spotter) } else { (spotter, runner) }
        found.push_unique(Meeting { a: a.cell, b: b.cell, a_ticks: a.tick, b_ticks: b.tick })
      }

      if not spotters.is_empty() { continue }
      for cell in cells(rows) {
        due.push(Visit {
          team: runner.team,
          cell,
          tick: tick + (step(rows, runner.cell, cell) else continue),
        })
      }
    }
  }

  Race { arrived, meetings: found }
}

fn best_spotters(rows: [Text], arrived: [Visit], runner: Visit) -> List<Visit> {
  spotters =
    arrived.filter(other => other.team != runner.team and sees(rows, other.cell, runner.cell))
  best = spotters.map(spotter => drawbacks(rows, spotter, runner.cell)).min()
  spotters.filter(spotter => drawbacks(rows, spotter, runner.cell) == best)
}

fn drawbacks(rows: [Text], spotter: Visit, target: Cell) -> (Bool, Int, Int) {
  (not has_cover(rows, spotter.cell, target), spotter.tick, length_squared(spotter.cell, target))
}

pub fn contacts(rows: [Text], spacing: Int) -> List<Meeting> {
  var kept = Map<Meeting, List<Cell>>()
  for meeting in race(rows).meetings.sorted_by(Meeting.rank) {
    is_repeat = kept.any(
      (earlier, near) => earlier.rank() < meeting.rank()
        and near.has(meeting.a)
        and near.has(meeting.b)
    )

    if not is_repeat {
      kept[meeting] = near_line(rows, meeting.a, meeting.b, spacing)
    }
  }

  kept.keys()
}

// The side that a contact favors, if any, and its lead unless it wins outright.
fn advantage(rows: [Text], meeting: Meeting) -> (Team?, Int?) {
  match (has_cover(rows, meeting.a, meeting.b), has_cover(rows, meeting.b, meeting.a)) {
    (true, false) => (:a, none)
    (false, true) => (:b, none)
    _ if meeting.a_ticks < meeting.b_ticks => (:a, meeting.b_ticks - meeting.a_ticks)
    _ if meeting.b_ticks < meeting.a_ticks => (:b, meeting.a_ticks - meeting.b_ticks)
    else => (none, 0)
  }
}

// Groups the contacts that a spacing of 4 gives.
fn places(rows: [Text]) -> List<List<Meeting>> {
  all = contacts(rows, 4)
  near = Map.of(all, meeting => (meeting, near_line(rows, meeting.a, meeting.b, 4)))
  var found = List<List<Meeting>>()
  for one in all {
    beside = all.filter(other => {
      one.rank() == other.rank()
        and advantage(rows, one) == advantage(rows, other)
        and ((near[one].has(other.a) and near[one].has(other.b))
          or (near[other].has(one.a) and near[other].has(one.b)))
    })

    joined = found.filter(place => place.any(other => beside.has(other)))
    found.retain(place => not joined.has(place))
    found.push(joined.flat_map(place => place) + [one])
  }

  found
}

// Each team's results, outright wins and total lead in the verdict on contacts.
pub fn contact_scores(rows: [Text]) -> List<(Int, Int, Int)> {
  advantages = places(rows).map(place => advantage(rows, place[0]))
  Team.all.map(team => {
    leads = advantages.filter(((side, _)) => side == team).map(((_, lead)) => lead)
    (leads.size, leads.count(lead => lead is none), leads.sum(lead => lead else 0))
  })
}

// The watcher of each cell in which a player of this team is ever exposed.
pub fn watchers(rows: [Text], team: Team) -> Map<Cell, Visit> {
  opponent: Team = if team is :a { :b } else { :a }
  visits = arrivals(rows, opponent).map((cell, tick) => Visit { team: opponent, cell, tick })
  var found = Map<Cell, Visit>()
  for player in cells(rows) {
    found[player] = visits
        .sorted_by(
          visit => (visit.tick, length_squared(visit.cell, player), visit.cell.y, visit.cell.x)
        )
        .first_where(
          visit => sees(rows, player, visit.cell) and not has_cover(rows, player, visit.cell)
        )
      else continue
  }

  found
}

// The team's first starting cell to be exposed, and its watcher.
pub fn overlook(rows: [Text], team: Team) -> (Cell, Visit)? {
  watchers(rows, team)
    .map((cell, watcher) => (cell, watcher))
    .filter(((cell, _)) => rows[cell.y][cell.x] == "AB"[Int(team)])
    .min_by(((cell, watcher)) => (watcher.tick, length_squared(cell, watcher.cell), cell.y, cell.x))
}

// The exposed ticks, and then the ticks, of the least exposed route to each cell that the team can
// reach. It tries every step from every cell at every tick.
pub fn approaches(rows: [Text], team: Team, slack: Int) -> Map<Cell, (Int, Int)> {
  (fastest, watched) = (arrivals(rows, team), watchers(rows, team))
  last_tick = (fastest.values().max() else 0) + slack
  var least = List.filled(last_tick + 1, Map<Cell, Int>()), best = Map<Cell, (Int, Int)>()
  least[0] = Map.of(fastest.keys().filter(cell => fastest.get(cell) == 0), cell => (cell, 0))
  for tick in 0..=last_tick {
    for from, exposed in copy least[tick] {
      if fastest.get(from) is some(ticks) and tick <= ticks + slack {
        best[from] = min((exposed, tick), best.get(from) else (exposed, tick))
      }

      for to in neighbors(rows, from) {
        ticks = step(rows, from, to) else continue
        end = tick + ticks
        if end > last_tick { continue }
        total = exposed + if is_exposed(watched, to, end) { ticks } else { 0 }
        least[end][to] = min(total, least[end].get(to) else total)
      }
    }
  }

  best
}

pub fn is_exposed(watched: Map<Cell, Visit>, cell: Cell, tick: Int) -> Bool {
  watched.get(cell) is some(watcher) and watcher.tick <= tick
}

// The work of one background call, cut into short turns. It sees one version of one map, and has no
// way to reach another.
import ./approaches { Finding }
import ./arena { Arena, Name }
import ./arrivals
import ./contacts
import ./favor { Verdict }
import ./movement { is_unreachable }
import ./progress { Progress }
import ./protocol { ApproachesQuery, Body, ContactsQuery, Limit, SightlinesQuery, Summary, Target }
import ./sightings { can_ever_meet, can_meet_by }
import ./sightlines { Line, is_too_long, show_all }

pub type Query =
  | arrivals(Target)
  | contacts(ContactsQuery)
  | sightlines(SightlinesQuery)
  | approaches(ApproachesQuery)

pub fn Query.target(self) -> Target {
  match self {
    :arrivals(target) => target
    :contacts(query) => Target { map: query.map, version: query.version }
    :sightlines(query) => Target { map: query.map, version: query.version }
    :approaches(query) => Target { map: query.map, version: query.version }
  }
}

// Whether a message may be sent in answer to this query about the arena.
pub spec fn Query.allows(self, arena: Arena, body: Body) -> Bool {
  match (self, body) {
    (:arrivals(_), :arrival(arrival)) => arrival.is_true_of(arena)
    (:contacts(_), :contact(contact)) => contact.is_true_of(arena.grid)
    (:sightlines(query), :sightline(line)) =>
      is_too_long(arena.grid, line.from, line.to, query.longer_than)
    (:approaches(_), :spawn(spawn)) => spawn.is_true_of(arena.grid)
    (:approaches(query), :approach(approach)) => approach.is_true_of(arena, query.slack)
    (:arrivals(_), :done(summary)) => summary.count == arena.objectives.size
      and owns_up_to(summary, unreachable_names(arena, arena.objectives.size))
    (:contacts(_), :done(summary)) =>
      (summary.count > 0 or not can_ever_meet(arena.grid)) and owns_up_to(summary, [])
    (:sightlines(_), :done(_)) => true
    (:approaches(_), :done(summary)) => summary.count == arena.objectives.size + 1
      and owns_up_to(summary, unreachable_names(arena, arena.objectives.size))
    else => false
  }
}

// Those of the first `count` objectives that neither team can reach, in order.
spec fn unreachable_names(arena: Arena, count: Int) -> [Name] {
  if count <= 0 { return [] }
  earlier = unreachable_names(arena, count - 1)
  if count <= arena.objectives.size
      and is_unreachable(arena.grid, arena.objectives.value_at(count - 1)) {
    earlier + [arena.objectives.key_at(count - 1)]
  } else {
    earlier
  }
}

// Whether a summary names just these objectives, and is `even` only if there are none and it has
// results.
spec fn owns_up_to(summary: Summary, unreachable: [Name]) -> Bool {
  is_even = summary.verdict?.favored is some(:even)
  match summary.unreachable {
    some(names) => names == unreachable and not names.is_empty() and not is_even
    none => unreachable.is_empty() and if is_even { summary.count > 0 }
  }
}

type Search =
  | arrivals(arrivals.Search)
  | contacts(contacts.Search)
  | sightlines(sightlines.Search)
  | approaches(approaches.Search)

fn Search.advance(edit self) -> Progress<Body> {
  match edit self {
    :arrivals(search) => search.advance().map(found => Body.arrival(found))
    :contacts(search) => search.advance().map(found => Body.contact(found))
    :sightlines(search) => search.advance().map(found => Body.sightline(found))
    :approaches(search) => search.advance().map(found => body_of(found))
  }
}

fn body_of(take finding: Finding) -> Body {
  match take finding {
    :spawn(found) => :spawn(found)
    :approach(found) => :approach(found)
  }
}

// Returns the objective of a result that neither team gets to.
fn unreached_objective(body: Body) -> Name? {
  match body {
    :arrival(found) if found.a is none and found.b is none => found.objective
    :approach(found) if found.a is none and found.b is none => found.objective
    else => none
  }
}

// A sightline favors neither side.
fn Search.verdict(self) -> Verdict? {
  match self {
    :arrivals(search) => search.verdict
    :contacts(search) => search.verdict()
    :sightlines(_) => none
    :approaches(search) => search.verdict
  }
}

pub type Analysis {
  pub readonly arena: ProofOnly<Arena>,
  pub readonly query: ProofOnly<Query>,
  search: Search,
  limit: Limit?,
  count: Size = 0,
  unreachable: List<Name> = [],
}
  claim match (@query, @search) {
    (:arrivals(_), :arrivals(search)) =>
      search.is_on(@arena) and search.done_count == @count and @limit is none
    (:contacts(_), :contacts(search)) =>
      identical(search.grid(), @arena.grid) and (@count > 0 or search.latest_tick() is none)
    (:sightlines(query), :sightlines(search)) => identical(search.grid(), @arena.grid)
      and search.longer_than() == query.longer_than
      and search.spacing == query.spacing
    (:approaches(query), :approaches(search)) =>
      search.is_on(@arena, query.slack) and search.found_count() == @count and @limit is none
    else => false
  }
  claim match @query {
    :arrivals(_) => @unreachable == unreachable_names(@arena, @count)
    :approaches(_) => @unreachable == unreachable_names(@arena, @count - 1)  // One is the spawn.
    :contacts(_) | :sightlines(_) => @unreachable.is_empty()
  }

// The sightlines that have been found so far.
pub spec fn Analysis.lines(self) -> [Line] {
  if @search is :sightlines(search) { search.reported } else { [] }
}

pub fn Analysis.new(arena: Arena, query: Query) -> Analysis uses nothing {
  claim identical(result.arena, arena) and identical(result.query, query) and result.count == 0
  claim result.lines().is_empty()

  (search, limit): (Search, Limit?) = match query {
    :arrivals(_) => (:arrivals(arrivals.Search(arena)), none)
    :contacts(asked) => (:contacts(contacts.Search(arena.grid, asked.spacing)), asked.limit)
    :sightlines(asked) =>
      (:sightlines(sightlines.Search(arena.grid, asked.longer_than, asked.spacing)), asked.limit)
    :approaches(asked) => (:approaches(approaches.Search(arena, asked.slack)), none)
  }

  Analysis { arena: proof_only(arena), query: proof_only(query), search, limit }
}

// Takes one turn, and returns what to tell the client, if anything. The last turn returns :done.
pub fn Analysis.advance(edit self) -> Body? uses nothing {
  claim identical(@arena, old @arena) and identical(@query, old @query)
  claim if result is some(body) { @query.allows(@arena, body) }

  // The count is of the results that were returned, and nobody can meet before the first contact.
  claim @count == old @count + if result is some(body) and body.is_result() { 1 } else { 0 }
  claim if result is some(:done(summary)) { summary.count == @count }
  claim if old @count == 0 and result is some(:contact(first)) {
    not can_meet_by(@arena.grid, first.tick - 1)
  }

  // Unless there are more, the sightlines that were returned show every line that's too long.
  claim if @query is :sightlines(asked) {
    match result {
      some(:sightline(line)) =>
        @lines() == (old self).lines() + [Line { from: line.from, to: line.to }]
      some(:done(summary)) => summary.has_more
        or show_all((old self).lines(), @arena.grid, asked.longer_than, asked.spacing)
      else => @lines() == (old self).lines()
    }
  }

  match take @search.advance() {
    :working => none
    :finished => :done(@summary())

    // Part of the results could favor either side of a fair map, so there's no verdict.
    :found(_) if @count == @limit => :done(Summary { count: @count, has_more: true, verdict: none })
    :found(body) => {
      @count += 1
      if unreached_objective(body) is some(name) { @unreachable.push(name) }
      body
    }
  }
}

// Sums up a search that has finished.
fn Analysis.summary(self) -> Summary {
  unreachable = if @unreachable.is_empty() { none } else { some(@unreachable) }
  can_be_even = @count > 0 and unreachable is none
  verdict = @search.verdict().map(found => if can_be_even { found } else { found.without_even() })
  Summary { count: @count, has_more: false, unreachable, verdict }
}

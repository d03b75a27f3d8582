// The work of one background call, cut into short turns. It sees one version of one map, and has no
// way to reach another.
import ./approaches { Finding }
import ./arena { Arena, Name }
import ./arrivals
import ./contacts
import ./favor { Scores, Verdict }
import ./progress { Progress }
import ./protocol { ApproachesQuery, Body, ContactsQuery, Limit, SightlinesQuery, Summary, Target }
import ./sightings { can_ever_meet, can_meet_by }
import ./sightlines { Line, is_too_long, show_all }

pub type Query =
  | arrivals(Target)
  | contacts(ContactsQuery)
  | sightlines(SightlinesQuery)
  | approaches(ApproachesQuery)

pub fn Query.target(self) -> Target {
  match self {
    :arrivals(target) => target
    :contacts(query) => query.target()
    :sightlines(query) => query.target()
    :approaches(query) => query.target()
  }
}

// Whether a message may be sent in answer to this query about the arena.
pub spec fn Query.allows(self, arena: Arena, body: Body) -> Bool {
  match (self, body) {
    (:arrivals(_), :arrival(arrival)) => arrival.is_true_of(arena)
    (:contacts(_), :contact(contact)) => contact.is_true_of(arena.grid)
    (:sightlines(query), :sightline(line)) =>
      is_too_long(arena.grid, line.from, line.to, query.longer_than)
    (:approaches(_), :spawn(spawn)) => spawn.is_true_of(arena.grid)
    (:approaches(query), :approach(approach)) => approach.is_true_of(arena, query.slack)
    (:arrivals(_), :done(summary)) => summary.count == arena.objectives.size
      and names_exactly(summary, arena.unreachable_names(arena.objectives.size))
      and not is_falsely_even(summary)
    (:contacts(_), :done(summary)) => (summary.count > 0 or not can_ever_meet(arena.grid))
      and names_exactly(summary, [])
      and not is_falsely_even(summary)
    (:sightlines(_), :done(_)) => true
    (:approaches(_), :done(summary)) => summary.count == arena.objectives.size + 1
      and names_exactly(summary, arena.unreachable_names(arena.objectives.size))
      and not is_falsely_even(summary)
    else => false
  }
}

// Whether a summary names just these objectives. If there are none, it has no list.
spec fn names_exactly(summary: Summary, unreachable: [Name]) -> Bool {
  match summary.unreachable {
    some(names) => names == unreachable and not names.is_empty()
    none => unreachable.is_empty()
  }
}

// Whether a summary says `even` although it has no results, or names an unreachable objective.
spec fn is_falsely_even(summary: Summary) -> Bool {
  summary.verdict?.favored is some(:even)
    and (summary.count == 0 or summary.unreachable is not none)
}

type Search =
  | arrivals(arrivals.Search)
  | contacts(contacts.Search)
  | sightlines(sightlines.Search)
  | approaches(approaches.Search)

fn Search.advance(edit self) -> Progress<Body> {
  match edit self {
    :arrivals(search) => search.advance().map(found => Body.arrival(found))
    :contacts(search) => search.advance().map(found => Body.contact(found))
    :sightlines(search) => search.advance().map(found => Body.sightline(found))
    :approaches(search) => search.advance().map(found => body_of(found))
  }
}

fn body_of(take finding: Finding) -> Body {
  match take finding {
    :spawn(found) => :spawn(found)
    :approach(found) => :approach(found)
  }
}

// A sightline favors neither side.
fn Search.scores(self) -> Scores? {
  match self {
    :arrivals(search) => search.scores
    :contacts(search) => search.scores()
    :sightlines(_) => none
    :approaches(search) => search.scores
  }
}

// The objectives so far that neither team can reach.
fn Search.unreachable(self) -> List<Name> {
  match self {
    :arrivals(search) => search.unreachable
    :approaches(search) => search.unreachable
    :contacts(_) | :sightlines(_) => []
  }
}

pub type Analysis {
  pub readonly arena: ProofOnly<Arena>,
  pub readonly query: ProofOnly<Query>,
  search: Search,
  limit: Limit?,
  count: Size = 0,
}
  claim match (@query, @search) {
    (:arrivals(_), :arrivals(search)) =>
      search.is_on(@arena) and search.done_count == @count and @limit is none
    (:contacts(_), :contacts(search)) =>
      identical(search.grid(), @arena.grid) and (@count > 0 or search.latest_tick() is none)
    (:sightlines(query), :sightlines(search)) => identical(search.grid(), @arena.grid)
      and search.longer_than() == query.longer_than
      and search.spacing == query.spacing
    (:approaches(query), :approaches(search)) =>
      search.is_on(@arena, query.slack) and search.found_count() == @count and @limit is none
    else => false
  }

// The sightlines that have been found so far.
pub spec fn Analysis.lines(self) -> [Line] {
  if @search is :sightlines(search) { search.reported } else { [] }
}

pub fn Analysis.new(arena: Arena, query: Query) -> Analysis uses nothing {
  claim identical(result.arena, arena) and identical(result.query, query) and result.count == 0
  claim result.lines().is_empty()

  (search, limit): (Search, Limit?) = match query {
    :arrivals(_) => (:arrivals(arrivals.Search(arena)), none)
    :contacts(asked) => (:contacts(contacts.Search(arena.grid, asked.spacing)), asked.limit)
    :sightlines(asked) =>
      (:sightlines(sightlines.Search(arena.grid, asked.longer_than, asked.spacing)), asked.limit)
    :approaches(asked) => (:approaches(approaches.Search(arena, asked.slack)), none)
  }

  Analysis { arena: proof_only(arena), query: proof_only(query), search, limit }
}

// Takes one turn, and returns what to tell the client, if anything. The last turn returns :done.
pub fn Analysis.advance(edit self) -> Body? uses nothing {
  claim identical(@arena, old @arena) and identical(@query, old @query)
  claim if result is some(body) { @query.allows(@arena, body) }

  // The count is of the results that were returned, and nobody can meet before the first contact.
  claim @count == old @count + if result is some(body) and body.is_result() { 1 } else { 0 }
  claim if result is some(:done(summary)) { summary.count == @count }
  claim if old @count == 0 and result is some(:contact(first)) {
    not can_meet_by(@arena.grid, first.tick - 1)
  }

  // Unless there are more, the sightlines that were returned show every line that's too long.
  claim if @query is :sightlines(asked) {
    match result {
      some(:sightline(line)) =>
        @lines() == (old self).lines() + [Line { from: line.from, to: line.to }]
      some(:done(summary)) => summary.has_more
        or show_all((old self).lines(), @arena.grid, asked.longer_than, asked.spacing)
      else => @lines() == (old self).lines()
    }
  }

  match take @search.advance() {
    :working => none
    :finished => :done(@summary())

    // Part of the results could favor either side of a fair map, so there's no verdict.
    :found(_) if @count == @limit => :done(Summary { count: @count, has_more: true, verdict: none })
    :found(body) => {
      @count += 1
      body
    }
  }
}

// Sums up a search that has finished.
fn Analysis.summary(self) -> Summary {
  names = @search.unreachable()
  verdict = @search.scores().map(scores => Verdict(scores, @count, names.size))
  unreachable = if names.is_empty() { none } else { some(names) }
  Summary { count: @count, has_more: false, unreachable, verdict }
}

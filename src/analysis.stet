// The work of one background call, cut into short turns. It sees one version of one map, and has no
// way to reach another.
import ./arena { Arena }
import ./arrivals
import ./contacts
import ./favor { Edge, Verdict }
import ./progress { Progress }
import ./protocol { Body, ContactsQuery, Limit, SightlinesQuery, Summary, Target }
import ./sightlines

pub type Query = arrivals(Target) | contacts(ContactsQuery) | sightlines(SightlinesQuery)

pub fn Query.target(self) -> Target {
  match self {
    :arrivals(target) => target
    :contacts(query) => Target { map: query.map, version: query.version }
    :sightlines(query) => Target { map: query.map, version: query.version }
  }
}

type Search = arrivals(arrivals.Search) | contacts(contacts.Search) | sightlines(sightlines.Search)

// A sightline favors neither side, so it has no edge.
fn Search.advance(edit self) -> Progress<(Body, Edge?)> {
  match edit self {
    :arrivals(search) =>
      search.advance().map(found => (Body.arrival(found), some(found.edge.value)))
    :contacts(search) =>
      search.advance().map(found => (Body.contact(found), some(found.edge.value)))
    :sightlines(search) => search.advance().map(found => (Body.sightline(found), none))
  }
}

pub type Analysis { search: Search, limit: Limit?, count: Size = 0, verdict: Verdict? = Verdict {} }

pub fn Analysis.new(arena: Arena, query: Query) -> Analysis uses nothing {
  match query {
    :arrivals(_) => Analysis { search: :arrivals(arrivals.Search(arena)), limit: none }
    :contacts(ContactsQuery { spacing, limit, .. }) => {
      Analysis { search: :contacts(contacts.Search(arena.grid, spacing)), limit }
    }
    :sightlines(SightlinesQuery { longer_than, spacing, limit, .. }) => {
      search = sightlines.Search(arena.grid, longer_than, spacing)
      Analysis { search: :sightlines(search), limit, verdict: none }
    }
  }
}

// Takes one turn, and returns what to tell the client, if anything. The last turn returns :done.
pub fn Analysis.advance(edit self) -> Body? uses nothing {
  match take @search.advance() {
    :working => none
    :finished => :done(Summary { count: @count, has_more: false, verdict: @verdict })

    // Part of the results could favor either side of a fair map, so there's no verdict.
    :found(_) if @count == @limit => :done(Summary { count: @count, has_more: true, verdict: none })
    :found((body, edge)) => {
      @count += 1
      if edit @verdict is some(verdict) and edge is some(found) { verdict.add(found) }
      body
    }
  }
}

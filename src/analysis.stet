// The work of one background call, cut into short turns. It sees one version of one map, and has no
// way to reach another.
import ./arena { Arena }
import ./arrivals
import ./favor { Verdict }
import ./protocol { Body, Summary }

pub type Query = | arrivals

type Search = | arrivals(arrivals.Search)

pub type Analysis { search: Search, count: Size = 0, verdict: Verdict = Verdict {} }

pub fn Analysis.new(arena: Arena, query: Query) -> Analysis uses nothing {
  search: Search = match query {
    :arrivals => :arrivals(arrivals.Search(arena))
  }

  Analysis { search }
}

// Takes one turn, and returns what to tell the client, if anything. The last turn returns :done.
pub fn Analysis.advance(edit self) -> Body? uses nothing {
  progress = match edit @search {
    :arrivals(search) => search.advance()
  }

  match progress {
    :working => none
    :finished => :done(Summary { count: @count, verdict: @verdict })
    :found(arrival) => {
      @count += 1
      @verdict.add(arrival.edge.value)
      :arrival(arrival)
    }
  }
}

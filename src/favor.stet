// Which side a result favors, and which side all of a call's results favor.
import ./grid { Team }
import ./movement { Ticks }

pub type Favored = a | b | even

// `lead` is how many ticks the favored side is ahead by. It's none if that side wins outright,
// whatever the times.
pub data Edge { favored: Favored, lead: Ticks? }

pub fn by_time(a: Ticks, b: Ticks) -> Edge {
  Edge { favored: if a < b { :a } else if b < a { :b } else { :even }, lead: (a - b).abs() }
}

pub fn outright(team: Team) -> Edge {
  Edge { favored: if team is :a { :a } else { :b }, lead: none }
}

// Whether the side with fewer ticks is favored, by the difference, or outright if the other has
// none.
pub spec fn Edge.goes_to_fewer(self, a: Ticks?, b: Ticks?) -> Bool {
  (@favored is :a) == beats(a, b)
    and (@favored is :b) == beats(b, a)
    and if a is some(a_ticks) and b is some(b_ticks) {
      @lead is some(lead) and lead == (a_ticks - b_ticks).abs()
    } else {
      @lead is none
    }
}

spec fn beats(one: Ticks?, other: Ticks?) -> Bool {
  one is some(ticks) and if other is some(rival) { ticks < rival } else { true }
}

// A side whose ticks are none loses outright, unless the other's are too.
pub fn by_fewer_ticks(a: Ticks?, b: Ticks?) -> Edge {
  match (a, b) {
    (some(a_ticks), some(b_ticks)) => by_time(a_ticks, b_ticks)
    (some(_), none) => outright(:a)
    (none, some(_)) => outright(:b)
    (none, none) => Edge { favored: :even, lead: none }
  }
}

// The results that favor one side. Scores are compared by their fields, in this order.
pub data Score { results: Int = 0, outright: Int = 0, lead: Ticks = 0 }
Score is Ordered

// Both sides' scores from a call's results.
pub data Scores { a: Score = Score {}, b: Score = Score {} }

pub fn Scores.add(edit self, edge: Edge) {
  if edge.favored is :even { return }
  edit score = if edge.favored is :a { @a } else { @b }
  score.results += 1
  if edge.lead is some(lead) { score.lead += lead } else { score.outright += 1 }
}

// Unlike a single result, a verdict can be undecided.
pub type Outcome = a | b | even | undecided

pub data Verdict { favored: Outcome, a: Score, b: Score }

// The better score wins. A tie shows a fair map only if there were results to compare, and no
// objective was out of both teams' reach.
pub fn Verdict.new(scores: Scores, result_count: Size, unreachable_count: Size) -> Verdict {
  Scores { a, b } = scores
  tie: Outcome = if result_count > 0 and unreachable_count == 0 { :even } else { :undecided }
  Verdict { favored: if a > b { :a } else if b > a { :b } else { tie }, a, b }
}

// Who is exposed in their own spawn, and on the way to each objective.
import format { Flat }
import ./arena { Arena, Name }
import ./exposure { Exposure }
import ./favor { Edge, Verdict }
import ./grid { Cell }
import ./progress { Progress }
import ./spawn { Spawn }
import ./stealth { Run, Slack, Stealth }

const steps_per_turn = 65_536

// A team that can't reach the objective has no run.
pub data Approach { objective: Name, at: Cell, edge: Flat<Edge>, a: Run?, b: Run? }

pub type Finding = spawn(Spawn) | approach(Approach)

type Stage = surveying(Exposure) | routing(Stealth, Stealth)

pub type Search {
  objectives: Map<Name, Cell>,
  slack: Slack,
  stage: Stage,
  done_count: Size = 0,                        // of the objectives
  pub readonly verdict: Verdict = Verdict {},  // on what has been found
}

pub fn Search.new(arena: Arena, slack: Slack) -> Search {
  Search { objectives: arena.objectives, slack, stage: :surveying(Exposure(arena.grid)) }
}

// Finds the spawn, and then each objective's approach, in the order that they were uploaded.
pub fn Search.advance(edit self) -> Progress<Finding> {
  match edit @stage {
    :surveying(exposure) if not exposure.is_complete() => exposure.survey_next_row()
    :surveying(exposure) => {
      found = Spawn(exposure)
      @stage = :routing(Stealth(copy exposure, :a, @slack), Stealth(copy exposure, :b, @slack))
      @verdict.add(found.edge.value)
      return :found(:spawn(found))
    }
    :routing(_, _) if @done_count == @objectives.size => return :finished
    :routing(a, _) if not a.is_finished() => a.advance(steps_per_turn)
    :routing(_, b) if not b.is_finished() => b.advance(steps_per_turn)
    :routing(a, b) => {
      found = Approach(@objectives.key_at(@done_count), @objectives.value_at(@done_count), a, b)
      @done_count += 1
      @verdict.add(found.edge.value)
      return :found(:approach(found))
    }
  }

  :working
}

fn Approach.new(objective: Name, at: Cell, a_routes: Stealth, b_routes: Stealth) -> Approach {
  (a, b) = (a_routes.run_to(at), b_routes.run_to(at))
  Approach { objective, at, edge: Flat(favor.by_fewer_ticks(a?.exposed, b?.exposed)), a, b }
}

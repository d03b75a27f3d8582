// Who is exposed in their own spawn, and on the way to each objective.
part proofs/approaches

import format { Flat }
import ./arena { Arena, Name }
import ./exposure { Exposure, is_exposed, threatens }
import ./favor { Edge, Scores }
import ./grid { Cell, Grid, Team }
import ./movement { Route, path_ticks }
import ./progress { Progress }
import ./spawn { Spawn }
import ./stealth { Slack, Stealth, is_least_exposed, is_within }
import ./stealth_run { StealthRun, exposed_ticks }
import ./symmetry {
  Symmetry, cover_has_an_image, images_pair_up, paths_take_as_long, route_has_an_image,
  sight_has_an_image,
}

const steps_per_turn = 65_536

// A team that can't reach the objective has no run.
pub data Approach { objective: Name, at: Cell, edge: Flat<Edge>, a: StealthRun?, b: StealthRun? }

pub spec fn Approach.is_true_of(self, arena: Arena, slack: Slack) -> Bool {
  arena.objectives.get(@objective) == @at
    and is_least_exposed(@a, slack, arena.grid, :a, @at)
    and is_least_exposed(@b, slack, arena.grid, :b, @at)
    and @edge.value.goes_to_fewer(@a?.exposed, @b?.exposed)
}

// On a symmetric map, the spawn favors neither side.
pub proof fn symmetric_spawns_are_even(grid: Grid, symmetry: Symmetry, found: Spawn) {
  require symmetry.fits(grid), found.is_true_of(grid)

  claim found.edge.value.favored is :even

  if found.a is some(first) {
    exposure_has_an_image(symmetry, grid, :a, first.at, first.tick)
  }

  if found.b is some(first) {
    exposure_has_an_image(symmetry, grid, :b, first.at, first.tick)
  }
}

// Each team is as exposed on the way to an objective as the other is on the way to its image.
pub proof fn images_favor_opposite_sides(
  arena: Arena,
  symmetry: Symmetry,
  slack: Slack,
  one: Approach,
  other: Approach,
) {
  require symmetry.fits(arena.grid), other.at == symmetry.cell(arena.grid, one.at)
  require one.is_true_of(arena, slack), other.is_true_of(arena, slack)

  claim one.a?.exposed == other.b?.exposed and one.b?.exposed == other.a?.exposed
  claim (one.edge.value.favored is :a) == (other.edge.value.favored is :b)
  claim (one.edge.value.favored is :b) == (other.edge.value.favored is :a)
  claim one.edge.value.lead == other.edge.value.lead

  image_does_as_well(symmetry, arena.grid, slack, :a, one.at, one.a, other.b)
  image_does_as_well(symmetry, arena.grid, slack, :b, one.at, one.b, other.a)
  image_does_as_well(symmetry, arena.grid, slack, :a, other.at, other.a, one.b)
  image_does_as_well(symmetry, arena.grid, slack, :b, other.at, other.b, one.a)
}

pub type Finding = spawn(Spawn) | approach(Approach)

type Stage = surveying(Exposure) | routing(Stealth, Stealth)

pub type Search {
  objectives: Map<Name, Cell>,
  slack: Slack,
  stage: Stage,
  done_count: Size = 0,  // of the objectives

  // These are of what has been found so far.
  pub readonly scores: Scores = Scores {},
  pub readonly unreachable: List<Name> = [],
}

pub spec fn Search.is_on(self, arena: Arena, slack: Slack) -> Bool {
  identical(@objectives, arena.objectives)
    and @slack == slack
    and @unreachable == arena.unreachable_names(@done_count)
    and match @stage {
      :surveying(exposure) => identical(exposure.grid(), arena.grid) and @done_count == 0
      :routing(a, b) => a.is_on(arena.grid, :a, slack) and b.is_on(arena.grid, :b, slack)
    }
}

// The spawn counts as one.
pub spec fn Search.found_count(self) -> Int {
  @done_count + if @stage is :routing(_, _) { 1 } else { 0 }
}

pub fn Search.new(arena: Arena, slack: Slack) -> Search {
  claim result.is_on(arena, slack) and result.found_count() == 0

  Search { objectives: arena.objectives, slack, stage: :surveying(Exposure(arena.grid)) }
}

// Finds the spawn, and then each objective's approach, in the order that they were uploaded.
pub fn Search.advance(edit self) -> Progress<Finding> {
  claim every arena: Arena {
    every slack: Slack {
      if (old self).is_on(arena, slack) {
        @is_on(arena, slack) and match result {
          :found(:spawn(found)) => found.is_true_of(arena.grid) and @found_count() == 1
          :found(:approach(found)) => found.is_true_of(arena, slack)
            and arena.objectives.position(found.objective) == @found_count() - 2
          :finished => @found_count() == arena.objectives.size + 1
          :working => true
        }
      }
    }
  }

  // No result is left out or given twice.
  claim @found_count() == (old self).found_count() + if result is :found(_) { 1 } else { 0 }

  match edit @stage {
    :surveying(exposure) if not exposure.is_complete() => exposure.survey_next_row()
    :surveying(exposure) => {
      found = Spawn(exposure)
      @stage = :routing(Stealth(copy exposure, :a, @slack), Stealth(copy exposure, :b, @slack))
      @scores.add(found.edge.value)
      return :found(:spawn(found))
    }
    :routing(_, _) if @done_count == @objectives.size => return :finished
    :routing(a, _) if not a.is_finished() => a.advance(steps_per_turn)
    :routing(_, b) if not b.is_finished() => b.advance(steps_per_turn)
    :routing(a, b) => {
      found = Approach(@objectives.key_at(@done_count), @objectives.value_at(@done_count), a, b)
      @done_count += 1
      @scores.add(found.edge.value)
      if found.a is none and found.b is none { @unreachable.push(found.objective) }
      return :found(:approach(found))
    }
  }

  :working
}

fn Approach.new(objective: Name, at: Cell, a_routes: Stealth, b_routes: Stealth) -> Approach {
  (a, b) = (a_routes.run_to(at), b_routes.run_to(at))
  Approach { objective, at, edge: Flat(favor.by_fewer_ticks(a?.exposed, b?.exposed)), a, b }
}

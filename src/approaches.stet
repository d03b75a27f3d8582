// Who is exposed in their own spawn.
import ./arena { Arena }
import ./exposure { Exposure }
import ./favor { Verdict }
import ./progress { Progress }
import ./spawn { Spawn }

pub type Finding = spawn(Spawn)

pub type Search {
  exposure: Exposure,
  pub readonly done_count: Size = 0,
  pub readonly verdict: Verdict = Verdict {},  // on the results that are done
}

pub fn Search.new(arena: Arena) -> Search { Search { exposure: Exposure(arena.grid) } }

// Surveys the grid a row at a time, and then finds the spawn.
pub fn Search.advance(edit self) -> Progress<Finding> {
  if not @exposure.is_complete() {
    @exposure.survey_next_row()
    return :working
  }

  if @done_count > 0 { return :finished }
  found = Spawn(@exposure)
  @done_count += 1
  @verdict.add(found.edge.value)
  :found(:spawn(found))
}

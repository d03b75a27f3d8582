fn favored(edges: [Edge], unreachable_count: Size = 0) -> Outcome {
  var scores = Scores {}
  for edge in edges { scores.add(edge) }
  Verdict(scores, edges.size, unreachable_count).favored
}

expect favored([by_time(10, 30), by_time(30, 10), by_time(5, 5)]) == :even

test "a tie is undecided if there are no results, or an objective is unreachable" {
  expect favored([]) == :undecided
  expect favored([by_fewer_ticks(none, none)], unreachable_count: 1) == :undecided
  expect favored([by_fewer_ticks(none, none), by_time(1, 2)], unreachable_count: 1) == :a
}

test "more results count for most, then outright ones, then the total lead" {
  expect favored([by_time(1, 2), by_time(1, 2), outright(:b)]) == :a
  expect favored([by_time(1, 900), outright(:b)]) == :b
  expect favored([by_time(1, 900), by_time(2, 1)]) == :a
}

fn favored(edges: [Edge]) -> Outcome {
  var verdict = Verdict {}
  for edge in edges { verdict.add(edge) }
  verdict.favored
}

expect favored([]) == :even
expect favored([by_time(10, 30), by_time(30, 10), by_time(5, 5)]) == :even

test "more results count for most, then outright ones, then the total lead" {
  expect favored([by_time(1, 2), by_time(1, 2), outright(:b)]) == :a
  expect favored([by_time(1, 900), outright(:b)]) == :b
  expect favored([by_time(1, 900), by_time(2, 1)]) == :a
}

import ./grid { Cell }
import ./protocol { Target }
import ./samples { arena_of }

// The client never reads, so each call is still waiting for room when the workers are canceled.
test "each call whose worker goes away ends with one error" with Shared = state.new() {
  objectives = ["a", "b", "c", "d", "e", "f"].map(name => (name, Cell(1, 0)))
  arena = Frozen.of(arena_of(["A.B"], objectives))
  client = shared_state.change(Shared, (state, tx) => {
    joined = state.join()
    _ = state.store(edit tx, "m", arena)
    for id in 1..=2 {
      state.open(edit tx, joined, id, :arrivals(Target { map: "m" }))
    }

    joined
  })

  _ = simulate(only: [], () => tasks.within(1m, run_calls))

  messages = shared_state.change(Shared, (state, tx) => state.take_messages(edit tx, client))
  for id in 1..=2 {
    answer = messages.filter(message => message.id == id)
    expect answer.count(message => message.body.value.ends_call()) == 1
    expect answer[answer.size - 1].line()
      == "\{\"type\":\"error\",\"id\":{id},"
        + `"version":1,"code":"stopped","message":"the server couldn't finish this call"}`
        + "\n"
  }

  expect shared_state.read(Shared, state => state.call_count(client)) == 0
}

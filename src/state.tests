import ./protocol { Summary, Target }
import ./samples { arena_of }

test "late results of an ended call don't join a new call that has its id" {
  var state = State {}, tx = Tx.for_test()
  client = state.join()
  _ = state.store(edit tx, "m", Frozen.of(arena_of(["A.B"])))
  state.open(edit tx, client, 1, :arrivals(Target { map: "m" }))
  ended = state.next_call() else panic("no call is waiting")
  _ = state.store(edit tx, "m", Frozen.of(arena_of(["A#B"])))
  state.open(edit tx, client, 1, :arrivals(Target { map: "m" }))
  _ = state.take_messages(edit tx, client)

  state.report(edit tx, ended, :done(Summary { count: 0, has_more: false, verdict: none }))
  state.abandon(edit tx, ended.ticket)
  expect state.take_messages(edit tx, client).is_empty()
  expect state.call_count(client) == 1
}

test "a client that leaves takes its calls and messages with it" {
  var state = State {}, tx = Tx.for_test()
  client = state.join()
  _ = state.store(edit tx, "m", Frozen.of(arena_of(["AB"])))
  state.open(edit tx, client, 1, :arrivals(Target { map: "m" }))
  state.leave(edit tx, client)
  expect state.calls.is_empty() and state.outboxes.waiting(client).is_empty()
  expect state.next_call() is none
}

test "a server that's full of maps refuses only a new name" {
  var state = State {}, tx = Tx.for_test()
  arena = Frozen.of(arena_of(["AB"]))
  for i in 0..max_maps { _ = state.store(edit tx, "{i}", arena) }
  expect state.store(edit tx, "new", arena) fails Refusal { code: :full, .. }
  expect state.store(edit tx, "0", Frozen.of(arena_of(["BA"]))).changed is not none
}

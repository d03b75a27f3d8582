// Runs background calls. Their turns are computed on helper threads, so quick calls don't wait.
import cores
import shared_state
import tasks
import ./analysis { Analysis }
import ./outboxes
import ./protocol { Body }
import ./state { Call, Shared, Ticket }

pub fn run_calls() {
  tasks.workers(
    () => state.call_added.wait_for_item(
      () => shared_state.change(Shared, (state, _) => state.next_call())
    ),
    call => {
      running = Running { ticket: call.ticket }
      tasks.cancel_when(() => stream_results(call), () => wait_until_ended(running.ticket))
    },
  )
}

// If a panic or a limit stops the work, the client is still told that its call has ended.
unique type Running { ticket: Ticket } cleanup abandon(ticket)

fn abandon(ticket: Ticket) {
  shared_state.change(Shared, (state, tx) => state.abandon(edit tx, ticket))
}

// Returns early if it's canceled.
fn stream_results(call: Call) {
  var analysis = cores.compute(() => Analysis(call.snapshot.arena.value, call.query)) else return
  while wait_for_room(call) {
    invariant identical(analysis.arena, call.snapshot.arena.value)
    invariant identical(analysis.query, call.query)

    (advanced, news) = cores.compute(() => take_turn(analysis)) else return
    analysis = advanced
    body = news else continue
    report(call, body)
    if body.ends_call() { return }
  }
}

fn take_turn(analysis: Analysis) -> (Analysis, Body?) {
  var advanced = analysis
  news = advanced.advance()
  (advanced, news)
}

fn report(call: Call, body: Body) {
  proved require call.query.allows(call.snapshot.arena.value, body)

  shared_state.change(Shared, (state, tx) => state.report(edit tx, call, body))
}

// A call goes no faster than its client reads.
fn wait_for_room(call: Call) -> Bool {
  outboxes.changed(call.client).wait_until(() => {
    shared_state.read(Shared, state => state.outboxes.has_room(call.client))
  })
}

fn wait_until_ended(ticket: Ticket) {
  _ = state.call_ended(ticket)
    .wait_until(() => shared_state.read(Shared, state => not state.is_open(ticket)))
}

// Carries out each kind of request.
import shared_state
import server/config
import ./analysis { Query }
import ./cover
import ./grid { Cell }
import ./outboxes { ClientId }
import ./protocol {
  CancelResult, Command, Contents, Cursor, Message, Names, Place, RequestId, Stored, Target, Upload,
  View,
}
import ./refusal { Refusal }
import ./sight { Sight, can_see, shows }
import ./state { Shared, Snapshot }

// Puts the answer to a quick call in the client's outbox, or opens a background call.
pub fn run(client: ClientId, id: RequestId, command: Command) fails Refusal {
  match command {
    :upload(request) => reply(client, upload(id, request))
    :place(request) => reply(client, place(id, request))
    :download(target) => reply(client, download(id, target))
    :delete(target) => reply(client, delete(id, target))
    :list => reply(client, list(id))
    :visible(cursor) => reply(client, visible(id, cursor))
    :arrivals(target) => open(client, id, :arrivals(target))
    :contacts(query) => open(client, id, :contacts(query))
    :sightlines(query) => open(client, id, :sightlines(query))
    :approaches(query) => open(client, id, :approaches(query))
    :cancel(request) => reply(client, cancel(client, id, request.call))
  }
}

pub fn reply(client: ClientId, message: Message) {
  proved require not message.body.value.is_result()

  shared_state.change(Shared, (state, tx) => state.reply(edit tx, client, message))
}

fn open(client: ClientId, id: RequestId, query: Query) {
  // allow(slow-guard): opening a call looks through the open ones anyway.
  shared_state.change(Shared, (state, tx) => state.open(edit tx, client, id, query))
}

fn upload(id: RequestId, request: Upload) -> Message {
  if not config.has_memory_for_growth() { fail Refusal(:full, "the server is low on memory") }
  revision = shared_state.change(Shared, (state, tx) => {
    state.upload(edit tx, request.target(), request.rows, request.objectives)
  })

  Message(id, revision.version, :stored(Stored { changed: revision.changed }))
}

fn place(id: RequestId, request: Place) -> Message {
  revision = shared_state.change(Shared, (state, tx) => {
    state.place(edit tx, request.target(), request.tiles)
  })

  Message(id, revision.version, :stored(Stored { changed: revision.changed }))
}

fn download(id: RequestId, target: Target) -> Message {
  map = snapshot(target)
  contents = Contents { rows: map.arena.grid.lines(), objectives: map.arena.objectives }
  Message(id, map.version, :map(contents))
}

fn delete(id: RequestId, target: Target) -> Message {
  shared_state.change(Shared, (state, tx) => state.delete(edit tx, target))
  Message(id, none, :deleted)
}

fn list(id: RequestId) -> Message {
  names = shared_state.read(Shared, state => state.map_names())
  Message(id, none, :maps(Names { names }))
}

fn visible(id: RequestId, cursor: Cursor) -> Message {
  // The view is of the version that it's marked with.
  claim if succeeds {
    last snapshot returned seen
      and result.version == seen.version
      and result.body.value is :view(view)
      and every cell: Cell {
        shows(view.spans, cell) == can_see(seen.arena.grid, cursor.from, cell)
      }
  }

  map = snapshot(cursor.target())
  grid = map.arena.grid
  grid.check_has(cursor.from)
  spans = Sight(grid).view(cursor.from).sorted_by(span => (span.y, span.first))
  covered = cover.covered_cells(grid, cursor.from, spans)
  Message(id, map.version, :view(View { spans, covered }))
}

fn cancel(client: ClientId, id: RequestId, call: RequestId) -> Message {
  was_open = shared_state.change(Shared, (state, tx) => state.cancel(edit tx, client, call))
  Message(id, none, :cancel_result(CancelResult { was_open }))
}

fn snapshot(target: Target) -> Snapshot {
  shared_state.read(Shared, state => state.snapshot(target))
}

// The state that all connections share, and its rules. A change runs on a draft, so if it fails or
// panics, the state stays as it was and the other connections carry on.
part proofs/state

import shared_state { SharedState, KeyQueue, Table, Tx, Visitor }
import tasks
import ./analysis { Query }
import ./arena { Arena, Name, Placement }
import ./grid { Cell, Grid }
import ./outboxes { ClientId, Outboxes }
import ./protocol { Body, Message, Outdated, RequestId, Target, Version }
import ./refusal { Refusal }
import ./region { Region }

const max_maps = 1024
const max_calls_per_client = 8

pub const call_added: tasks.Notify = tasks.Notify.new()
const any_call_ended = tasks.Notify.new()

pub fn call_ended(ticket: Ticket) -> tasks.Notify { any_call_ended.derive(Int(ticket)) }

pub shared port Shared = SharedState<State>

// One version of a map. It never changes, so whatever is worked out from it belongs together.
// Only this module can make one, so nobody can put a version with another's arena.
pub type Snapshot { pub readonly version: Version, pub readonly arena: Frozen<Arena> }

// The server's own name for a call. A client may use an id again while the work for an ended call
// is still winding down, but a ticket is never used again.
pub type Ticket = distinct Int

// A background call that hasn't ended.
pub type Call {
  pub readonly ticket: Ticket,
  pub readonly client: ClientId,
  id: RequestId,
  map: Name,
  pub readonly snapshot: Snapshot,
  pub readonly query: Query,
}

pub type State {
  maps: Table<Name, Snapshot> = Table(),
  calls: Table<Ticket, Call> = Table(),
  unstarted: KeyQueue<Ticket> = KeyQueue(),
  pub readonly outboxes: Outboxes = Outboxes(),
  last_version: Version = 0,
  last_ticket: Int = 0,
  last_client: Int = 0,
}
  // Every open call is working on the current version of its map.
  claim every ticket: Ticket {
    if @calls.get(ticket) is some(call) { identical(@maps.get(call.map), some(call.snapshot)) }
  }

  // The next ticket and the next version are new ones.
  claim every ticket: Ticket {
    if @calls.get(ticket) is some(call) { call.ticket == ticket and Int(ticket) <= @last_ticket }
  }
  claim every name: Name {
    if @maps.get(name) is some(map) { map.version <= @last_version }
  }

  // A client's open calls have different ids, so that it can tell their answers apart.
  claim every ticket: Ticket {
    every other_ticket: Ticket {
      if @calls.get(ticket) is some(call) and @calls.get(other_ticket) is some(other) {
        if call.client == other.client and call.id == other.id { ticket == other_ticket }
      }
    }
  }

  // However a map is changed or deleted, each of its calls is sent one notice of where.
  claim every method {
    every ticket: Ticket {
      if (old self).calls.get(ticket) is some(call) {
        identical(@maps.get(call.map), some(call.snapshot)) or any notice: Outdated {
          @has_sent(old self, call, :outdated(notice))
            and describes(notice, call.snapshot, @maps.get(call.map))
        }
      }
    }
  }

// Whether a notice has the map's new version, and a region that holds every changed cell.
spec fn describes(notice: Outdated, before: Snapshot, after: Snapshot?) -> Bool {
  notice.new_version == after?.version and every cell: Cell {
    notice.changed.has(cell) or match after {
      some(now) => not region.differs(before.arena.value, now.arena.value, cell)
      none => not before.arena.grid.has(cell)
    }
  }
}

fn State.visit_tables(edit self, edit visitor: Visitor) {
  @maps.visit(edit visitor)
  @calls.visit(edit visitor)
  @unstarted.visit(edit visitor)
  @outboxes.visit_tables(edit visitor)
}

pub fn new() -> SharedState<State> { shared_state.new(State {}, State.visit_tables) }

// Maps

pub fn State.map_names(self) -> List<Name> { @maps.keys().sorted() }

// Returns a map's current version, and fails if the target names another.
pub fn State.snapshot(self, target: Target) -> Snapshot fails Refusal {
  claim if succeeds { target.version is none or target.version == result.version }
  claim if succeeds { identical(@maps.get(target.map), some(result)) }

  current = @maps.get(target.map) else fail Refusal(:no_such_map, "no map is named {target.map}")
  if target.version is some(version) and version != current.version {
    fail Refusal(:stale_version, "the map is now at version {current.version}")
  }

  current
}

// Whether a call that was open has since been sent this message, and no other.
spec fn State.has_sent(self, earlier: State, call: Call, body: Body) -> Bool {
  identical(
    @outboxes.answers(call.client, call.id),
    earlier.outboxes.answers(call.client, call.id)
      + [Frozen.of(Message(call.id, call.snapshot.version, body))],
  )
}

// Whether a call that was open still is, and has been sent nothing since.
spec fn State.has_left_alone(self, earlier: State, call: Call) -> Bool {
  identical(@calls.get(call.ticket), some(call))
    and identical(
      @outboxes.answers(call.client, call.id),
      earlier.outboxes.answers(call.client, call.id),
    )
}

// Whether each call on the map has ended with this one notice, and no other call was touched.
spec fn State.has_outdated(self, earlier: State, name: Name, notice: Outdated) -> Bool {
  every ticket: Ticket {
    if earlier.calls.get(ticket) is some(call) {
      if call.map == name {
        @has_sent(earlier, call, :outdated(notice)) and not @is_open(ticket)
      } else {
        @has_left_alone(earlier, call)
      }
    }
  }
}

// A map's version after a change, and where it differs from the one before.
pub data Revision { version: Version, changed: Region? }

// Makes `arena` the current version of the named map. If nothing differs, the version stays.
pub fn State.store(edit self, edit tx: Tx, name: Name, arena: Frozen<Arena>) -> Revision
    fails Refusal {
  // A changed tile or objective is inside the region that's named, and nothing else is a change.
  claim if succeeds and (old self).maps.get(name) is some(before) {
    every cell: Cell {
      if region.differs(before.arena.value, arena.value, cell) {
        region.holds(result.changed, cell)
      }
    }
  }

  claim if succeeds and (old self).maps.get(name) is some(before) and result.changed is not none {
    any cell: Cell { region.differs(before.arena.value, arena.value, cell) }
  }

  // A change gives the map a new version, and each of its calls is told that and the region.
  claim if succeeds and result.changed is some(changed) {
    result.version > old @last_version
      and identical(@maps.get(name), some(Snapshot { version: result.version, arena }))
      and @has_outdated(old self, name, Outdated { new_version: result.version, changed })
  } else {
    identical(self, old self)
  }

  claim if (old self).maps.has(name) { succeeds }

  changed = match @maps.get(name) {
    some(current) => region.changed(current.arena.value, arena.value)
      else return Revision { version: current.version, changed: none }
    none if @maps.size() >= max_maps =>
      fail Refusal(:full, "the server already has {max_maps} maps")
    none => region.whole(arena.grid)
  }

  @last_version += 1
  @outdate_calls(edit tx, name, Outdated { new_version: @last_version, changed })
  @maps.put(name, Snapshot { version: @last_version, arena })
  Revision { version: @last_version, changed }
}

pub fn State.upload(
  edit self,
  edit tx: Tx,
  target: Target,
  rows: [Text],
  objectives: Map<Name, Cell>,
) -> Revision fails Refusal {
  // An upload that names a version replaces no other, and doesn't make a new map.
  claim if target.version is not none
      and (old self).maps.get(target.map)?.version != target.version {
    fails
  }

  // One that's refused changes no map, and ends no call.
  claim if fails { identical(self, old self) }

  // The old map isn't needed, but `snapshot` refuses a version that's stale or a map that's gone.
  // That comes before any fault in the rows.
  if target.version is not none { _ = @snapshot(target) }
  @store(edit tx, target.map, Frozen.of(Arena(Grid.parse(rows), objectives)))
}

pub fn State.place(edit self, edit tx: Tx, target: Target, tiles: [Placement]) -> Revision
    fails Refusal {
  @store(edit tx, target.map, Frozen.of(@snapshot(target).arena.edited(tiles)))
}

pub fn State.delete(edit self, edit tx: Tx, target: Target) fails Refusal {
  // Each of the map's calls is told that all of it has changed.
  claim if (old self).maps.get(target.map) is some(map)
      and (target.version is none or target.version == map.version) {
    spec notice = Outdated { new_version: none, changed: region.whole(map.arena.grid) }
    succeeds and not @maps.has(target.map) and @has_outdated(old self, target.map, notice)
  } else {
    fails and identical(self, old self)
  }

  changed = region.whole(@snapshot(target).arena.grid)
  @outdate_calls(edit tx, target.map, Outdated { new_version: none, changed })
  @maps.remove(target.map)
}

// Ends every call on a map. One wall can change a route anywhere, so no call is spared.
fn State.outdate_calls(edit self, edit tx: Tx, name: Name, notice: Outdated) {
  claim every ticket: Ticket { @calls.get(ticket)?.map != name }
  claim @has_outdated(old self, name, notice)

  tickets = @calls.keys()
  for at, ticket in tickets {
    invariant every open: Ticket {
      if @calls.get(open)?.map == name { tickets[at..].has(open) }
    }

    invariant @is_outdating(old self, name, notice)

    if @calls.get(ticket)?.map != name { continue }
    spec previous = self
    @send(edit tx, ticket, :outdated(notice))
    proof one_more_outdated(old self, previous, self, ticket, name, notice)
  }
}

// Clients

pub fn State.join(edit self) -> ClientId {
  @last_client += 1
  ClientId(@last_client)
}

pub fn State.leave(edit self, edit tx: Tx, client: ClientId) {
  for ticket in @calls.keys_where((_, call) => call.client == client) { @close(edit tx, ticket) }
  _ = @take_messages(edit tx, client)
}

// Adds the first answer to a request. It queues behind any results that were found before it.
pub fn State.reply(edit self, edit tx: Tx, client: ClientId, message: Message) {
  // Results only go through `report`, which has to know that they're true.
  proved require not message.body.value.is_result()

  @outboxes.post(edit tx, client, message)
}

pub fn State.take_messages(edit self, edit tx: Tx, client: ClientId) -> List<Frozen<Message>> {
  @outboxes.take_all(edit tx, client)
}

// Background calls

pub fn State.is_open(self, ticket: Ticket) -> Bool { @calls.has(ticket) }

pub fn State.call_count(self, client: ClientId) -> Int {
  @calls.count((_, call) => call.client == client)
}

pub fn State.find_call(self, client: ClientId, id: RequestId) -> Ticket? {
  claim if result is some(ticket) {
    @calls.get(ticket) is some(call) and call.client == client and call.id == id
  } else {
    every ticket: Ticket {
      if @calls.get(ticket) is some(call) { call.client != client or call.id != id }
    }
  }

  tickets = @calls.keys_where((_, call) => call.client == client and call.id == id)
  prove every ticket: Ticket {
    if @calls.get(ticket) is some(call) and call.client == client and call.id == id {
      tickets.has(ticket)
    }
  }

  tickets.first()
}

// Opens a call on a map's current version, and tells the client that it has started.
pub fn State.open(edit self, edit tx: Tx, client: ClientId, id: RequestId, query: Query)
    fails Refusal {
  require @find_call(client, id) is none

  // The new call is the one that was asked for.
  claim if succeeds {
    @calls.get(Ticket(@last_ticket)) is some(call)
      and call.client == client
      and call.id == id
      and call.query == query
      and call.map == query.target().map
      and (query.target().version is none or query.target().version == call.snapshot.version)
  }

  target = query.target()
  snapshot = @snapshot(target)
  if @call_count(client) >= max_calls_per_client {
    fail Refusal(:too_many_calls, "a connection has at most {max_calls_per_client} open calls")
  }

  @last_ticket += 1
  ticket = Ticket(@last_ticket)
  @calls.put(ticket, Call { ticket, client, id, map: target.map, snapshot, query })
  @unstarted.push_back(ticket)
  @send(edit tx, ticket, :started)
  tx.wake_all(call_added)
}

// Hands the oldest call that has no worker to the caller.
pub fn State.next_call(edit self) -> Call? { @calls.at(try @unstarted.pop_front()) }

// Sends what a worker found, unless its call has ended. `call` is the worker's own copy.
pub fn State.report(edit self, edit tx: Tx, call: Call, body: Body) {
  proved require call.query.allows(call.snapshot.arena.value, body)

  // What's sent is true of the version that it's marked with, and answers what was asked.
  claim if (old self).calls.get(call.ticket) is some(open) {
    @has_sent(old self, open, body)
      and open.snapshot.version == call.snapshot.version
      and open.query == call.query
  } else {
    identical(self, old self)
  }

  open = @calls.get(call.ticket) else return
  if open.snapshot.version != call.snapshot.version or open.query != call.query {
    panic("two calls have the same ticket")
  }

  @send(edit tx, call.ticket, body)
}

// Ends a call whose worker has gone, unless it has ended already.
pub fn State.abandon(edit self, edit tx: Tx, ticket: Ticket) {
  claim not @is_open(ticket)
  claim if (old self).calls.get(ticket) is some(call) {
    any refusal: Refusal {
      refusal.code is :stopped and @has_sent(old self, call, :error(refusal))
    }
  }

  @send(edit tx, ticket, :error(Refusal(:stopped, "the server couldn't finish this call")))
}

// Sends a message as part of a call's answer, unless the call has ended.
fn State.send(edit self, edit tx: Tx, ticket: Ticket, body: Body) {
  // The message carries the version that the call began with.
  claim if (old self).calls.get(ticket) is some(open) {
    spec message = Frozen.of(Message(open.id, open.snapshot.version, body))
    identical(@outboxes.waiting(open.client), (old self).outboxes.waiting(open.client) + [message])
  } else {
    identical(self, old self)
  }

  claim if body.ends_call() { not @is_open(ticket) }
  claim if (old self).is_open(ticket) { @has_only_sent(old self, ticket, body) }

  call = @calls.get(ticket) else return
  @outboxes.post(edit tx, call.client, Message(call.id, call.snapshot.version, body))
  if body.ends_call() { @close(edit tx, ticket) }
}

// Returns false if the client has no such call, which may have ended just before.
pub fn State.cancel(edit self, edit tx: Tx, client: ClientId, id: RequestId) -> Bool {
  ticket = @find_call(client, id) else return false
  @send(edit tx, ticket, :canceled)
  true
}

fn State.close(edit self, edit tx: Tx, ticket: Ticket) {
  @calls.remove(ticket)
  @unstarted.remove(ticket)
  tx.wake_all(call_ended(ticket))
}

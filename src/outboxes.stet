// The messages that each client has yet to be sent, in order.
import shared_state { Table, Tx, Visitor }
import tasks
import ./protocol { Message, RequestId }

// Background calls pause while their client has this many messages waiting.
const max_backlog = 4
const any_changed = tasks.Notify.new()

pub type ClientId = distinct Int

// Wakes whenever the client's outbox is added to or emptied.
pub fn changed(client: ClientId) -> tasks.Notify { any_changed.derive(Int(client)) }

// A client with no messages has no row.
pub type Outboxes { rows: Table<ClientId, List<Frozen<Message>>> = Table() }

pub fn Outboxes.new() -> Outboxes { Outboxes {} }

pub fn Outboxes.visit_tables(edit self, edit visitor: Visitor) { @rows.visit(edit visitor) }

pub fn Outboxes.waiting(self, client: ClientId) -> List<Frozen<Message>> {
  @rows.get(client) else []
}

// The waiting messages that answer one of the client's requests.
pub spec fn Outboxes.answers(self, client: ClientId, id: RequestId) -> [Frozen<Message>] {
  @waiting(client).filter(message => message.id == id)
}

pub fn Outboxes.has_room(self, client: ClientId) -> Bool { @waiting(client).size < max_backlog }

pub fn Outboxes.post(edit self, edit tx: Tx, client: ClientId, take message: Message) {
  claim identical(@waiting(client), old @waiting(client) + [Frozen.of(old message)])
  claim every other: ClientId {
    other == client or identical(@waiting(other), (old self).waiting(other))
  }

  @rows.get_or_insert(client, []).push(Frozen.of(message))
  tx.wake_all(changed(client))
}

pub fn Outboxes.take_all(edit self, edit tx: Tx, client: ClientId) -> List<Frozen<Message>> {
  messages = @waiting(client)
  @rows.remove(client)
  tx.wake_all(changed(client))
  messages
}

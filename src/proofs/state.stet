// Why ending a map's calls one by one sends each of them exactly one notice.
part of state

// Whether an open call has been sent a message, and no other call or answer has changed.
spec fn State.has_only_sent(self, earlier: State, ticket: Ticket, body: Body) -> Bool {
  opaque
  earlier.calls.get(ticket) is some(call)
    and @has_sent(earlier, call, body)
    and (every other: Ticket {
      other == ticket or identical(@calls.get(other), earlier.calls.get(other))
    })
    and every client: ClientId {
      every id: RequestId {
        (client == call.client and id == call.id)
          or identical(@outboxes.answers(client, id), earlier.outboxes.answers(client, id))
      }
    }
}

// Whether some of the map's calls have ended with the notice, and nothing else has happened.
spec fn State.is_outdating(self, earlier: State, name: Name, notice: Outdated) -> Bool {
  opaque
  every ticket: Ticket {
    match earlier.calls.get(ticket) {
      some(call) if @is_open(ticket) => @has_left_alone(earlier, call)
      some(call) => call.map == name and @has_sent(earlier, call, :outdated(notice))
      none => not @is_open(ticket)
    }
  }
}

proof fn one_more_outdated(
  first: State,
  previous: State,
  next: State,
  ticket: Ticket,
  name: Name,
  notice: Outdated,
) {
  require previous.is_outdating(first, name, notice), previous.calls.get(ticket)?.map == name
  require next.has_only_sent(previous, ticket, :outdated(notice)), not next.is_open(ticket)

  claim next.is_outdating(first, name, notice)
  claim every open: Ticket {
    if next.calls.get(open)?.map == name {
      open != ticket and previous.calls.get(open)?.map == name
    }
  }
}

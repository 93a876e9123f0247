// What each connection has yet to be sent. Only its own task writes to its socket, so a slow reader
// delays nobody else.
import shared_state { Queue, Table, Visitor }
import ./protocol { Message, Name, Outcome }

const max_taken = 64  // This bounds what a connection's task holds at once.

pub type ConnectionId = distinct Int

pub type Outboxes {
  queues: Table<ConnectionId, Queue<Message>> = Table(),
  opened_count: Int = 0,
  to_wake: List<ConnectionId> = [],
  posted: ProofOnly<List<(ConnectionId, Message)>> = proof_only([]),  // every message so far
}
  claim every method except [post] { @posted == old @posted }
  claim every method { @opened_count >= old @opened_count }

pub spec fn Outboxes.has_opened(self, id: ConnectionId) -> Bool { Int(id) <= @opened_count }

pub spec fn Outboxes.replies_to(self, id: ConnectionId, tag: Name) -> [Outcome] {
  opaque
  @posted.flat_map(((to, message)) => if to == id { as_reply(message, tag) } else { [] })
}

pub spec fn Outboxes.last_batch(self, id: ConnectionId) -> Message? {
  opaque
  @posted
    .flat_map(((to, message)) => if to == id and message is :batch(_, _) { [message] } else { [] })
    .last()
}

spec fn as_reply(message: Message, tag: Name) -> [Outcome] {
  if message is :reply(its_tag, outcome) and its_tag == tag { [outcome] } else { [] }
}

pub fn Outboxes.new() -> Outboxes { Outboxes {} }

pub fn Outboxes.visit_tables(edit self, edit visitor: Visitor) {
  @queues.visit_with_rows(edit visitor, Queue.visit)
}

// An id is never used again, so a newcomer can't receive what was meant for someone who has left.
pub fn Outboxes.open(edit self) -> ConnectionId {
  claim @has_opened(result) and not (old self).has_opened(result)

  @opened_count += 1
  id = ConnectionId(@opened_count)
  @queues.put(id, Queue())
  id
}

pub fn Outboxes.close(edit self, id: ConnectionId) { @queues.remove(id) }

pub fn Outboxes.post(edit self, id: ConnectionId, take message: Message) {
  claim @queues.at(id).get((old self).queues.at(id).size()) == old message
  claim every to: ConnectionId {
    every tag: Name {
      @replies_to(to, tag)
        == (old self).replies_to(to, tag) + if to == id { as_reply(old message, tag) } else { [] }
    }
  }

  claim every to: ConnectionId {
    @last_batch(to)
      == if to == id and old message is :batch(_, _) {
        some(old message)
      } else {
        (old self).last_batch(to)
      }
  }

  @posted = proof_only(@posted + [(id, message)])
  edit queue = @queues.at_to_edit(id)
  if queue.is_empty() { @to_wake.push(id) }
  queue.push_back(message)
}

pub fn Outboxes.has_messages(self, id: ConnectionId) -> Bool { not @queues.at(id).is_empty() }

pub fn Outboxes.take_messages(edit self, id: ConnectionId) -> List<Message> {
  edit queue = @queues.at_to_edit(id)
  var messages = List<Message>()
  while messages.size < max_taken and queue.pop_front() is some(message) { messages.push(message) }
  messages
}

// Returns the connections whose outboxes have stopped being empty since the last call.
pub fn Outboxes.take_to_wake(edit self) -> List<ConnectionId> { replace(edit @to_wake, []) }

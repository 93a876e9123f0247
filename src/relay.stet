// The relay's whole state, and what each event does to it. Nothing here waits or reads a clock.
import shared_state { Table, Visitor }
import ./book { Book, RequestId }
import ./outboxes { ConnectionId, Outboxes }
import ./protocol { Ask, Name, Outcome }
import ./schedule { Schedule }

const max_open_requests = 10_000  // for each connection

type Caller { open_tags: Table<Name, ()> = Table() }

pub type Relay {
  pub outboxes: Outboxes = Outboxes(),
  callers: Table<ConnectionId, Caller> = Table(),
  book: Book = Book(),
  deadlines: Schedule<RequestId> = Schedule(),
}

// A line that ends its connection, since no reply to it could be understood.
pub table Violation | reason: Literal {
  bad_line          | "that line isn't a command"
  tag_in_use        | "that tag is in use"
}

pub fn Relay.new() -> Relay { Relay {} }

pub fn Relay.visit_tables(edit self, edit visitor: Visitor) {
  @outboxes.visit_tables(edit visitor)
  @callers.visit_with_rows(edit visitor, Caller.visit_tables)
  @book.visit_tables(edit visitor)
  @deadlines.visit_tables(edit visitor)
}

fn Caller.visit_tables(edit self, edit visitor: Visitor) { @open_tags.visit(edit visitor) }

pub fn Relay.add_caller(edit self) -> ConnectionId {
  id = @outboxes.open()
  @callers.put(id, Caller {})
  id
}

// It's safe to call this twice, as a cleanup may.
pub fn Relay.remove_caller(edit self, caller: ConnectionId) {
  tags = @callers.get(caller)?.open_tags.keys() else return
  for tag in tags { @forget(RequestId { caller, tag }) }
  @callers.remove(caller)
  @outboxes.close(caller)
}

pub fn Relay.ask(edit self, caller: ConnectionId, ask: Ask, has_memory: Bool, now: MonotonicTime) {
  edit open_tags = @callers.at_to_edit(caller).open_tags
  if open_tags.has(ask.tag) { fail Violation.tag_in_use }
  if open_tags.size() >= max_open_requests or not has_memory {
    return @outboxes.post(caller, :reply(ask.tag, :busy))
  }

  open_tags.put(ask.tag, ())
  request = RequestId { caller, tag: ask.tag }
  @deadlines.set(request, now + ask.time_allowed)
  _ = @book.open(request, ask.question)
}

// If the request isn't open, its reply may already be on the way, so there's no second one.
pub fn Relay.cancel(edit self, caller: ConnectionId, tag: Name) {
  request = RequestId { caller, tag }
  if @book.is_open(request) { @finish(request, :canceled) }
}

// Returns when `run_timers` will next have something to do.
pub fn Relay.next_timer(self) -> MonotonicTime? { @deadlines.first_time() }

pub fn Relay.run_timers(edit self, now: MonotonicTime) {
  while @deadlines.pop_due(now) is some(request) { @finish(request, :timeout) }
}

// Every reply to an open request goes through here, and closes it, so none gets two.
fn Relay.finish(edit self, request: RequestId, outcome: Outcome) {
  @forget(request)
  @outboxes.post(request.caller, :reply(request.tag, outcome))
}

fn Relay.forget(edit self, request: RequestId) {
  @callers.at_to_edit(request.caller).open_tags.remove(request.tag)
  @deadlines.remove(request)
  @book.close(request)
}

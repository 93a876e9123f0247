// When each open request times out. If many are due, their callers take turns, so that one caller's
// backlog doesn't make another's timeouts late.
import shared_state { Table, Visitor }
import ./book { RequestId }
import ./outboxes { ConnectionId }
import ./protocol { Name }
import ./schedule { Schedule }

// A caller's turn comes by its earliest deadline, and sooner if an earlier request has ended since.
// Once it has had one, it goes behind the others that are due.
data Turn { time: MonotonicTime, number: Int = 0 }

Turn is Ordered

pub type Deadlines {
  by_caller: Table<ConnectionId, Schedule<Name>> = Table(),
  turns: Schedule<ConnectionId, Turn> = Schedule(),
  turn_count: Int = 0,
  pub readonly size: Size = 0,
}

pub fn Deadlines.new() -> Deadlines {
  claim every request: RequestId { result.time_of(request) is none }

  Deadlines {}
}

pub fn Deadlines.visit_tables(edit self, edit visitor: Visitor) {
  claim every request: RequestId { @time_of(request) == (old self).time_of(request) }

  @by_caller.visit_with_rows(edit visitor, Schedule.visit_tables)
  @turns.visit_tables(edit visitor)
}

pub spec fn Deadlines.time_of(self, request: RequestId) -> MonotonicTime? {
  opaque
  if @by_caller.get(request.caller) is some(tags) { tags.time_of(request.tag) } else { none }
}

pub fn Deadlines.add(edit self, request: RequestId, time: MonotonicTime) {
  claim @time_of(request) == time
  claim every other: RequestId {
    other == request or @time_of(other) == (old self).time_of(other)
  }

  @by_caller.get_or_insert(request.caller, Schedule()).set(request.tag, time)
  @size += 1
  if not @turns.has(request.caller) or time < @turns.at(request.caller).time {
    @turns.set(request.caller, Turn { time })
  }
}

pub fn Deadlines.remove(edit self, request: RequestId) {
  claim @time_of(request) is none
  claim every other: RequestId {
    other == request or @time_of(other) == (old self).time_of(other)
  }

  edit tags = @by_caller.at_to_edit(request.caller)
  tags.remove(request.tag)
  @size -= 1
  if tags.size() == 0 {
    @by_caller.remove(request.caller)
    @turns.remove(request.caller)
  }
}

pub fn Deadlines.is_due(self, request: RequestId, now: MonotonicTime) -> Bool {
  @by_caller.at(request.caller).at(request.tag) <= now
}

pub fn Deadlines.earliest_of(self, caller: ConnectionId) -> RequestId? {
  claim if result is some(request) { request.caller == caller and @time_of(request) is not none }
  claim if result is none {
    every tag: Name { @time_of(RequestId { caller, tag }) is none }
  }

  RequestId { caller, tag: try (try @by_caller.get(caller)).first_key() }
}

// No request is due before this.
pub fn Deadlines.next_turn(self) -> MonotonicTime? { @turns.first_time()?.time }

// Returns the earliest request of the caller whose turn it is, if any is due. That uses up the
// turn, but the request stays.
pub fn Deadlines.pick_due(edit self, now: MonotonicTime) -> RequestId? {
  claim every request: RequestId { @time_of(request) == (old self).time_of(request) }
  claim if result is some(request) { @time_of(request) is some(time) and time <= now }

  loop {
    caller = try @turns.first_due(Turn { time: now, number: @turn_count })
    tags = @by_caller.at(caller)
    if tags.first_due(now) is some(tag) {
      @turn_count += 1
      @turns.set(caller, Turn { time: now, number: @turn_count })
      return RequestId { caller, tag }
    }

    @turns.set(caller, Turn { time: tags.first_time() else panic("a caller has no deadlines") })
  }
}

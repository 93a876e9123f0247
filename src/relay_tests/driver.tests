// Runs a Relay's events by hand, for tests that look at each event by itself.
import ../outboxes { ConnectionId }
import ../protocol { Ask, Message, Name, Question }
import ../relay { Relay }
import ./world { new_world, World, world_with_timed }

// A relay whose events a test runs by hand, so that its timers and its clearing away can fall
// behind.
pub data Driver { relay: Relay, callers: List<ConnectionId>, now: MonotonicTime }

pub fn new_driver(caller_count: Size) -> Driver { driver_of(new_world(caller_count)) }

fn driver_of(world: World) -> Driver {
  Driver { relay: world.relay, callers: world.callers, now: world.now }
}

// Returns a relay and its one worker, which is free and timed.
pub fn driver_with_worker() -> (Driver, ConnectionId) {
  world = world_with_timed()
  (driver_of(world), world.workers.keys()[0])
}

pub fn Driver.ask(
  edit self,
  caller: Size,
  tag: Name,
  payload: Str,
  deadline: Duration,
  hold: Duration,
) {
  ask = Ask { tag, question: Question { kind: "users", payload }, time_allowed: deadline }
  @relay.ask(@callers[caller], ask, true, @now, hold)
}

pub fn Driver.take_all(edit self, id: ConnectionId) -> List<Message> {
  var messages = List<Message>()
  while @relay.outboxes.has_messages(id) { messages.append(@relay.take_messages(id)) }
  messages
}

pub fn Driver.is_timer_due(self) -> Bool { @relay.next_timer() is some(time) and time <= @now }

// Adds three callers, who each ask the same question that many times, with the same deadline.
pub fn add_crowd(
  edit relay: Relay,
  now: MonotonicTime,
  count: Size = 7_000,
) -> ignorable List<ConnectionId> {
  callers = List.filled_by(3, _ => relay.add_caller())
  question = Question { kind: "users", payload: "popular" }
  for caller in callers {
    for i in 0..count {
      relay.ask(caller, Ask { tag: "t{i}", question, time_allowed: 1m }, true, now)
    }
  }

  callers
}

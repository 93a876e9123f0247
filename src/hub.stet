// Shares one Relay among the tasks, gives it the time, and wakes the tasks that it has work for.
import shared_state { SharedState }
import tasks
import ./outboxes { ConnectionId }
import ./relay { Relay }

// The system may end a wait late by a thousandth of its length, so a long one is taken in steps.
const max_sleep = 1s

pub const shift_length = 2ms
const max_rest = 10ms
const busy_sleep = 150us  // The shortest sleep only takes this long if other tasks had work.

const message_posted = tasks.Notify.new()
const timer_moved = tasks.Notify.new()
const caller_left = tasks.Notify.new()

pub shared port Hub = SharedState<Relay>

pub fn new(worker_timeout: Duration) -> SharedState<Relay> {
  shared_state.new(Relay(worker_timeout), Relay.visit_tables)
}

pub fn outbox_signal(id: ConnectionId) -> tasks.Notify { message_posted.derive(Int(id)) }

// Applies an event to a draft of the relay. If it fails or panics, nothing changes.
pub fn change<R: Owned, E>(
  event: pure fn(edit Relay, MonotonicTime) -> R fails E uses nothing,
) -> R {
  shared_state.change(Hub, (relay, tx) => {
    timer = relay.next_timer()
    value = event(edit relay, Clock.monotonic())
    for id in relay.take_to_wake() { tx.wake_all(outbox_signal(id)) }
    if relay.next_timer() != timer { tx.wake_all(timer_moved) }
    value
  })
}

// Lets other connections be served between the parts of a backlog's work. After a sleep of 0s, they
// may not be read for several more parts.
//
// Each sleep only gets some of the sockets read, and thousands may have just closed. So work that
// took longer than a shift earns a longer rest, if others keep the relay busy for that long.
pub fn rest(worked: Duration) {
  var now = Clock.monotonic()
  end = now + min((worked - shift_length) * 4, max_rest)
  while tasks.sleep(20us) is :woke {
    slept_at = replace(edit now, Clock.monotonic())
    if now >= end or now - slept_at < busy_sleep { return }
  }
}

fn work_and_rest(event: pure fn(edit Relay, MonotonicTime) uses nothing) {
  start = Clock.monotonic()
  change(event)
  rest(Clock.monotonic() - start)
}

pub fn leave(caller: ConnectionId) {
  change((relay, _) => relay.leave(caller))
  caller_left.wake_all()
}

// Clearing away has its own task, so that it goes on while a lack of memory stops the timers.
pub fn run_background() {
  _ = tasks.all(
    () => keep_running("the timers", run_timers),
    () => keep_running("clearing away", clear_away),
  )
}

// A panic in a background task would end the process, and every connection with it.
fn keep_running(name: Literal, work: concurrent fn()) {
  while not tasks.is_canceled() {
    tasks.isolated(count_frozen: false, work) catch report {
      Log.line("{name} stopped, and will start again: {report}")
      _ = tasks.sleep(100ms)
    }
  }
}

fn clear_away() {
  while not tasks.is_canceled() and caller_left.wait_until(forever, has_any_to_clear_away) {
    work_and_rest((relay, _) => relay.clear_away())
  }
}

fn has_any_to_clear_away() -> Bool {
  shared_state.read(Hub, relay => relay.has_any_to_clear_away())
}

fn run_timers() {
  while not tasks.is_canceled() {
    timer = next_timer()
    delay = timer.map(time => min(time - Clock.monotonic(), max_sleep)) else forever
    if delay <= 0s {
      work_and_rest((relay, now) => relay.run_timers(now))
    } else {
      _ = timer_moved.wait_until(delay, () => next_timer() != timer)
    }
  }
}

fn next_timer() -> MonotonicTime? { shared_state.read(Hub, relay => relay.next_timer()) }

// Shares one Relay among the tasks, gives it the time, and wakes the tasks that it has work for.
import shared_state { SharedState }
import tasks
import ./outboxes { ConnectionId }
import ./relay { Relay }
import ./shifts

// The system may end a wait late by a thousandth of its length, so a long one is taken in steps.
const max_sleep = 1s

const message_posted = tasks.Notify.new()
const timer_moved = tasks.Notify.new()
const caller_left = tasks.Notify.new()

pub shared port Hub = SharedState<Relay>

pub fn new(worker_timeout: Duration) -> SharedState<Relay> {
  shared_state.new(Relay(worker_timeout), Relay.visit_tables)
}

pub fn outbox_signal(id: ConnectionId) -> tasks.Notify { message_posted.derive(Int(id)) }

// Applies an event to a draft of the relay. If it fails or panics, nothing changes.
pub fn change<R: Owned, E>(
  event: pure fn(edit Relay, MonotonicTime) -> R fails E uses nothing,
) -> R {
  shared_state.change(Hub, (relay, tx) => {
    timer = relay.next_timer()
    value = event(edit relay, Clock.monotonic())
    for id in relay.take_to_wake() { tx.wake_all(outbox_signal(id)) }
    if relay.next_timer() != timer { tx.wake_all(timer_moved) }
    value
  })
}

pub fn leave(caller: ConnectionId) {
  change((relay, _) => relay.leave(caller))
  caller_left.wake_all()
}

// Clearing away has its own task, so that it goes on while a lack of memory stops the timers.
pub fn run_background() {
  _ = tasks.all(
    () => keep_running("the timers", run_timers),
    () => keep_running("clearing away", clear_away),
  )
}

// A panic in a background task would end the process, and every connection with it.
fn keep_running(name: Literal, work: concurrent fn()) {
  while not tasks.is_canceled() {
    tasks.isolated(count_frozen: false, work) catch report {
      Log.line("{name} stopped, and will start again: {report}")
      _ = tasks.sleep(100ms)
    }
  }
}

fn clear_away() {
  while not tasks.is_canceled() and caller_left.wait_until(forever, has_any_to_clear_away) {
    shifts.run_and_give_way(() => change((relay, _) => relay.clear_away()))
  }
}

fn has_any_to_clear_away() -> Bool {
  shared_state.read(Hub, relay => relay.has_any_to_clear_away())
}

fn run_timers() {
  while not tasks.is_canceled() {
    timer = next_timer()
    delay = timer.map(time => min(time - Clock.monotonic(), max_sleep)) else forever
    if delay <= 0s {
      shifts.run_and_give_way(() => change((relay, now) => relay.run_timers(now)))
    } else {
      _ = timer_moved.wait_until(delay, () => next_timer() != timer)
    }
  }
}

fn next_timer() -> MonotonicTime? { shared_state.read(Hub, relay => relay.next_timer()) }

// Keeps any one job from taking up the relay, by having it give way to the other connections.
//
// The timers and clearing away give way after each of their events. Workers do so after a shift:
// each of their events is short, but a bystander would otherwise wait for a burst of them from
// every one that has something to say.
import tasks
import ./protocol { Name }

const shift_length = 2ms

// Work that overruns a shift gives way for this many times as long as it overran, up to the limit.
const overrun_factor = 4
const max_time_given = 10ms

const busy_sleep = 150us  // The shortest sleep only takes this long if other tasks had work.

const may_resume = tasks.Notify.new()

pub shared port Shifts = Timesheet { is_giving_way, add_work, end_shift_if_due, resume }

pub type Timesheet {
  worked: Duration = 0s,  // by all workers, since a shift last ended
  giving_way: Set<Name> = Set(),
}

pub fn Timesheet.new() -> Timesheet { Timesheet {} }

// The kind's workers wait until this is dropped.
unique type EndedShift { kind: Name, worked: Duration } cleanup Shifts.resume(kind)

fn Timesheet.is_giving_way(self, kind: Name) -> Bool { @giving_way.has(kind) }

fn Timesheet.add_work(edit self, time: Duration) { @worked += time }

fn Timesheet.end_shift_if_due(edit self, kind: Name) -> EndedShift? {
  if @worked < shift_length { return none }
  @giving_way.add(kind)
  EndedShift { kind, worked: replace(edit @worked, 0s) }
}

fn Timesheet.resume(edit self, kind: Name) {
  @giving_way.swap_remove(kind)
  may_resume.derive_from_text(kind).wake_all()
}

// Runs one worker's event. After each shift, all the workers of its kind give way.
pub fn run_in_shift<R: Owned, E>(kind: Name, event: nonblocking fn() -> R fails E) -> R {
  if Shifts.is_giving_way(kind) {
    _ = may_resume.derive_from_text(kind).wait_until(forever, () => not Shifts.is_giving_way(kind))
  }

  if Shifts.end_shift_if_due(kind) is some(shift) { give_way(shift.worked) }
  start = Clock.monotonic()
  value = event()
  Shifts.add_work(Clock.monotonic() - start)
  value
}

// Runs one part of a backlog's work.
pub fn run_and_give_way(event: nonblocking fn()) {
  start = Clock.monotonic()
  event()
  give_way(Clock.monotonic() - start)
}

// Lets other connections be served. After a sleep of 0s, they may not be read for several more
// events.
//
// Each sleep only gets some of the sockets read, and thousands may have just closed. So work that
// took longer than a shift gives way for longer, if others keep the relay busy for that long.
fn give_way(worked: Duration) {
  var now = Clock.monotonic()
  end = now + min((worked - shift_length) * overrun_factor, max_time_given)
  while tasks.sleep(20us) is :woke {
    slept_at = replace(edit now, Clock.monotonic())
    if now >= end or now - slept_at < busy_sleep { return }
  }
}

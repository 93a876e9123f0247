// Keeps the workers of one kind from taking up the relay. Each of their events is short, but a
// bystander would otherwise wait for a burst of them from every one that has something to say.
import tasks
import ./hub { shift_length }
import ./protocol { Name }

const rest_ended = tasks.Notify.new()

pub shared port Shifts = Timesheet { is_resting, add_work, begin_rest_if_due, end_rest }

pub type Timesheet {
  worked: Duration = 0s,  // by all workers, since a rest last began
  resting: Set<Name> = Set(),
}

pub fn Timesheet.new() -> Timesheet { Timesheet {} }

unique type Rest { kind: Name, worked: Duration } cleanup Shifts.end_rest(kind)

fn Timesheet.is_resting(self, kind: Name) -> Bool { @resting.has(kind) }

fn Timesheet.add_work(edit self, time: Duration) { @worked += time }

fn Timesheet.begin_rest_if_due(edit self, kind: Name) -> Rest? {
  if @worked < shift_length { return none }
  @resting.add(kind)
  Rest { kind, worked: replace(edit @worked, 0s) }
}

fn Timesheet.end_rest(edit self, kind: Name) {
  @resting.swap_remove(kind)
  rest_ended.derive_from_text(kind).wake_all()
}

// Runs one worker's event. After each shift, all the workers of its kind wait while others are
// served.
pub fn take_turn<R: Owned, E>(kind: Name, event: nonblocking fn() -> R fails E) -> R {
  if Shifts.is_resting(kind) {
    _ = rest_ended.derive_from_text(kind).wait_until(forever, () => not Shifts.is_resting(kind))
  }

  if Shifts.begin_rest_if_due(kind) is some(rest) { hub.rest(rest.worked) }
  start = Clock.monotonic()
  value = event()
  Shifts.add_work(Clock.monotonic() - start)
  value
}

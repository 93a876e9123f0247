// When to look at each worker's batch, in case it's stuck with a hurried request. If many are due,
// their kinds take turns.
import shared_state { Table, Visitor }
import ./outboxes { ConnectionId }
import ./protocol { Name }
import ./schedule { Schedule }

pub type StuckChecks {
  by_kind: Table<Name, Schedule<ConnectionId>> = Table(),
  turns: Schedule<Name> = Schedule(),
}

pub fn StuckChecks.new() -> StuckChecks { StuckChecks {} }

pub fn StuckChecks.visit_tables(edit self, edit visitor: Visitor) {
  @by_kind.visit_with_rows(edit visitor, Schedule.visit_tables)
  @turns.visit_tables(edit visitor)
}

// If the worker already has an earlier check, this is left for that one to set again.
pub fn StuckChecks.add(edit self, kind: Name, worker: ConnectionId, time: MonotonicTime) {
  edit workers = @by_kind.get_or_insert(kind, Schedule())
  if workers.has(worker) and workers.at(worker) <= time { return }
  workers.set(worker, time)
  if not @turns.has(kind) or time < @turns.at(kind) { @turns.set(kind, time) }
}

pub fn StuckChecks.remove(edit self, kind: Name, worker: ConnectionId) {
  edit workers = @by_kind.get_to_edit(kind) else return
  workers.remove(worker)
  if workers.size() == 0 {
    @by_kind.remove(kind)
    @turns.remove(kind)
  }
}

// No check is due before this.
pub fn StuckChecks.next_turn(self) -> MonotonicTime? { @turns.first_time() }

// Removes and returns a due worker of the kind whose turn it is, if that has one.
pub fn StuckChecks.pop_due(edit self, now: MonotonicTime) -> ConnectionId? {
  kind = try @turns.first_due(now)
  worker = @by_kind.at(kind).first_due(now)
  if worker is some(id) { @remove(kind, id) }
  if @by_kind.get(kind)?.first_time() is some(time) { @turns.set(kind, max(time, now)) }
  worker
}

// The workers of one kind, as they stand at one moment.
import shared_state { Table }
import ./outboxes { ConnectionId }
import ./protocol { LookupId }
import ./worker { Worker }

pub data Crew {
  ids: [ConnectionId],
  workers: read Table<ConnectionId, Worker>,  // of every kind
  now: MonotonicTime,
}

pub fn Crew.at(self, id: ConnectionId) -> read Worker { @workers.at(id) }

pub fn Crew.free(self) -> List<ConnectionId> { @ids.filter(id => is_free(@workers, id)) }

pub fn Crew.stuck(self) -> List<ConnectionId> { @ids.filter(id => @at(id).is_stuck(@now)) }

// A batch that isn't stuck has yet to answer it.
pub spec fn Crew.is_under_way(self, lookup: LookupId) -> Bool {
  any id in @ids {
    @workers.get(id) is some(worker) and worker.owes(lookup) and not worker.is_stuck(@now)
  }
}

// Returns those of the lookups that only stuck batches have, or none do.
pub fn Crew.not_under_way(self, lookups: [LookupId]) -> List<LookupId> {
  claim every lookup in lookups { result.has(lookup) or @is_under_way(lookup) }

  // Searching the batches is quicker for one lookup, and indexing them is for many.
  if lookups is [lookup] {
    return if @ids.any(id => @owed_unless_stuck(id).has(lookup)) { [] } else { [lookup] }
  }

  under_way = @all_under_way()
  lookups.filter(lookup => not under_way.has(lookup))
}

fn Crew.all_under_way(self) -> Set<LookupId> {
  claim every lookup: LookupId {
    if result.has(lookup) { @is_under_way(lookup) }
  }

  var lookups = Set<LookupId>()
  for id in @ids { lookups.extend(@owed_unless_stuck(id)) }
  lookups
}

fn Crew.owed_unless_stuck(self, id: ConnectionId) -> [LookupId] {
  worker = @at(id)
  if worker.is_stuck(@now) { [] } else { worker.unanswered() }
}

pub fn is_free(workers: Table<ConnectionId, Worker>, id: ConnectionId) -> Bool {
  workers.get(id) is some(worker) and worker.batch is none
}

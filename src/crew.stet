// The workers of one kind, as they stand at one moment.
import shared_state { Table }
import ./outboxes { ConnectionId }
import ./worker { Worker }

pub data Crew {
  ids: [ConnectionId],
  workers: read Table<ConnectionId, Worker>,  // of every kind
  now: MonotonicTime,
}

pub fn Crew.at(self, id: ConnectionId) -> read Worker { @workers.at(id) }

pub fn Crew.free(self) -> List<ConnectionId> { @ids.filter(id => is_free(@workers, id)) }

pub fn is_free(workers: Table<ConnectionId, Worker>, id: ConnectionId) -> Bool {
  workers.get(id) is some(worker) and worker.batch is none
}

// What the tests in relay_tests/ may see of a Relay's insides. Each file there names its rules.
import ./costs { Costs }

pub fn costs_of(relay: Relay, worker: ConnectionId) -> read Costs { relay.workers.at(worker).costs }

pub fn lane_of(relay: Relay, kind: Name) -> read Lane {
  from relay

  relay.lanes.at(kind)
}

pub fn passed_over_count(relay: Relay, kind: Name, now: MonotonicTime) -> Int {
  relay.lanes.get(kind)?.backlog(now).passed_over?.size else 0
}

pub fn lookup_of(relay: Relay, request: RequestId) -> LookupId? { relay.book.find_lookup(request) }

pub fn next_dispatch(relay: Relay) -> MonotonicTime? { relay.holds.first_time() }

pub fn callers_of(relay: Relay) -> List<ConnectionId> { relay.callers.keys() }

// Nothing is left of any caller, or of its requests.
pub fn has_no_callers(relay: Relay) -> Bool {
  relay.open_request_count() + relay.lanes.size() + relay.callers.size() == 0
}

// Nothing is left of any worker, or of its batches.
pub fn has_no_workers(relay: Relay) -> Bool {
  relay.crews.size() + relay.workers.size() == 0 and relay.bars.is_empty()
}

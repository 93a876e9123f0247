// Carries out pacing's decisions for the lookups and workers of one kind.
part of relay

// Call this after any event that adds work, or adds or frees a worker, or takes a free one away.
fn Relay.dispatch(edit self, kind: Name, now: MonotonicTime) {
  while @lanes.has(kind) {
    edit lane = @lanes.at_to_edit(kind)
    backlog = lane.backlog(now)
    id = choose_worker(@crews.get(kind) else break, @workers, backlog) else break
    edit worker = @workers.at_to_edit(id)
    lookups = match pacing.next_move(backlog, worker.limit, worker.costs) {
      :send_waiting => lane.take_waiting(worker.limit)
      :send_half => lane.take_half(worker.limit)
      :hold(delay) => return @holds.set(kind, now + delay)
      :rest => break
    }

    if lookups.is_empty() { continue }  // Nobody wants that half any more.

    @outboxes.post(id, worker.start(lookups.map(lookup => @book.item(lookup)), now))
    @batch_deadlines.set(id, now + @worker_timeout)
  }

  @holds.remove(kind)
}

fn choose_worker(
  crew: [ConnectionId],
  workers: Table<ConnectionId, Worker>,
  backlog: Backlog,
) -> ConnectionId? {
  free = crew.filter(id => workers.at(id).batch is none)
  try free.min_by(id => pacing.rank(backlog, workers.at(id).limit, workers.at(id).costs))
}

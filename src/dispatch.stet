// Carries out pacing's decisions for the lookups and workers of one kind.
part of relay

// Call this after any event that adds work, or adds or frees a worker, or takes a free one away.
fn Relay.dispatch(edit self, kind: Name, now: MonotonicTime) {
  while @lanes.has(kind) {
    edit lane = @lanes.at_to_edit(kind)
    backlog = lane.backlog(now)
    crew = @crews.get(kind) else break
    id = choose_worker(crew, @workers, backlog) else break
    worker = @workers.at(id)
    lookups = match pacing.next_move(backlog, worker.limit, worker.costs) {
      :send_waiting => lane.take_waiting(worker.limit, worker.costs, now)
      :send_half => lane.take_half(worker.limit)
      :send_late => lane.take_late(worker.limit, worker.costs, now)
      :pass_over => {
        // A free worker that's too slow mustn't take work that a quicker one could soon do.
        if relief_time(crew, @workers, backlog, now) is some(time) { return @holds.set(kind, time) }
        lane.pass_over()
        continue
      }
      :hold(delay) => return @holds.set(kind, now + delay)
      :rest => break
    }

    if lookups.is_empty() { continue }  // Nobody wants that half any more.

    items = lookups.map(lookup => @book.item(lookup))
    @outboxes.post(id, @workers.at_to_edit(id).start(items, now))
    @batch_deadlines.set(id, now + @worker_timeout)
  }

  @holds.remove(kind)
}

fn choose_worker(
  crew: [ConnectionId],
  workers: Table<ConnectionId, Worker>,
  backlog: Backlog,
) -> ConnectionId? {
  free = crew.filter(id => workers.at(id).batch is none)
  try free.min_by(id => pacing.rank(backlog, workers.at(id).limit, workers.at(id).costs))
}

// When a busy worker should be free to take all that's waiting, if there's one that would be in
// time.
fn relief_time(
  crew: [ConnectionId],
  workers: Table<ConnectionId, Worker>,
  backlog: Backlog,
  now: MonotonicTime,
) -> MonotonicTime? {
  waiting = try backlog.waiting
  times = crew.filter_map(id => {
    worker = workers.at(id)
    free_at = try worker.expected_free_at()
    if pacing.can_relieve(waiting, free_at - now, worker.limit, worker.costs) {
      free_at
    } else {
      none
    }
  })

  times.min()
}

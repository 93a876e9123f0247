// What a World checks against the relay's learned costs: who is in each batch, who was left behind,
// and who is kept from a free worker. These are rules 6 to 9.
import ../outboxes { ConnectionId }
import ../protocol { Name, Question }
import ../relay { costs_of, lane_of, lookup_of }
import ./world { OpenRequest, World }

// Checks a batch that has just left, and isn't a half, against the learned costs.
pub fn check_who_was_taken(world: World, id: ConnectionId, has_half_left: Bool) {
  worker = world.workers[id]
  costs = costs_of(world.relay, id)

  // These are the times if the batch doesn't overrun.
  start = world.now - costs.overrun
  done_if_alone = start + costs.expected_time(1)
  done = start + costs.expected_time(worker.owed.size)
  done_with_one_more = start + costs.expected_time(worker.owed.size + 1)

  by_question = world.open.values().group_by(open => copy open.question)
  var has_room = worker.owed.size < worker.limit
  for item in worker.owed {
    requests = by_question[item.question.value]

    // No item is made late by the others.
    if requests.any(open => open.deadline >= done_if_alone) {
      expect requests.any(open => open.deadline >= done)
    }

    // One more has to leave everyone in time, and with the margins that they have.
    has_room = has_room and requests.all(open => {
      margins = [costs.overrun, costs.overrun + open.margin]
      open.deadline >= done_with_one_more
        and not margins.any(margin => done <= open.deadline - margin < done_with_one_more)
    })
  }

  if not has_room { return }
  for _, open in world.open {
    // Of two timers that are due together, the other may have sent this batch.
    if world.just_hurried.has(open.question) { continue }
    is_in_line = world.is_unsent(open.question) and not world.once_barred.has(open.question)
    if open.question.kind == worker.kind and is_in_line and open.deadline >= done_with_one_more {
      if has_late_sharer(world, open.question, done_with_one_more) { continue }

      // It was left behind. That's only for a half that's due first, and if it has time to spare.
      time_left = open.deadline - world.now
      half = lane_of(world.relay, worker.kind).backlog(world.now).half
      expect has_half_left or (half is some(first) and first.time_left <= time_left)
      expect costs.expected_time(worker.owed.size) + costs.expected_time(1) <= time_left
    }
  }
}

// Whether a request for that question is still being planned for, and is due before that time.
fn has_late_sharer(world: World, question: Question, time: MonotonicTime) -> Bool {
  world.open.any((request, open) => {
    open.question == question
      and open.deadline < time
      and lookup_of(world.relay, request) is some(lookup)
      and not lane_of(world.relay, question.kind).has_passed_over(lookup, request)
  })
}

// Checks each request in such a batch, where several may share an item. Items are listed in the
// order in which they joined.
pub fn check_who_is_late(world: World, id: ConnectionId) {
  worker = world.workers[id]
  lane = lane_of(world.relay, worker.kind)
  start = world.now - costs_of(world.relay, id).overrun
  by_question = world.open.keys().group_by(request => copy world.open[request].question)

  // The batch goes for these, which were still being planned for. The rest were taken along.
  planned_count = worker.owed.find_where(item => {
    by_question[item.question.value].all(request => lane.has_passed_over(item.id, request))
  }) else worker.owed.size

  for position, item in worker.owed {
    for request in by_question[item.question.value] {
      OpenRequest { deadline, margin, .. } = world.open[request]

      // Those who came along later have used up neither of its margins.
      done_on_joining = world.now + world.time_for(id, max(position + 1, planned_count))
      for time in [deadline - margin, deadline] {
        expect time < done_on_joining or time >= world.now + world.time_for(id, worker.owed.size)
      }

      if deadline >= start + world.time_for(id, worker.owed.size) { continue }

      // It can only be late if it was passed over, and already was before anyone else came along.
      expect lane.has_passed_over(item.id, request)
      expect deadline < start + world.time_for(id, max(position + 1, planned_count))
    }
  }

  // A batch that's too late for everyone doesn't take anybody from a free worker that has time.
  // Nor from a busy one, unless this worker has only been timed once, and may have been warming up.
  requests = worker.owed.flat_map(item => copy by_question[item.question.value])
  latest = requests.map(request => world.open[request].deadline).max() else never
  if latest >= start + world.time_for(id, 1) { return }
  for other, fellow in world.workers {
    counts =
      fellow.owed.is_empty() or (worker.timed_count > 1 and world.free_at(other) >= world.now)
    if fellow.kind == worker.kind and counts {
      expect latest < world.free_at(other) + world.time_for(other, 1)
    }
  }
}

// Checks the requests that are kept from a free worker, from now until the next event.
pub fn check_who_is_held(world: World, until: MonotonicTime) {
  free = world.workers.keys().filter(id => world.workers[id].owed.is_empty())
  for kind in Set.of(free.map(id => copy world.workers[id].kind)) {
    crew = world.workers.keys().filter(id => world.workers[id].kind == kind)
    at_workers = Set.of(crew.flat_map(id => world.workers[id].owed.map(item => item.id)))
    quickest = crew.filter(id => free.has(id)).map(id => world.time_for(id, 1)).min() else never

    check_who_is_hurried(world, kind, until, quickest)
    var savable = Set<Question>(), earliest = MonotonicTime.distant_future()
    for _, open in world.open {
      if open.question.kind != kind or world.is_barred(open.question) { continue }
      if not world.is_unsent(open.question) {
        item = world.sent[open.question]
        expect at_workers.has(item) and not world.halved.has(item)  // A half is never held.
        expect (world.stranded_at(open) else until) >= until
      } else if world.now + quickest <= open.deadline {
        _ = savable.add(open.question)
        earliest = min(earliest, open.deadline)
      } else {
        // It's too late for any free worker. That's only a reason to wait for a busy one, which may
        // be up to 20 ms overdue if it's waited for on behalf of passed-over requests alone.
        grace = if lane_of(world.relay, kind).backlog(world.now).waiting is none {
          20ms
        } else {
          0s
        }

        expect crew.any(id => not free.has(id) and world.free_at(id) + grace >= until)
      }
    }

    // After the wait, one worker can still answer all whom a free one could answer now.
    expect savable.is_empty() or crew.any(id => {
      done = max(until, world.free_at(id)) + world.time_for(id, savable.size)
      savable.size <= world.workers[id].limit
        and world.free_at(id) >= world.now
        and done <= earliest
    })
  }
}

// A hurried request is only kept from the free workers if they'd all be too slow for what's
// waiting, or for that request alone. `check_who_is_held` covers the second.
fn check_who_is_hurried(world: World, kind: Name, until: MonotonicTime, quickest: Duration) {
  is_hurried = world.open.any((_, open) => {
    open.question.kind == kind
      and open.hurried_at < until
      and world.now + quickest <= open.deadline
      and world.is_unsent(open.question)
      and not world.is_barred(open.question)
  })

  if not is_hurried { return }
  waiting = lane_of(world.relay, kind).backlog(world.now).waiting else return
  for id, worker in world.workers {
    if worker.kind == kind and worker.owed.is_empty() {
      expect world.time_for(id, min(waiting.size, worker.limit)) > waiting.time_left
    }
  }
}

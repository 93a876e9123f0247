// Keeps new and hurried requests from depending on a stuck batch, without letting one question hang
// every worker. A lookup may be with two workers at once, and the first to answer it serves
// everyone.
part of relay

// Puts in line again those of the lookups that only stuck batches have, or that were dropped
// because only callers who had left wanted them, unless they have to be barred.
fn send_again_if_stranded(
  lookups: [LookupId],
  edit lane: Lane,
  edit bars: Bars,
  book: Book,
  crew: Crew,
) {
  claim lane.has_kept(old lane, []) and has_only_added_true_bars(bars, old bars, book, crew.workers)
  claim every lookup in lookups {
    if lane.has(lookup) {
      lane.is_pending(lookup) or bars.has(lookup) or crew.is_under_way(lookup)
    }
  }

  out_of_line = lookups.filter(lookup => not (lane.is_in_line(lookup) or bars.has(lookup)))
  if out_of_line.is_empty() { return }
  stranded = crew.not_under_way(out_of_line)
  if stranded.is_empty() { return }
  unbarred = bar_twice_stuck(stranded, edit bars, book, crew)
  lane.put_back(:waiting, unbarred)
}

// Puts in line again the lookups of this worker's that are hurried, if only stuck batches have
// them. They go together, so that one free worker can take them all.
fn Relay.send_hurried_again(edit self, id: ConnectionId, now: MonotonicTime) {
  claim @has_touched_nobody(old self) and @stays_paced(old self)

  @plan_stuck_check(id, now)
  worker = @workers.at(id)
  if not worker.is_stuck(now) { return }
  kind = copy worker.kind
  hurried = (@lanes.get(kind) else return).hurried_among(worker.unanswered(), now)
  @unstrand(kind, hurried, now)
}

fn Relay.unstrand(edit self, kind: Name, lookups: [LookupId], now: MonotonicTime) {
  claim @has_touched_nobody(old self) and @stays_paced(old self)
  claim every lookup in lookups {
    if old @is_in_lane(kind, lookup) { not @is_stranded(kind, lookup, now) }
  }

  edit lane = @lanes.at_to_edit(kind)
  crew = Crew { ids: @crews.get(kind) else [], workers: @workers, now }
  send_again_if_stranded(lookups, edit lane, edit @bars, @book, crew)
  @dispatch(kind, now)
}

// Sets a timer for the next time that this worker's batch would be stuck with a newly hurried item.
fn Relay.plan_stuck_check(edit self, id: ConnectionId, now: MonotonicTime) {
  claim identical(self, Relay { ..old self, stuck_checks: @stuck_checks })

  worker = @workers.at(id)
  stuck_at = worker.stuck_at() else return
  lane = @lanes.get(worker.kind) else return
  times = worker.unanswered().filter_map(lookup => max(try lane.hold_end_of(lookup), stuck_at))
  @stuck_checks.add(worker.kind, id, times.filter(time => time > now).min() else return)
}

// Bars those of the lookups whose question is in two stuck batches, and returns the others.
fn bar_twice_stuck(lookups: [LookupId], edit bars: Bars, book: Book, crew: Crew) -> List<LookupId> {
  claim has_only_added_true_bars(bars, old bars, book, crew.workers)
  claim every lookup in lookups { bars.has(lookup) or result.has(lookup) }

  stuck = crew.stuck()
  if stuck.size < 2 { return lookups }
  fingerprints = lookups.map(lookup => worker.fingerprint(book.item(lookup)))
  suspects = find_suspects(fingerprints, stuck, crew.workers)
  var others = List<LookupId>()
  for done, lookup in lookups {
    invariant has_only_added_true_bars(bars, old bars, book, crew.workers)
    invariant every other in lookups[..done] { bars.has(other) or others.has(other) }

    match find_bar(lookup, book, suspects[fingerprints[done]], crew.workers) {
      some(bar) => bars.put(lookup, bar)
      none => others.push(lookup)
    }
  }

  others
}

// The workers that may have been sent each lookup's question, by its fingerprint. This reads each
// batch once, where a search for each lookup could hold up the relay for a second.
fn find_suspects(
  fingerprints: [u64],
  ids: [ConnectionId],
  workers: Table<ConnectionId, Worker>,
) -> Map<u64, List<ConnectionId>> {
  var suspects = Map.of(fingerprints, fingerprint => (fingerprint, List<ConnectionId>()))
  for id in ids {
    batch = workers.at(id).batch else continue
    for fingerprint in batch.fingerprints.value {
      if edit suspects.get(fingerprint) is some(found) { found.push_unique(id) }
    }
  }

  suspects
}

// A question that nobody has wanted for a while gets another try. So one of the two batches has to
// have left since its requests began to overlap.
fn find_bar(
  lookup: LookupId,
  book: Book,
  stuck: [ConnectionId],
  workers: Table<ConnectionId, Worker>,
) -> Bar? {
  claim if result is some(bar) {
    book.question_of(lookup) is some(question) and bar.is_true_of(question, workers)
  }

  if stuck.size < 2 { return none }
  question = book.item(lookup).question
  first = try find_debt(question.value, book.first_to_overlap(lookup), stuck, workers)
  others = stuck.filter(id => id != first.worker)
  Bar { first, second: try find_debt(question.value, LookupId(0), others, workers) }
}

fn find_debt(
  question: Question,
  oldest: LookupId,
  ids: [ConnectionId],
  workers: Table<ConnectionId, Worker>,
) -> Debt? {
  claim if result is some(debt) { ids.has(debt.worker) and debt.is_for(question, workers) }

  for id in ids {
    if workers.at(id).find_owed(question, oldest) is some(item) { return Debt { worker: id, item } }
  }

  none
}

// Lifts the bars that rely on these items, which this worker no longer owes, and returns whether
// there were any. Those lookups are suspects, so they go in a half and not among new requests.
fn Relay.lift_bars(edit self, id: ConnectionId, items: [LookupId]) -> ignorable Bool {
  claim every lookup: LookupId {
    if @bars.get(lookup) is some(bar) { not bar.relies_on(id, items) }
  }

  claim @has_touched_nobody(old self) and identical(@workers, old @workers)
  claim if result {
    @others_stay_paced(old self, @workers.at(id).kind)
  } else {
    @stays_paced(old self)
  }

  claim every kind: Name {
    every lookup: LookupId {
      if (old self).needs_no_worker(kind, lookup) { @needs_no_worker(kind, lookup) }
    }
  }

  lifted = @bars.lift(id, items)
  if lifted.is_empty() { return false }
  @lanes.at_to_edit(@workers.at(id).kind).add_half(lifted)
  true
}

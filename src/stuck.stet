// Keeps new requests from depending on a stuck batch, without letting one question hang every
// worker. A lookup may be with two workers at once, and the first to answer it serves everyone.
part of relay

// An item that a worker has yet to answer.
data Debt { worker: ConnectionId, item: LookupId }

// Why a lookup isn't sent: its question is in the stuck batches of these two workers.
data Bar { first: Debt, second: Debt }

// Call this when a request joins a lookup. It's put in line again if only stuck batches have it, or
// if it was dropped because only callers who had left wanted it.
fn Relay.send_again_if_needed(edit self, kind: Name, lookup: LookupId, now: MonotonicTime) {
  if @lanes.at(kind).is_in_line(lookup) or @bars.has(lookup) { return }
  crew = @crews.get(kind) else []
  stuck = stuck_workers(crew, @workers, now)
  if crew.any(id => not stuck.has(id) and @workers.at(id).owes(lookup)) { return }
  match find_bar(lookup, @book, stuck, @workers) {
    some(bar) => @bars.put(lookup, bar)
    none => @lanes.at_to_edit(kind).put_back(:waiting, [lookup])
  }
}

fn stuck_workers(
  crew: [ConnectionId],
  workers: Table<ConnectionId, Worker>,
  now: MonotonicTime,
) -> List<ConnectionId> {
  crew.filter(id => workers.at(id).is_stuck(now))
}

// Bars those of the lookups whose question is in two stuck batches, and returns the others.
fn without_barred(
  lookups: [LookupId],
  edit bars: Table<LookupId, Bar>,
  book: Book,
  stuck: [ConnectionId],
  workers: Table<ConnectionId, Worker>,
) -> List<LookupId> {
  if stuck.size < 2 { return lookups }
  var others = List<LookupId>()
  for lookup in lookups {
    match find_bar(lookup, book, stuck, workers) {
      some(bar) => bars.put(lookup, bar)
      none => others.push(lookup)
    }
  }

  others
}

// A question that nobody has wanted for a while gets another try. So one of the two batches has to
// have left since its requests began to overlap.
fn find_bar(
  lookup: LookupId,
  book: Book,
  stuck: [ConnectionId],
  workers: Table<ConnectionId, Worker>,
) -> Bar? {
  question = book.item(lookup).question
  first = try find_debt(question.value, book.first_to_overlap(lookup), stuck, workers)
  others = stuck.filter(id => id != first.worker)
  Bar { first, second: try find_debt(question.value, LookupId(0), others, workers) }
}

fn find_debt(
  question: Question,
  oldest: LookupId,
  ids: [ConnectionId],
  workers: Table<ConnectionId, Worker>,
) -> Debt? {
  for id in ids {
    if workers.at(id).find_owed(question, oldest) is some(item) { return Debt { worker: id, item } }
  }

  none
}

// Lifts the bars that rest on an item which this worker no longer owes, and returns whether there
// were any. Those lookups are suspects, so they go in a half and not among new requests.
fn Relay.lift_bars(edit self, id: ConnectionId, still_owed: [LookupId]) -> ignorable Bool {
  lifted = @bars.keys_where((_, bar) => {
    [bar.first, bar.second].any(debt => debt.worker == id and not still_owed.has(debt.item))
  })

  if lifted.is_empty() { return false }
  @retry_apart(@workers.at(id).kind, lifted.sorted(), [])
  for lookup in lifted { @bars.remove(lookup) }
  true
}

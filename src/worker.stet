// A connected worker, and the one batch that it may be working on.
import xxh
import ./costs { Costs }
import ./protocol { Item, Limit, LookupId, Message, Name, Question, WorkerStats }

// A batch is stuck after twice its expected time and this much more.
const stuck_margin = 50ms
const stuck_time_if_untimed = 1s

pub data Batch {
  number: Int,
  items: List<LookupId>,
  unanswered: List<LookupId>,
  sent: Frozen<List<Item>>,  // with their questions, which the book forgets once nobody asks them
  fingerprints: Frozen<List<u64>>,
  sent_at: MonotonicTime,
} where 1 <= unanswered.size <= items.size

// Items with the same question have the same fingerprint, and others seldom do.
pub fn fingerprint(item: Item) -> u64 { xxh.xxh64(item.question.payload) }

pub type Worker {
  name: Text,
  pub readonly kind: Name,
  pub readonly limit: Limit,
  pub readonly batch: Batch? = none,
  pub readonly costs: Costs = Costs(),
  batch_count: Int = 0,
  item_count: Int = 0,
}
  // No batch exceeds its worker's limit.
  claim if @batch is some(batch) { batch.items.size <= @limit }
  claim if @batch is some(batch) {
    every item in batch.unanswered { batch.items.has(item) }
  }

  claim if @batch is some(batch) {
    every item in batch.sent.value { item.question.kind == @kind }
  }

pub fn Worker.new(name: Str, kind: Name, limit: Limit) -> Worker { Worker { name, kind, limit } }

pub fn Worker.owes(self, item: LookupId) -> Bool {
  @batch is some(batch) and batch.unanswered.has(item)
}

pub fn Worker.unanswered(self) -> [LookupId] {
  if @batch is some(batch) { batch.unanswered } else { [] }
}

pub spec fn Worker.was_sent(self, id: LookupId, question: Question) -> Bool {
  @batch is some(batch)
    and any item in batch.sent.value { item.id == id and item.question.value == question }
}

// Finds an unanswered item with that question, among those from `oldest` on.
pub fn Worker.find_owed(self, question: Question, oldest: LookupId) -> LookupId? {
  claim if result is some(item) { @owes(item) and @was_sent(item, question) }

  batch = try @batch
  batch.sent.first_where(
    item => item.id >= oldest and item.question.value == question and @owes(item.id)
  )?.id
}

// Whether its batch has taken so long that it may never end.
pub fn Worker.is_stuck(self, now: MonotonicTime) -> Bool {
  @batch is some(batch) and now - batch.sent_at >= @stuck_time(batch)
}

// When its batch will be stuck, or none if it's free.
pub fn Worker.stuck_at(self) -> MonotonicTime? {
  @batch.map(batch => batch.sent_at + @stuck_time(batch))
}

fn Worker.stuck_time(self, batch: Batch) -> Duration {
  if not @costs.is_timed() { return stuck_time_if_untimed }
  @costs.expected_time(batch.items.size) * 2 + stuck_margin
}

// It's the same worker as before, and has either the same batch or none. An answer doesn't make the
// rest of a batch count as having been sent alone.
pub spec fn Worker.follows(self, before: Worker) -> Bool {
  @kind == before.kind and @limit == before.limit and match @batch {
    some(batch) => before.batch is some(sent)
      and batch.items == sent.items
      and batch.number == sent.number
      and identical(batch.sent, sent.sent)
    none => true
  }
}

// Returns the message that gives the worker its batch.
pub fn Worker.start(edit self, take items: List<Item>, now: MonotonicTime) -> Message {
  require @batch is none and not items.is_empty()
  proved require items.size <= @limit and every item in items { item.question.kind == @kind }
  claim result is :batch(_, sent) and sent.size <= @limit

  claim result is :batch(_, sent) and sent == old items and @kind == old @kind

  claim not @is_stuck(now)

  // What's remembered as the batch is what was sent.
  claim result is :batch(number, sent)
    and @batch is some(batch)
    and batch.number == number
    and batch.items == sent.map(item => item.id)
    and batch.unanswered == batch.items

  @batch_count += 1
  @item_count += items.size
  ids = items.map(item => item.id)
  @batch = Batch {
    number: @batch_count,
    items: ids,
    unanswered: ids,
    sent: Frozen.of(items),
    fingerprints: Frozen.of(items.map(fingerprint)),
    sent_at: now,
  }

  :batch(@batch_count, items)
}

// Crosses an item off the batch, which ends with its last answer. Returns false if the worker
// doesn't owe that answer.
pub fn Worker.accept_answer(edit self, item: LookupId, now: MonotonicTime) -> Bool {
  claim result == (old self).owes(item) and @follows(old self)
  claim every other: LookupId { other == item or @owes(other) == (old self).owes(other) }

  edit batch = @batch else return false
  position = batch.unanswered.find(item) else return false
  if batch.unanswered.size > 1 {
    _ = batch.unanswered.remove(position)
  } else {
    // Only a batch that's answered in full is timed, since a rejection may come early.
    @costs.record(batch.items.size, now - batch.sent_at)
    @batch = none
  }

  true
}

// Ends the batch and returns it, or returns none if the worker has no batch with that number. A
// stray rejection mustn't be taken to be about the next batch.
pub fn Worker.accept_rejection(edit self, number: Int) -> Batch? {
  claim result
    == if old @batch is some(batch) and batch.number == number { old @batch } else { none }
  claim @follows(old self) and (result is none or @batch is none)

  if @batch?.number != number { return none }
  @batch.take()
}

// When its batch should be done, or none if it's free.
pub fn Worker.expected_free_at(self) -> MonotonicTime? {
  @batch.map(batch => batch.sent_at + @costs.expected_time(batch.items.size))
}

pub fn Worker.stats(self) -> WorkerStats {
  WorkerStats {
    name: @name,
    limit: @limit,
    batch_count: @batch_count,
    item_count: @item_count,
    fixed: @costs.fixed,
    per_item: @costs.per_item,
  }
}

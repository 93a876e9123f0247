// A connected worker, and the one batch that it may be working on.
import ./protocol { Item, Limit, LookupId, Message, Name }

pub data Batch { number: Int, items: List<LookupId>, unanswered: List<LookupId> }
  where 1 <= unanswered.size <= items.size

pub type Worker {
  pub readonly name: Text,
  pub readonly kind: Name,
  pub readonly limit: Limit,
  pub readonly batch: Batch? = none,
  batch_count: Int = 0,
}
  // No batch exceeds its worker's limit.
  claim if @batch is some(batch) { batch.items.size <= @limit }

pub fn Worker.new(name: Str, kind: Name, limit: Limit) -> Worker { Worker { name, kind, limit } }

// Returns the message that gives the worker its batch.
pub fn Worker.start(edit self, take items: List<Item>) -> Message {
  require @batch is none and not items.is_empty()
  proved require items.size <= @limit
  claim result is :batch(_, sent) and sent.size <= @limit

  // What's remembered as the batch is what was sent.
  claim result is :batch(number, sent)
    and @batch is some(batch)
    and batch.number == number
    and batch.items == sent.map(item => item.id)
    and batch.unanswered == batch.items

  @batch_count += 1
  ids = items.map(item => item.id)
  @batch = Batch { number: @batch_count, items: ids, unanswered: ids }
  :batch(@batch_count, items)
}

// Crosses an item off the batch, which ends with its last answer. Returns false if the worker
// doesn't owe that answer.
pub fn Worker.accept_answer(edit self, item: LookupId) -> Bool {
  claim result == (old @batch is some(batch) and batch.unanswered.has(item))

  // An answer doesn't make the rest of the batch count as having been sent alone.
  claim if @batch is some(batch) { old @batch is some(before) and batch.items == before.items }

  edit batch = @batch else return false
  position = batch.unanswered.find(item) else return false
  if batch.unanswered.size == 1 { @batch = none } else { _ = batch.unanswered.remove(position) }
  true
}

// Ends the batch and returns it, or returns none if the worker has no batch with that number. A
// stray rejection mustn't be taken to be about the next batch.
pub fn Worker.accept_rejection(edit self, number: Int) -> Batch? {
  claim result
    == if old @batch is some(batch) and batch.number == number { old @batch } else { none }

  if @batch?.number != number { return none }
  @batch.take()
}

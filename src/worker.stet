// A connected worker, and the one batch that it may be working on.
import ./protocol { Item, Limit, LookupId, Message, Name }

pub data Batch { number: Int, size: Size, unanswered: List<LookupId> }

pub type Worker {
  pub readonly name: Text,
  pub readonly kind: Name,
  pub readonly limit: Limit,
  pub readonly batch: Batch? = none,
  batch_count: Int = 0,
}
  // No batch exceeds its worker's limit.
  claim if @batch is some(batch) { 1 <= batch.unanswered.size <= batch.size <= @limit }

pub fn Worker.new(name: Str, kind: Name, limit: Limit) -> Worker { Worker { name, kind, limit } }

// Returns the message that gives the worker its batch.
pub fn Worker.start(edit self, take items: List<Item>) -> Message {
  require @batch is none and not items.is_empty()
  proved require items.size <= @limit
  claim result is :batch(number, sent)
    and sent.size <= @limit
    and @batch is some(batch)
    and batch.number == number
    and batch.size == sent.size
    and batch.unanswered == sent.map(item => item.id)

  @batch_count += 1
  @batch = Batch { number: @batch_count, size: items.size, unanswered: items.map(item => item.id) }
  :batch(@batch_count, items)
}

// Crosses an item off the batch, which ends with its last answer. Returns false if the worker
// doesn't owe that answer.
pub fn Worker.accept_answer(edit self, item: LookupId) -> Bool {
  claim result == (old @batch is some(batch) and batch.unanswered.has(item))

  // An answer doesn't make the rest of the batch count as having been sent alone.
  claim if @batch is some(batch) { old @batch is some(before) and batch.size == before.size }

  edit batch = @batch else return false
  position = batch.unanswered.find(item) else return false
  if batch.unanswered.size == 1 { @batch = none } else { _ = batch.unanswered.remove(position) }
  true
}

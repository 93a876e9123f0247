// What a failed batch says about its items.
import ./protocol { LookupId }
import ./worker { Batch }

pub type Verdict = blame(LookupId) | split(first: List<LookupId>, second: List<LookupId>)

// An item is only blamed if it was sent alone. It's not enough to be the last one that's
// unanswered, or the last one that anybody still wants, since the worker may have failed on
// another.
pub fn judge(batch: Batch) -> Verdict {
  claim (result is :blame(_)) == (batch.items.size == 1)
  claim if result is :blame(item) { batch.items == [item] }

  // No item is lost, and each goes on in a batch of half the size, so the search ends.
  claim if result is :split(first, second) {
    first + second == batch.unanswered and second.size <= first.size <= batch.items.size.ceil_div(2)
  }

  if batch.items is [item] { return :blame(item) }
  (first, second) = halve(batch.unanswered)
  :split(first, second)
}

pub fn halve(items: [LookupId]) -> ([LookupId], [LookupId]) {
  middle = items.size.ceil_div(2)
  (items[..middle], items[middle..])
}

// Whichever items are bad, if a batch failed because it had one of them, no good item is blamed.
pub proof fn good_items_are_never_blamed(batch: Batch, bad: Set<LookupId>) {
  require any item in batch.items { bad.has(item) }
  claim if judge(batch) is :blame(item) { bad.has(item) }
}

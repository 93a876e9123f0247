// The lookups that are kept from a third worker. Each answer may lift some, so they can be found by
// the items that they rely on, however many others there are.
import shared_state { Table, Visitor }
import ./outboxes { ConnectionId }
import ./protocol { LookupId, Question }
import ./worker { Worker }

// An item that a worker has yet to answer.
pub data Debt { worker: ConnectionId, item: LookupId }

// Why a lookup isn't sent: its question is in the stuck batches of these two workers.
pub data Bar { first: Debt, second: Debt }

// Two different workers each owe an answer to that question.
pub spec fn Bar.is_true_of(self, question: Question, workers: Table<ConnectionId, Worker>) -> Bool {
  @first.worker != @second.worker
    and @first.is_for(question, workers)
    and @second.is_for(question, workers)
}

pub spec fn Debt.is_for(self, question: Question, workers: Table<ConnectionId, Worker>) -> Bool {
  workers.get(@worker) is some(worker) and worker.owes(@item) and worker.was_sent(@item, question)
}

pub spec fn Bar.relies_on(self, worker: ConnectionId, items: [LookupId]) -> Bool {
  (@first.worker == worker and items.has(@first.item))
    or (@second.worker == worker and items.has(@second.item))
}

pub type Bars {
  by_lookup: Table<LookupId, Bar> = Table(),
  by_debt: Table<Debt, List<LookupId>> = Table(),  // also some whose bars have gone since
}
  claim every lookup: LookupId {
    if @by_lookup.get(lookup) is some(bar) {
      @is_listed(bar.first, lookup) and @is_listed(bar.second, lookup)
    }
  }

spec fn Bars.is_listed(self, debt: Debt, lookup: LookupId) -> Bool {
  @by_debt.get(debt) is some(lookups) and lookups.has(lookup)
}

pub fn Bars.new() -> Bars {
  claim every lookup: LookupId { result.get(lookup) is none }

  Bars {}
}

pub fn Bars.visit_tables(edit self, edit visitor: Visitor) {
  claim every lookup: LookupId { @get(lookup) == (old self).get(lookup) }

  @by_lookup.visit(edit visitor)
  @by_debt.visit(edit visitor)
}

pub spec fn Bars.get(self, lookup: LookupId) -> Bar? {
  opaque
  @by_lookup.get(lookup)
}

pub fn Bars.has(self, lookup: LookupId) -> Bool {
  claim result == (@get(lookup) is not none)

  @by_lookup.has(lookup)
}

pub fn Bars.is_empty(self) -> Bool { @by_lookup.is_empty() and @by_debt.is_empty() }

pub fn Bars.put(edit self, lookup: LookupId, bar: Bar) {
  claim every other: LookupId {
    @get(other) == if other == lookup { some(bar) } else { (old self).get(other) }
  }

  @by_debt.get_or_insert(bar.first, []).push_unique(lookup)
  @by_debt.get_or_insert(bar.second, []).push_unique(lookup)
  @by_lookup.put(lookup, bar)
}

pub fn Bars.remove(edit self, lookup: LookupId) {
  claim every other: LookupId {
    @get(other) == if other == lookup { none } else { (old self).get(other) }
  }

  @by_lookup.remove(lookup)
}

// Removes the bars that rely on any of these items of a worker's, and returns their lookups.
pub fn Bars.lift(edit self, worker: ConnectionId, items: [LookupId]) -> List<LookupId> {
  claim @has_lifted(old self, worker, items, result)

  var lifted = List<LookupId>()
  for done, item in items {
    invariant @has_lifted(old self, worker, items[..done], lifted)

    lifted.append(@lift_one(Debt { worker, item }))
  }

  lifted
}

fn Bars.lift_one(edit self, debt: Debt) -> List<LookupId> {
  claim @has_lifted(old self, debt.worker, [debt.item], result)

  lifted = (@by_debt.get(debt) else return []).filter(lookup => {
    @by_lookup.get(lookup) is some(bar) and (bar.first == debt or bar.second == debt)
  })

  for done, lookup in lifted {
    invariant every other: LookupId {
      @by_lookup.get(other)
        == if lifted[..done].has(other) { none } else { (old @by_lookup).get(other) }
    }

    @by_lookup.remove(lookup)
  }

  @by_debt.remove(debt)
  lifted
}

pub spec fn Bars.has_lifted(
  self,
  before: Bars,
  worker: ConnectionId,
  items: [LookupId],
  lifted: [LookupId],
) -> Bool {
  every lookup: LookupId {
    lifted.has(lookup) == (before.get(lookup) is some(bar) and bar.relies_on(worker, items))
      and @get(lookup) == if lifted.has(lookup) { none } else { before.get(lookup) }
  }
}

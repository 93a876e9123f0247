// The two halves of each rejected batch, for as long as one of them could still be skipped.
import shared_state { Table, Visitor }
import ./protocol { LookupId }

type HalfId = distinct Int

// How far one half has got. The lane keeps the half itself.
type HalfProgress {
  other: HalfId,
  unanswered: List<LookupId>,  // wanted or not, since any of them may be the bad one
  skippable: List<LookupId>,   // those that are still wanted, or none once any has been sent
}

pub type Splits {
  halves: Table<HalfId, HalfProgress> = Table(),
  half_of: Table<LookupId, HalfId> = Table(),  // for each that's unanswered
  next_id: Int = 0,
}

pub fn Splits.new() -> Splits { Splits {} }

pub fn Splits.visit_tables(edit self, edit visitor: Visitor) {
  @halves.visit(edit visitor)
  @half_of.visit(edit visitor)
}

// Notes a rejected batch. If it came from an earlier one's half, that half accounts for the earlier
// rejection, and the other may be good.
pub fn Splits.add(
  edit self,
  first: [LookupId],
  second: [LookupId],
  is_wanted: fn(LookupId) -> Bool,
) {
  for lookup in first + second {
    if @half_of.get(lookup) is some(earlier) { @remove_both(earlier) }
  }

  first_id = HalfId(@next_id)
  second_id = HalfId(@next_id + 1)
  @next_id += 2
  @put(first_id, HalfProgress {
    other: second_id,
    unanswered: first,
    skippable: first.filter(is_wanted),
  })

  @put(second_id, HalfProgress {
    other: first_id,
    unanswered: second,
    skippable: second.filter(is_wanted),
  })

  @remove_if_settled(first_id)
}

pub fn Splits.note_sent(edit self, lookups: [LookupId]) {
  for lookup in lookups {
    id = @half_of.get(lookup) else continue
    @halves.at_to_edit(id).skippable.clear()
    @remove_if_settled(id)
  }
}

pub fn Splits.note_unwanted(edit self, lookup: LookupId) {
  id = @half_of.get(lookup) else return
  @halves.at_to_edit(id).skippable.retain(other => other != lookup)
  @remove_if_settled(id)
}

// If that was the last answer of a half, returns what can be skipped of the other.
pub fn Splits.note_answer(edit self, lookup: LookupId) -> List<LookupId> {
  @note_unwanted(lookup)
  id = @half_of.get(lookup) else return []
  @half_of.remove(lookup)
  edit half = @halves.at_to_edit(id)
  half.unanswered.retain(other => other != lookup)
  if not half.unanswered.is_empty() { return [] }
  skippable = copy @other_half(id).skippable
  @remove_both(id)
  skippable
}

fn Splits.other_half(self, id: HalfId) -> read HalfProgress { @halves.at(@halves.at(id).other) }

fn Splits.put(edit self, id: HalfId, take half: HalfProgress) {
  for lookup in half.unanswered { @half_of.put(lookup, id) }
  @halves.put(id, half)
}

// A lone item is never skipped, so only a half of several is worth keeping track of.
fn Splits.remove_if_settled(edit self, id: HalfId) {
  if @halves.at(id).skippable.size <= 1 and @other_half(id).skippable.size <= 1 { @remove_both(id) }
}

fn Splits.remove_both(edit self, id: HalfId) {
  for half in [id, @halves.at(id).other] {
    for lookup in @halves.at(half).unanswered { @half_of.remove(lookup) }
    @halves.remove(half)
  }
}

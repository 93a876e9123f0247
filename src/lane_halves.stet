// The halves of a lane's failed batches, and the order in which they're sent.
part of lane

// Lookups from a failed batch. They go out with no others, or the search would start over. Some of
// them may have lost all their requests since.
type Half = List<LookupId>

// A lookup that was with two workers may be in line already. It leaves a queue, but not a half.
pub fn Lane.add_half(edit self, lookups: [LookupId]) {
  claim @has_kept(old self, [])
  claim every lookup in lookups {
    if @has(lookup) { @is_pending(lookup) }
  }

  half = Frozen.of(@still_wanted(lookups).filter(lookup => not @halved.has(lookup)))
  for done, lookup in half.value {
    invariant @has_kept(old self, [])
    invariant every other: LookupId {
      if (old self).halved.has(other) or half.value[..done].has(other) { @halved.has(other) }
    }

    @dequeue(lookup)
    @entries.at_to_edit(lookup).half = half
    @halved.set(lookup, @retry_deadline(lookup))
  }
}

// Notes that those are the halves of a rejected batch, so that one of them has a bad item.
pub fn Lane.note_rejection(edit self, first: [LookupId], second: [LookupId]) {
  claim identical(self, Lane { ..old self, splits: @splits, has_had_rejection: true })

  @has_had_rejection = true
  @splits.add(first, second, lookup => @entries.has(lookup))
}

pub fn Lane.note_sent(edit self, lookups: [LookupId]) {
  claim identical(self, Lane { ..old self, splits: @splits })

  @splits.note_sent(lookups)
}

// Once one half of a rejected batch has been answered in full, the other is bound to be rejected.
// So it's halved without being sent.
pub fn Lane.note_answer(edit self, answered: LookupId) {
  claim @has_kept(old self, [])
  claim every lookup: LookupId { @is_pending(lookup) == (old self).is_pending(lookup) }

  suspects = @splits.note_answer(answered).filter(lookup => @halved.has(lookup))

  // A lone item is still sent before it's blamed, since the bad one may have been answered on its
  // second try.
  if suspects.size <= 1 { return }

  // Lookups that were with two workers may be in line in the other batch's halves.
  if @still_wanted(@entries.at(suspects[0]).half.value) != suspects { return }

  (first, second) = halving.halve(suspects)
  @regroup(first)
  @regroup(second)
  @note_rejection(first, second)
}

// If only some of the most urgent half have time for a search of it, those become a half of their
// own, so that they don't hold up the rest, or whoever is due next. Returns true if so.
pub fn Lane.set_patient_apart(edit self, costs: Costs, now: MonotonicTime) -> Bool {
  claim @has_kept(old self, [])
  claim every lookup: LookupId { @is_pending(lookup) == (old self).is_pending(lookup) }

  if not @can_judge_spare_time() { return false }
  half = @still_wanted(@entries.at(@halved.first_key() else panic("there's no half")).half.value)
  done_at = now + pacing.time_with_search(half.size, costs)
  urgent = half.filter(lookup => @halved.at(lookup) < done_at)
  if urgent.is_empty() or urgent.size == half.size { return false }
  patient = half.filter(lookup => @halved.at(lookup) >= done_at)
  @regroup(urgent)
  @regroup(patient)
  true
}

fn Lane.first_half(self, now: MonotonicTime) -> Group? {
  half = @entries.at(try @halved.first_key()).half
  Group { size: half.size, time_left: (try @halved.first_time()) - now }
}

// Takes what's still wanted of the most urgent half. The half may have come from a worker with a
// higher limit, and then the least urgent stay.
fn Lane.take_half(edit self, limit: Size) -> List<LookupId> {
  claim result.size <= limit and @has_kept(old self, result)

  most_urgent = @halved.first_key() else panic("there's no half")
  var taken = @still_wanted(@entries.at(most_urgent).half.value)
  if taken.size > limit {
    taken.sort_by(lookup => @retry_deadline(lookup))
    @regroup(taken.split_off(limit))
  }

  for lookup in taken {
    invariant @has_kept(old self, taken)

    @halved.remove(lookup)
  }

  taken
}

// Makes a half of their own from lookups that are in a larger one. They keep their places in line.
fn Lane.regroup(edit self, lookups: [LookupId]) {
  claim @has_kept(old self, [])
  claim every lookup: LookupId { @is_pending(lookup) == (old self).is_pending(lookup) }

  half: Frozen<Half> = Frozen.of(lookups)
  for lookup in lookups { @entries.at_to_edit(lookup).half = half }
}

// A request that was passed over has no time to lose.
fn Lane.retry_deadline(self, lookup: LookupId) -> MonotonicTime {
  if @entries.at(lookup).passed_over.size() > 0 { return MonotonicTime.distant_past() }
  (@earliest_deadline(lookup) else panic("a lookup has a request")).planned
}

fn Lane.still_wanted(self, lookups: [LookupId]) -> List<LookupId> {
  claim every lookup: LookupId {
    result.has(lookup) == (lookups.has(lookup) and @entries.has(lookup))
  }

  lookups.filter(lookup => @entries.has(lookup))
}

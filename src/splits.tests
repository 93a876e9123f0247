import random

// A busy lane is never dropped, so what's left here would stay for good.
test "nothing is remembered once every lookup has been sent or isn't wanted" (seed: u64) {
  var splits = Splits(), rng = random.new(seed)
  lookups = List.filled_by(12, i => LookupId(i))
  for _ in 0..rng.below(30) {
    lookup = rng.choice(lookups) else never
    match rng.below(5) {
      0 => {
        batch = lookups.filter(_ => rng.below(2) == 0)
        middle = batch.size.ceil_div(2)
        splits.add(batch[..middle], batch[middle..], other => other != lookup)
      }
      1 => splits.note_sent([lookup])
      2 => splits.note_unwanted(lookup)
      else => _ = splits.note_answer(lookup)
    }
  }

  for lookup in lookups {
    if rng.below(2) == 0 { splits.note_sent([lookup]) } else { splits.note_unwanted(lookup) }
  }

  expect splits.halves.is_empty() and splits.half_of.is_empty()
}

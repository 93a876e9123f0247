// Learns how long a worker takes over a batch: a fixed cost, and a cost for each item.
import ./protocol { Limit }

// Older batches are forgotten, so that the costs follow a worker that changes.
const max_samples = 32

// A surprise is a batch that was much slower than any of those before it had been.
type Sample { size: Limit, time: Duration, is_surprise: Bool } where time >= 0s

data Line { fixed: Duration, per_item: Duration, has_slope: Bool }
  where fixed >= 0s and per_item >= 0s

// All but `worst_overrun` and `samples` leave out a batch that's taken for a one-off.
pub type Costs {
  pub readonly fixed: Duration = 0s,
  pub readonly per_item: Duration = 0s,
  has_slope: Bool = false,              // whether batches of two sizes have told those two apart
  pub readonly overrun: Duration = 0s,  // the most by which a sample took longer than those two say
  worst_overrun: Duration = 0s,
  smallest: Limit = 1,  // the range of the samples' sizes
  largest: Limit = 1,
  samples: List<Sample> = [],
}
  claim @fixed >= 0s and @per_item >= 0s and @overrun >= 0s and @worst_overrun >= 0s

pub fn Costs.new() -> Costs { Costs {} }

// A worker is timed once it has answered a batch in full.
pub fn Costs.is_timed(self) -> Bool { not @samples.is_empty() }

// A worker's first batch may only have been slow because it was warming up.
pub fn Costs.is_timed_twice(self) -> Bool { @samples.size > 1 }

// Fits a line to the recent batches.
pub fn Costs.record(edit self, size: Limit, time: Duration) {
  if @samples.size == max_samples { _ = @samples.remove(0) }
  is_surprise = is_much_slower(time, @fixed + @per_item * size + @worst_overrun)
  @samples.push(Sample { size, time, is_surprise })

  // Batches that are all one size say nothing new about how their time divides. If only a one-off
  // had another size, the old slope may have come from it, and isn't kept.
  is_one_size = @samples.all(sample => sample.size == size)
  old_slope: Duration? = if is_one_size and @has_slope { @per_item } else { none }
  usual = without_one_off(@samples, fit(@samples, old_slope))
  line = fit(usual, old_slope)
  @fixed = line.fixed
  @per_item = line.per_item
  @has_slope = line.has_slope

  @overrun = 0s
  @smallest = usual[0].size
  @largest = usual[0].size
  for sample in usual {
    @overrun = max(@overrun, sample.time - line.at(sample.size))
    @smallest = min(@smallest, sample.size)
    @largest = max(@largest, sample.size)
  }

  @worst_overrun = 0s
  for sample in @samples {
    @worst_overrun = max(@worst_overrun, sample.time - line.at(min(sample.size, @largest)))
  }
}

fn Line.at(self, size: Size) -> Duration { @fixed + @per_item * size }

// Neither cost can be negative, however noisy the samples were.
fn fit(samples: [Sample], old_slope: Duration?) -> Line {
  total_size = samples.sum(sample => sample.size)
  total_time = samples.sum(sample => sample.time.micros()) * 1us
  known_slope = slope(samples) else old_slope
  per_item = (known_slope else 0s).clamp(0s, total_time / total_size)
  fixed = (total_time - per_item * total_size) / samples.size
  Line { fixed, per_item, has_slope: known_slope is not none }
}

fn is_much_slower(time: Duration, than: Duration) -> Bool { time > than * 5 / 4 }

// Leaves out the surprise that's furthest above the line, if it's far above. A worker that has been
// slow twice may well be slow again, so any other stays.
fn without_one_off(samples: [Sample], line: Line) -> List<Sample> {
  var usual = copy samples[..]
  worst = samples.find_max_by(sample => (sample.is_surprise, sample.time - line.at(sample.size)))
  if worst is some(at)
      and samples[at].is_surprise
      and is_much_slower(samples[at].time, line.at(samples[at].size)) {
    _ = usual.remove(at)
  }

  usual
}

// The least-squares slope of time against size, or none if the sizes are all the same.
fn slope(samples: [Sample]) -> Duration? {
  sizes = samples.sum(sample => sample.size)
  squares = samples.sum(sample => sample.size * sample.size)
  times = samples.sum(sample => sample.time.micros())
  products = samples.sum(sample => sample.size * sample.time.micros())
  spread = samples.size * squares - sizes * sizes
  if spread == 0 { none } else { (samples.size * products - sizes * times) / spread * 1us }
}

// How long a batch should take, which is 0s until the worker is timed. This decides who can still
// be in time. Too much caution there would keep batches small, and so would never be corrected.
pub fn Costs.expected_time(self, size: Size) -> Duration {
  claim result >= 0s

  // With only one size to go by, the time may all be for the items. One more is still let in, so
  // that a second size gets measured.
  time = @fixed + @per_item * size + @overrun
  if @has_slope or size <= @largest + 1 { time } else { time * size / @largest }
}

// How long to allow for a batch before making it wait, where caution loses nobody. The line is only
// trusted between the sizes that were measured. A smaller batch may be no quicker, and a larger one
// may be slower in proportion. Even a one-off may happen again.
pub fn Costs.cautious_time(self, size: Size) -> Duration {
  claim result >= 0s

  time = @fixed + @per_item * size.clamp(@smallest, @largest) + @worst_overrun
  if size <= @largest { time } else { time * size / @largest }
}

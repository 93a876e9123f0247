// Learns how long a worker takes over a batch: a fixed cost, and a cost for each item.
import ./protocol { Limit }

// Older batches are forgotten, so that the costs follow a worker that changes.
const max_samples = 32

type Sample { size: Limit, time: Duration } where time >= 0s

pub type Costs {
  pub readonly fixed: Duration = 0s,
  pub readonly per_item: Duration = 0s,
  has_slope: Bool = false,  // whether batches of two sizes have told those two apart
  overrun: Duration = 0s,   // the most by which a sample took longer than those two say
  smallest: Limit = 1,      // the range of the samples' sizes
  largest: Limit = 1,
  samples: List<Sample> = [],
}
  claim @fixed >= 0s and @per_item >= 0s and @overrun >= 0s

pub fn Costs.new() -> Costs { Costs {} }

pub fn Costs.is_known(self) -> Bool { not @samples.is_empty() }

// Fits a line to the recent batches. Neither cost can be negative, however noisy they were.
pub fn Costs.record(edit self, size: Limit, time: Duration) {
  if @samples.size == max_samples { _ = @samples.remove(0) }
  @samples.push(Sample { size, time })

  total_size = @samples.sum(sample => sample.size)
  total_time = @samples.sum(sample => sample.time.micros()) * 1us

  // Batches that are all one size say nothing new about how their time divides.
  measured = slope(@samples)
  if measured is not none { @has_slope = true }
  @per_item = (measured else @per_item).clamp(0s, total_time / total_size)
  @fixed = (total_time - @per_item * total_size) / @samples.size

  @overrun = 0s
  @smallest = size
  @largest = size
  for sample in @samples {
    @overrun = max(@overrun, sample.time - (@fixed + @per_item * sample.size))
    @smallest = min(@smallest, sample.size)
    @largest = max(@largest, sample.size)
  }
}

// The least-squares slope of time against size, or none if the sizes are all the same.
fn slope(samples: [Sample]) -> Duration? {
  sizes = samples.sum(sample => sample.size)
  squares = samples.sum(sample => sample.size * sample.size)
  times = samples.sum(sample => sample.time.micros())
  products = samples.sum(sample => sample.size * sample.time.micros())
  spread = samples.size * squares - sizes * sizes
  if spread == 0 { none } else { (samples.size * products - sizes * times) / spread * 1us }
}

// How long a batch should take, which is 0s until the costs are known. This decides who can still
// be in time. Too much caution there would keep batches small, and so would never be corrected.
pub fn Costs.expected_time(self, size: Size) -> Duration {
  claim result >= 0s

  // With only one size to go by, the time may all be for the items. One more is still let in, so
  // that a second size gets measured.
  time = @fixed + @per_item * size + @overrun
  if @has_slope or size <= @largest + 1 { time } else { time * size / @largest }
}

// How long to allow for a batch before making it wait, where caution loses nobody. The line is only
// trusted between the sizes that were measured. A smaller batch may be no quicker, and a larger one
// may be slower in proportion.
pub fn Costs.cautious_time(self, size: Size) -> Duration {
  claim result >= 0s

  time = @fixed + @per_item * size.clamp(@smallest, @largest) + @overrun
  if size <= @largest { time } else { time * size / @largest }
}

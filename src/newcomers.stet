// Counts the connections that may soon take more memory than the runtime has measured.

const time_to_measure = 20ms  // The runtime's figures are up to about 10 ms old.

pub shared port Newcomers = Tally {
  let_in,
  unmeasured_count,
  add_silent,
  remove_silent,
  silent_count,
}

pub type Tally { let_in_at: Deque<MonotonicTime> = Deque(), silent: Size = 0 }

pub fn Tally.new() -> Tally { Tally {} }

fn Tally.let_in(edit self, now: MonotonicTime) { @let_in_at.push_back(now) }

fn Tally.unmeasured_count(edit self, now: MonotonicTime) -> Size {
  while @let_in_at.first() is some(time) and now - time >= time_to_measure {
    _ = @let_in_at.pop_front()
  }

  @let_in_at.size
}

// A connection holds one of these until it has sent something.
pub unique type Silent {} cleanup Newcomers.remove_silent()

fn Tally.add_silent(edit self) -> Silent {
  @silent += 1
  Silent {}
}

fn Tally.remove_silent(edit self) { @silent -= 1 }

fn Tally.silent_count(self) -> Size { @silent }

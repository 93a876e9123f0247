// About when the waiting lookups are due, as a few counts, so that a backlog of any size can be
// weighed at once.
import ./pacing { Group }
import ./queues { Deadline }

data Due { time: MonotonicTime, count: Size }

pub type Dues {
  in_order: List<Due> = [],
  least_margin: Duration = forever,  // of all that have been added
  most_margin: Duration = 0s,
}

pub fn Dues.new() -> Dues { Dues {} }

pub fn Dues.add(edit self, deadline: Deadline) {
  time = rounded(deadline)
  position = @in_order.partition_point(due => due.time < time)
  if @in_order.get(position)?.time != time { @in_order.insert(position, Due { time, count: 0 }) }
  @in_order[position].count += 1
  @least_margin = min(@least_margin, deadline.margin())
  @most_margin = max(@most_margin, deadline.margin())
}

pub fn Dues.remove(edit self, deadline: Deadline) {
  time = rounded(deadline)
  position = @in_order.partition_point(due => due.time < time)
  @in_order[position].count -= 1
  if @in_order[position].count == 0 { _ = @in_order.remove(position) }
}

// Whether one request has been allowed over twice as long as another.
pub fn Dues.have_been_unlike(self) -> Bool { @most_margin / 2 > @least_margin }

// The earliest come first.
pub fn Dues.groups(self, now: MonotonicTime) -> List<Group> {
  @in_order.map(due => Group { size: due.count, time_left: due.time - now })
}

// Rounds the planned time down by less than its margin, to a power of two. So requests that were
// allowed about as long as each other make about 40 groups, however many there are.
fn rounded(deadline: Deadline) -> MonotonicTime {
  step = 1 << (deadline.margin().micros() / 2).bit_width()
  origin = MonotonicTime.distant_past()
  origin + (deadline.planned - origin).micros().round_down(step) * 1us
}

// Whether there's memory to take on more. Past 75% of the limit, the runtime ends any connection
// that needs some, whoever has used it up. So the relay has to say no well before that.
import net
import runtime
import shared_state
import ./hub { Hub }
import ./newcomers { Newcomers }
import ./protocol { max_line_size }

// An answer can't be refused, and stays in memory until its caller reads it. The extra is for the
// tables, which double as they grow, and gain rows when a request is hurried or passed over.
const kept_for_request = max_line_size + 1_024

// A newcomer that sends a lot at once takes about this much, with its task and a full buffer.
const kept_until_measured = 96 * 1_024

// A silent connection grows by about this much when it sends the longest line, and a whole pool of
// them may do that together.
const kept_for_first_line = 10 * 1_024

// Reading ahead stops first, so that it takes no room from other callers' requests.
pub fn has_room_to_read_ahead(bytes: Int) -> Bool {
  fits(open_request_count() * kept_for_request + bytes, percent: 60)
}

pub fn has_room_for_request() -> Bool {
  fits((open_request_count() + 1) * kept_for_request, percent: 65)
}

// This stops last, so that there's room for a great many newcomers to be told `busy`.
pub fn has_room_for_connection() -> Bool { fits(open_request_count() * max_line_size, percent: 73) }

// Whether a newcomer can have a task, to be served or to linger until it has read its refusal.
pub fn has_room_for_task() -> Bool {
  unmeasured = Newcomers.unmeasured_count(Clock.monotonic())
  fits(open_request_count() * max_line_size + unmeasured * kept_until_measured, percent: 74)
}

fn open_request_count() -> Size { shared_state.read(Hub, relay => relay.open_request_count()) }

fn fits(bytes: Int, percent: Int) -> Bool {
  limit = runtime.read(:memory_limit) else return true
  allowed = limit / 100 * percent - bytes - Newcomers.silent_count() * kept_for_first_line

  // Only the first of these has the connections' buffers, but it may be a few milliseconds old.
  not is_over(:memory, allowed) and not is_over(:memory_long_lived, allowed)
}

fn is_over(metric: net.Metric, bytes: Int) -> Bool {
  runtime.read(metric) is some(used) and used > bytes
}

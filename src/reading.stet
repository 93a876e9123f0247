// Reads a line from a connection.
//
// When memory is short and many connections are partway through a line, the listener ends any that
// it sees waiting for the rest, even a worker's. So the start of a line is kept here, and the
// listener only ever waits between lines.
import tasks
import server/listener { Connection, EndReason }
import ./protocol { max_line_size }

const half_line_timeout = 60s

const no_signal = tasks.Notify.new()

pub type PendingLine { start: List<u8> = [], heard_at: MonotonicTime }

pub fn PendingLine.new() -> PendingLine { PendingLine { heard_at: Clock.monotonic() } }

pub fn read_line(edit connection: Connection) -> List<u8> {
  var pending = PendingLine()
  pending.read_or(edit connection, no_signal, () => false)
    else panic("nothing interrupts this read")
}

// Returns the line without its end, or none if `is_interrupted` is true first. That's tested before
// a wait, and after each `signal`.
pub fn PendingLine.read_or(
  edit self,
  edit connection: Connection,
  signal: tasks.Notify,
  is_interrupted: concurrent nonblocking fn() -> Bool,
) -> List<u8>? {
  while not connection.buffered().has('\n') {
    @keep_buffered(edit connection)
    if not @wait_for_input_or(edit connection, signal, is_interrupted) { return none }
  }

  connection.mark_idle()
  if @start.is_empty() {
    return connection.read_line_or(max_line_size, signal, is_interrupted)
  }

  @extend(connection.read_until('\n', max_line_size))
  copy without_cr(@start)
}

fn PendingLine.keep_buffered(edit self, edit connection: Connection) {
  if connection.buffered_size() == 0 { return }
  @extend(connection.read_some(connection.buffered_size()))
  @heard_at = Clock.monotonic()
}

fn PendingLine.extend(edit self, bytes: [u8]) {
  @start.extend(bytes)
  if without_cr(@start).size > max_line_size { fail EndReason.too_long }
}

fn without_cr(line: [u8]) -> [u8] { line.strip_suffix("\r") else line }

// Returns false if it's interrupted.
fn PendingLine.wait_for_input_or(
  self,
  edit connection: Connection,
  signal: tasks.Notify,
  is_interrupted: concurrent nonblocking fn() -> Bool,
) -> Bool {
  timeout = if @start.is_empty() { connection.idle_timeout } else { half_line_timeout }

  // If sending has used up the time, what arrived meanwhile still has to be read.
  time_left = max(timeout - (Clock.monotonic() - @heard_at), 1ms)

  // Only a wait as long as `idle_timeout` is extended for a peer that's still receiving.
  idle_timeout = replace(edit connection.idle_timeout, time_left)
  connection.mark_idle()
  outcome = connection.wait_for_input_or(signal, time_left, is_interrupted)
  connection.idle_timeout = idle_timeout
  match outcome {
    :input => true
    :condition_met => false
    :timed_out => fail EndReason.idle
  }
}

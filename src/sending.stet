// Writes messages to a connection, without letting a slow reader hold much memory.
import net
import tasks
import server/listener { Connection, EndReason }
import ./memory
import ./protocol { max_line_size, max_open_requests, Message }

// About this much text is built at once, and held until the peer has taken it.
const piece_size = 8_192

// A caller may send all its requests before it reads. If the relay stopped reading then, each side
// would wait for the other.
const max_read_ahead = max_open_requests * (max_line_size + 2)

// How long a peer may read nothing. One that has closed its sending side has left, unless it's
// reading its last replies.
const write_timeout = 60s
const write_timeout_once_closed = 1s

const recheck_interval = 250ms

// While the peer isn't reading, `sure_read_ahead` bytes of what it sends are kept for later, and
// more if there's memory.
pub fn send(edit connection: Connection, messages: [Message], sure_read_ahead: Size) {
  var piece = ""
  for message in messages {
    protocol.each_line(message, line => {
      if piece.size >= piece_size {
        write(edit connection, piece, sure_read_ahead)
        piece.clear()
      }

      piece.add(line)
    })
  }

  write(edit connection, piece, sure_read_ahead)
}

// `Connection.send_while_reading` would read ahead into the room that's kept for answers, and it
// doesn't notice when the peer closes.
fn write(edit connection: Connection, bytes: [u8], sure_read_ahead: Size) {
  socket = connection.socket
  var unsent = bytes, taken_at = Clock.monotonic(), has_read_all = false
  loop {
    :sent(count) = Net.write_some(socket, unsent) else fail EndReason.aborted
    unsent = unsent[count..]
    if unsent.is_empty() { return }
    if count > 0 { taken_at = Clock.monotonic() }
    if has_waited_enough(socket, Clock.monotonic() - taken_at) { fail EndReason.aborted }

    may_read = not has_read_all and may_read_ahead(connection.buffered_size(), sure_read_ahead)
    to_read: List<net.ConnId> = if may_read { [socket] } else { [] }
    _ = tasks.limit_waits(recheck_interval, () => Net.wait_for_any(to_read, [socket]))
    if not tasks.yield_now() { fail EndReason.aborted }
    if may_read and Net.peek(socket) is :has_input {
      connection.fill_buffer() catch reason {
        if reason is not :closed { fail EndReason.aborted }
        has_read_all = true
      }
    }
  }
}

fn has_waited_enough(socket: net.ConnId, waited: Duration) -> Bool {
  if waited < write_timeout_once_closed { return false }
  waited >= write_timeout or tasks.limit_waits(1ms, () => Net.wait_for_close(socket)) is :closed
}

// A buffer takes up to twice its size more while it grows.
fn may_read_ahead(buffered: Int, sure_read_ahead: Size) -> Bool {
  buffered < sure_read_ahead
    or (buffered < max_read_ahead and memory.has_room_to_read_ahead(2 * buffered))
}

// Handles one connection: it passes each line to the relay, and sends what's in its outbox.
import net
import shared_state
import server/auth_throttle
import server/config
import server/listener { Connection }
import ./hub { Hub }
import ./memory
import ./newcomers { Newcomers }
import ./outboxes { ConnectionId }
import ./protocol { Hello, HoldLimit, max_batch_size, max_line_size, Name, Violation }
import ./reading { PendingLine }
import ./relay { Relay }
import ./sending
import ./shifts

const idle_timeout = 60s

// However short memory is, a worker may answer a whole batch while it's still being sent, since
// room is kept for the answers.
const worker_read_ahead = max_batch_size * (max_line_size + 2)

pub const options: listener.Options = listener.Options {
  idle_timeout,
  read_timeout: idle_timeout,
  shutdown_timeout: 4s,
  files_per_connection: 0,
  queues_new_callers: false,  // One that's let in has to start at once, to be measured.
  evict_when_full: :never,    // A pool's connections may say nothing until they're needed.
}

// However a connection ends, even in a panic, its session is dropped, and that runs the cleanup.
unique type CallerSession { id: ConnectionId } cleanup hub.leave(id)
unique type WorkerSession { id: ConnectionId, kind: Name } cleanup remove_worker(id, kind)

fn remove_worker(id: ConnectionId, kind: Name) {
  change_in_shift(kind, (relay, now) => relay.remove_worker(id, now))
}

fn change_in_shift<R: Owned, E>(
  kind: Name,
  event: pure fn(edit Relay, MonotonicTime) -> R fails E uses nothing,
) -> R {
  shifts.run_in_shift(kind, () => hub.change(event))
}

pub fn handle_connection(
  edit connection: Connection,
  tokens: config.Tokens,
  default_hold: HoldLimit,
) {
  // The listener then calls `send_goodbye`, and lingers so that the newcomer can read it.
  if not memory.has_room_for_connection() { fail listener.EndReason.full }

  wait_while_silent(edit connection)
  first_line = reading.read_line(edit connection)
  {
    match protocol.parse_hello(first_line) {
      some(hello) => serve_worker(edit connection, hello, tokens)
      none => serve_caller(edit connection, first_line, default_hold)
    }
  } catch Violation(violation) {
    connection.send(protocol.format(:error(violation)))
  }
}

fn wait_while_silent(edit connection: Connection) {
  _silent = Newcomers.add_silent()
  connection.mark_idle()
  connection.fill_buffer()
}

fn serve_caller(edit connection: Connection, take first_line: List<u8>, default_hold: HoldLimit) {
  session = CallerSession { id: hub.change((relay, _) => relay.add_caller()) }
  var line = first_line, last_deadline = Clock.monotonic(), hold_limit = default_hold
  loop {
    // The line is given up, so that it takes no memory during the wait for the next.
    match protocol.parse_caller_line(replace(edit line, [])) else fail Violation.bad_line {
      :ask(ask) => {
        has_memory = memory.has_room_for_request()
        hub.change((relay, now) => relay.ask(session.id, ask, has_memory, now, hold_limit))
        last_deadline = max(last_deadline, Clock.monotonic() + ask.time_allowed)
      }
      :cancel(tag) => hub.change((relay, _) => relay.cancel(session.id, tag))
      :hold(limit) => hold_limit = limit
      :hurry(tag) => hub.change((relay, now) => relay.hurry(session.id, tag, now))
      :stats(kind) => hub.change((relay, _) => relay.send_stats(session.id, kind))
    }

    // A caller isn't idle while it may be waiting for a reply.
    connection.idle_timeout = idle_timeout + max(last_deadline - Clock.monotonic(), 0s)
    line = next_line(edit connection, session.id)
  }
}

fn serve_worker(edit connection: Connection, hello: Hello, tokens: config.Tokens) {
  name = match auth_throttle.verify_token_text(connection.socket, hello.token, tokens) {
    :valid(owner) => owner
    :invalid => fail Violation.bad_token
    :try_later => fail Violation.too_many_tries
  }

  connection.send("ready\n")
  connection.flush()
  connection.idle_timeout = forever  // There may be no work. TCP keepalive drops a dead worker.
  kind = hello.kind
  id = change_in_shift(kind, (relay, now) => relay.add_worker(name, kind, hello.limit, now))
  session = WorkerSession { id, kind }
  loop {
    line = next_line(edit connection, session.id, worker_read_ahead)
    match protocol.parse_worker_line(line) else fail Violation.bad_line {
      :answer(item, text) =>
        change_in_shift(kind, (relay, now) => relay.answer(id, item, text, now))
      :reject(batch, why) =>
        change_in_shift(kind, (relay, now) => relay.reject(id, batch, why, now))
    }
  }
}

// Sends the connection's messages as they come, until it has a line to handle.
fn next_line(edit connection: Connection, id: ConnectionId, sure_read_ahead: Size = 0) -> List<u8> {
  var pending = PendingLine()
  loop {
    if has_messages(id) {
      messages = hub.change((relay, _) => relay.take_messages(id))
      if messages.last() is some(:error(violation)) { fail violation }
      sending.send(edit connection, messages, sure_read_ahead)
    }

    line = pending.read_or(edit connection, hub.outbox_signal(id), () => has_messages(id))
    return line else continue
  }
}

fn has_messages(id: ConnectionId) -> Bool {
  shared_state.read(Hub, relay => relay.outboxes.has_messages(id))
}

pub fn send_goodbye(socket: net.Conn, reason: listener.EndReason) {
  line = goodbye_line(reason)
  if not line.is_empty() { _ = Net.write(socket, line) }
}

pub table goodbye_line(reason: listener.EndReason) -> Str {
  :full                                       => "error the relay is full\n"
  :draining                                   => "error the relay is shutting down\n"
  :too_long                                   => "error that line is too long\n"
  :idle or :stopped(_) or :closed or :aborted => ""
}

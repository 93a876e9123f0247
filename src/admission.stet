// Lets newcomers in only as fast as their memory can be measured. The listener gives each one a
// task before it can be refused, and a flood of those would take the memory that the others need.
// So here they're left waiting in the system's queue, or refused without a task.
import net
import tasks
import server/listener
import ./memory
import ./newcomers { Newcomers }
import ./protocol { max_line_size }
import ./talk

const first_line_wait = 2ms  // for a newcomer that there's no memory to keep

type Verdict = let_in | wait | refuse(listener.EndReason)

// Waits for the next newcomer that there's memory to give a task, and refuses any before it.
pub fn accept(listening: net.Conn) -> Net.accept {
  while verdict() is :wait {
    match tasks.sleep(1ms) {
      :woke => {}
      :timed_out => return :timed_out
      :canceled | :malformed => return :canceled
    }
  }

  var next = Net.accept(listening)
  while next is :ok(socket) and verdict() is :refuse(reason) {
    next = refuse_and_accept_next(socket, reason, listening)
  }

  if next is :ok(_) { Newcomers.let_in(Clock.monotonic()) }
  next
}

fn verdict() -> Verdict {
  if memory.has_room_for_task() { return :let_in }
  if listener.is_stopping() { return :refuse(:draining) }

  // There may turn out to be room, once those that were just let in have been measured.
  if memory.has_room_for_connection() { :wait } else { :refuse(:full) }
}

// Closing with unread input is a reset, which may lose the refusal. So this allows for one prompt
// line, unless the next newcomer comes first.
fn refuse_and_accept_next(
  socket: net.Conn,
  reason: listener.EndReason,
  listening: net.Conn,
) -> Net.accept {
  _ = Net.write_some(socket, talk.goodbye_line(reason))  // A shutdown can't interrupt this.
  _ = tasks.yield_now()
  next = tasks.limit_waits(first_line_wait, () => Net.accept(listening))
  var discarded = List<u8>()
  _ = Net.read_some(socket, edit discarded, max_line_size + 2)
  Net.close(socket)
  if next is :timed_out { Net.accept(listening) } else { next }
}

// How a connection ends. Whatever the cause, the client is given one of protocol.Goodbye's reasons,
// if it can still hear it.
//
// - If the client is at fault, its task fails with a Goodbye, and `say_goodbye` sends that.
// - If the client is silent, has gone or sends too long a line, or if the broker is full or
//   shutting down, the listener ends the connection and calls `on_end`.
// - If a newer connection replaces it, its task is woken and fails with Goodbye.replaced. A task
//   that's stuck in a write can't see that, so the write is canceled. The last part of this file
//   has that for each role.
import net
import tasks
import server/listener { Connection, EndReason }
import ./access { Denial }
import ./broker { Fault }
import ./hub { Link }
import ./places { Place }
import ./protocol { Goodbye, max_line_size }

// How long a connection that's ending may wait to write. It only waits if its client has stopped
// reading, and until it ends it holds a place that someone else may need.
const parting_time = 200ms

pub table for_denial(denial: Denial) -> Goodbye {
  :bad_token => :bad_token
  :try_later => :try_later
}

pub table for_fault(fault: Fault) -> Goodbye {
  :replaced    => :replaced
  :future_tick => :future_tick
  :wrong_mount => :wrong_mount
}

// There's none if the client has gone, or if it may have been sent just part of a line.
table for_end(reason: EndReason) -> Goodbye? {
  :full                              => :full
  :draining                          => :shutdown
  :idle                              => :idle
  :too_long                          => :bad_line
  :stopped(_) or :closed or :aborted => none
}

// For a connection whose task has failed with a Goodbye.
pub fn say_goodbye(edit connection: Connection, reason: Goodbye) {
  tasks.limit_waits(parting_time, () => {
    connection.send(protocol.goodbye_line(reason))
    connection.flush()
  })
}

// The listener calls this whenever a connection ends, unless handle_connection returned normally.
pub fn on_end(socket: net.Conn, reason: EndReason) {
  claim before Net.write(_, bytes) { protocol.is_reply(bytes) }
  claim never uses Net.write except [Net.write]

  if for_end(reason) is some(goodbye) { _ = Net.write(socket, protocol.goodbye_line(goodbye)) }
}

// A replaced controller can no longer speak for its telescope, so it has nothing to finish. `serve`
// sees that for itself, and is only canceled if it's still stuck in a write after `parting_time`.
pub fn until_controller_is_replaced<E>(link: Link, serve: fn() fails E) fails E {
  tasks.cancel_when(serve, () => {
    link.wait_until_replaced()
    _ = tasks.sleep(parting_time)
  })
}

// Returns an operator's next line, or none if there's news or it's replaced meanwhile. Fails with
// Goodbye.replaced once a replaced connection has no more lines to finish.
pub fn read_until_operator_is_replaced(
  edit connection: Connection,
  place: Place,
  has_news: concurrent nonblocking fn() -> Bool,
) -> List<u8>? {
  was_replaced = hub.is_replaced(place)
  if was_replaced and not has_lines_to_finish(connection) { fail Goodbye.replaced }

  connection.mark_idle()
  connection.read_line_or(
    max_line_size,
    hub.operator_wake_up,
    () => has_news() or hub.is_replaced(place) != was_replaced,
  )
}

// One script can replace another just after that one has signed in. So a replaced connection still
// obeys the lines that it has taken in, and all the rest if no more can follow them.
fn has_lines_to_finish(connection: Connection) -> Bool {
  connection.buffered().has('\n') or has_hung_up(connection.socket)
}

fn has_hung_up(socket: net.Conn) -> Bool {
  match Net.peek(socket) {
    :quiet => false
    :broken => true
    // That may be more lines or a close, and only `wait_for_close` can see a close behind unread
    // lines. It's not meant to wait for one, but a limit of 0 would cancel it before it had looked.
    :has_input => tasks.limit_waits(1ms, () => Net.wait_for_close(socket)) is :closed
  }
}

// An operator's task can't be canceled as a whole, since it may have lines to finish. So
// OperatorNet passes just the writes that have to wait through here.
pub fn write_until_operator_is_replaced<R: Owned>(place: Place, write: fn() -> R) -> R {
  tasks.cancel_when(write, () => {
    _ = hub.operator_wake_up.wait_until(test: () => hub.is_replaced(place))
  })
}

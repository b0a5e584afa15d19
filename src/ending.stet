// How a connection ends. Whatever the cause, the client is given one of protocol.Goodbye's reasons,
// if it can still hear it.
import net
import tasks
import server/listener { Connection, EndReason }
import ./access { Denial }
import ./broker { Fault }
import ./protocol { Goodbye }

// How long a connection that's ending may wait to write. It only waits if its client has stopped
// reading, and until it ends it holds a place that someone else may need.
pub const parting_time = 200ms

pub table for_denial(denial: Denial) -> Goodbye {
  :bad_token => :bad_token
  :try_later => :try_later
}

pub table for_fault(fault: Fault) -> Goodbye {
  :replaced    => :replaced
  :future_tick => :future_tick
  :wrong_mount => :wrong_mount
}

// There's none if the client has gone, or if it may have been sent just part of a line.
table for_end(reason: EndReason) -> Goodbye? {
  :full                              => :full
  :draining                          => :shutdown
  :idle                              => :idle
  :too_long                          => :bad_line
  :stopped(_) or :closed or :aborted => none
}

// For a connection whose task has failed with a Goodbye.
pub fn say_goodbye(edit connection: Connection, reason: Goodbye) {
  tasks.limit_waits(parting_time, () => {
    connection.send(protocol.goodbye_line(reason))
    connection.flush()
  })
}

// The listener calls this whenever a connection ends, unless handle_connection returned normally.
pub fn on_end(socket: net.Conn, reason: EndReason) {
  claim before Net.write(_, bytes) { protocol.is_reply(bytes) }
  claim never uses Net.write except [Net.write]

  if for_end(reason) is some(goodbye) { _ = Net.write(socket, protocol.goodbye_line(goodbye)) }
}

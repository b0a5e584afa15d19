// The network as an operator's connection uses it.
//
// A listener's Connection refuses to read once a write has failed, which would lose the lines of an
// operator that has hung up. So what's written to one is just dropped, and its connection ends when
// there's nothing left to read.
import net
import tasks
import ./hub
import ./places { Place }

pub data OperatorNet { place: Place }

pub OperatorNet is Net {
  forward listen,
    listen_as,
    accept,
    connect,
    connect_public,
    read,
    read_some,
    peek,
    wait_for_any,
    wait_for_close,
    bytes_written,
    unacked_bytes,
    peer_key,
    cancel_on_close,
    shutdown,
    cancel_holder,
    close,
    reset_on_close,
    is_open,
    keep_open,
    attach_to_task,
    write_pieces

  fn write_some(self, c: net.Conn, bytes: [u8]) -> Net.write_some { :sent(write_now(c, bytes)) }

  fn write(self, c: net.Conn, bytes: [u8]) -> Net.write {
    count = write_now(c, bytes)
    if count == bytes.size { return :sent }
    outcome = @until_replaced(() => Net.write(c, bytes[count..]))
    if outcome is :closed { :sent } else { outcome }
  }

  fn write_counted(self, c: net.Conn, bytes: [u8], idle: Duration) -> Net.write_counted {
    count = write_now(c, bytes)
    if count == bytes.size { return :sent(count) }
    match @until_replaced(() => Net.write_counted(c, bytes[count..], idle)) {
      :sent(more) => :sent(count + more)
      :closed(_) => :sent(bytes.size)
      outcome => outcome
    }
  }
}

// Returns how many of the bytes were sent or dropped without waiting.
fn write_now(c: net.Conn, bytes: [u8]) -> Int {
  match Net.write_some(c, bytes) {
    :sent(count) => count
    :closed => bytes.size
    :secured => 0
  }
}

// A connection that's stuck in a write can't see for itself that it has been replaced.
fn OperatorNet.until_replaced<R: Owned>(self, write: fn() -> R) -> R {
  tasks.cancel_when(write, () => {
    _ = hub.operator_news.wait_until(test: () => hub.is_replaced(@place))
  })
}

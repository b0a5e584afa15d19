// The network as an operator's connection uses it. Its writes differ in two ways:
//
// - What's written to an operator that has hung up is just dropped, and its connection ends when
//   there's nothing left to read. A listener's Connection refuses to read once a write has failed,
//   which would lose that operator's lines.
// - A write that has to wait for room gives up once the connection has been replaced, so that an
//   operator that has stopped reading can't keep its place.
import net
import ./ending
import ./places { Place }

pub data OperatorNet { place: Place }

pub OperatorNet is Net {
  forward listen,
    listen_as,
    accept,
    connect,
    connect_public,
    read,
    read_some,
    peek,
    wait_for_any,
    wait_for_close,
    bytes_written,
    unacked_bytes,
    peer_key,
    cancel_on_close,
    shutdown,
    cancel_holder,
    close,
    reset_on_close,
    is_open,
    keep_open,
    attach_to_task,
    write_pieces

  fn write_some(self, c: net.Conn, bytes: [u8]) -> Net.write_some { :sent(write_now(c, bytes)) }

  fn write(self, c: net.Conn, bytes: [u8]) -> Net.write {
    count = write_now(c, bytes)
    if count == bytes.size { return :sent }
    outcome = ending.write_until_operator_is_replaced(@place, () => Net.write(c, bytes[count..]))
    if outcome is :closed { :sent } else { outcome }
  }

  fn write_counted(self, c: net.Conn, bytes: [u8], idle: Duration) -> Net.write_counted {
    count = write_now(c, bytes)
    if count == bytes.size { return :sent(count) }
    match ending.write_until_operator_is_replaced(
      @place,
      () => Net.write_counted(c, bytes[count..], idle),
    ) {
      :sent(more) => :sent(count + more)
      :closed(_) => :sent(bytes.size)
      outcome => outcome
    }
  }
}

// Returns how many of the bytes were sent or dropped without waiting.
fn write_now(c: net.Conn, bytes: [u8]) -> Int {
  match Net.write_some(c, bytes) {
    :sent(count) => count
    :closed => bytes.size
    :secured => 0  // This is Net's word for a connection with TLS, where only `write` works.
  }
}

// The network as an operator's connection uses it.
//
// A listener's Connection refuses to read once a write has failed, which would lose the lines of an
// operator that has hung up. So what's written to one is just dropped, and its connection ends when
// there's nothing left to read.
import net

pub data OperatorNet {}

pub OperatorNet is Net {
  forward listen,
    listen_as,
    accept,
    connect,
    connect_public,
    read,
    read_some,
    peek,
    wait_for_any,
    wait_for_close,
    bytes_written,
    unacked_bytes,
    peer_key,
    cancel_on_close,
    shutdown,
    cancel_holder,
    close,
    reset_on_close,
    is_open,
    keep_open,
    attach_to_task,
    write_pieces

  fn write_some(self, c: net.Conn, bytes: [u8]) -> Net.write_some {
    outcome = Net.write_some(c, bytes)
    if outcome is :closed { :sent(bytes.size) } else { outcome }
  }

  fn write(self, c: net.Conn, bytes: [u8]) -> Net.write {
    outcome = Net.write(c, bytes)
    if outcome is :closed { :sent } else { outcome }
  }

  fn write_counted(self, c: net.Conn, bytes: [u8], idle: Duration) -> Net.write_counted {
    outcome = Net.write_counted(c, bytes, idle)
    if outcome is :closed(_) { :sent(bytes.size) } else { outcome }
  }
}

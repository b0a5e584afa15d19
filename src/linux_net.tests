// A scene's network discards a connection's unread input when it's reset, but Linux keeps it. This
// one keeps it too, by setting it aside before each write.
import net
import server/listener
import ./main
import ./talk

type Inputs { kept: Map<net.ConnId, List<u8>> = Map() }

shared port Arrived = Inputs { keep, give }

fn Inputs.keep(edit self, id: net.ConnId, bytes: [u8]) { @kept.get_or_insert(id, []).extend(bytes) }

fn Inputs.give(edit self, id: net.ConnId, max_bytes: Int) -> List<u8> {
  edit input = @kept.get(id) else return []
  rest = input.split_off(min(input.size, max_bytes))
  replace(edit input, rest)
}

fn set_aside(c: net.Conn) {
  var input = List<u8>()
  while Net.read_some(c, edit input, 4096) is :ok(count) and count > 0 {}
  Arrived.keep(c.id(), input)
}

type LinuxNet {}

LinuxNet is Net {
  forward listen,
    listen_as,
    accept,
    connect,
    connect_public,
    peek,
    wait_for_any,
    wait_for_close,
    bytes_written,
    unacked_bytes,
    peer_key,
    cancel_on_close,
    shutdown,
    cancel_holder,
    close,
    reset_on_close,
    is_open,
    keep_open,
    attach_to_task,
    write_pieces

  fn read(self, c: net.Conn, edit into: List<u8>, max_bytes: Int) -> Net.read {
    kept = Arrived.give(c.id(), max_bytes)
    into.extend(kept)
    if kept.is_empty() { Net.read(c, edit into, max_bytes) } else { :ok(kept.size) }
  }

  fn read_some(self, c: net.Conn, edit into: List<u8>, max_bytes: Int) -> Net.read_some {
    kept = Arrived.give(c.id(), max_bytes)
    into.extend(kept)
    if kept.is_empty() { Net.read_some(c, edit into, max_bytes) } else { :ok(kept.size) }
  }

  fn write_some(self, c: net.Conn, bytes: [u8]) -> Net.write_some {
    set_aside(c)
    Net.write_some(c, bytes)
  }

  fn write(self, c: net.Conn, bytes: [u8]) -> Net.write {
    set_aside(c)
    Net.write(c, bytes)
  }

  fn write_counted(self, c: net.Conn, bytes: [u8], idle: Duration) -> Net.write_counted {
    set_aside(c)
    Net.write_counted(c, bytes, idle)
  }
}

pub fn run_broker(max_connections: Int? = none) -> u8 {
  with Arrived = Inputs {}, Net = LinuxNet {} {
    main.run(listener.Options { ..talk.options, max_connections }) catch _ { return 2 }
  }

  0
}

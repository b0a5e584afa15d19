// Handles one connection: it signs the client in, and then serves a controller or an operator.
import net
import tasks
import server/listener
import ./access { Access }
import ./broker { Fault, Tick }
import ./hub
import ./protocol { max_line_size }
import ./ranch { Ranch }

pub const options: listener.Options = listener.Options {
  shutdown_timeout: 4s,
  files_per_connection: 0,
  limits: tasks.Limits { cpu: :per_slice(10s), memory: 4 << 20 },
}

pub fn handle_connection(edit connection: listener.Connection, ranch: Ranch, access: Access) {
  // The goodbye is sent only after a controller has been disconnected, since sending can wait.
  reason = serve(edit connection, ranch, access)
  connection.send("bye {reason}\n")
}

// Returns the reason to give the client for closing its connection.
fn serve(edit connection: listener.Connection, ranch: Ranch, access: Access) -> Literal {
  connection.mark_idle()
  sign_in = protocol.parse_sign_in(connection.read_line(max_line_size)) else return "bad-line"
  role = access.role(ranch, connection.socket, sign_in) catch denial {
    return match denial {
      :bad_token => "bad-token"
      :try_later => "try-later"
    }
  }

  match role {
    :controller(telescope) => serve_controller(edit connection, ranch, telescope)
    :operator => serve_operator(edit connection, ranch)
  }
}

fn serve_controller(
  edit connection: listener.Connection,
  ranch: Ranch,
  telescope: Size,
) -> Literal {
  link = hub.connect(telescope)
  connection.send("welcome {ranch.telescopes[telescope].name}\n")
  var shown: Tick? = none
  loop {
    if not hub.peek(broker => broker.is_current(link.session)) { return "replaced" }
    now = hub.read_now(broker => broker.now)
    if shown != now { connection.send("tick {now}\n") }
    shown = now

    connection.mark_idle()
    line = connection.read_line_or(
      max_line_size,
      hub.controller_news,
      () => hub.peek(broker => broker.now != now or not broker.is_current(link.session)),
    ) else continue

    match protocol.parse_controller_command(line) else return "bad-line" {
      :position(tick, pose) => link.publish(tick, pose) catch fault {
        return protocol.fault_word(fault)
      }
    }
  }
}

fn serve_operator(edit connection: listener.Connection, ranch: Ranch) -> Literal {
  connection.idle_timeout = forever  // An operator may only listen.
  connection.send("welcome operator\n")
  var shown: Tick? = none
  loop {
    now = hub.read_now(broker => broker.now)
    if shown != now { connection.send("tick {now}\n") }
    shown = now

    connection.mark_idle()
    line = connection.read_line_or(
      max_line_size,
      hub.operator_news,
      () => hub.peek(broker => broker.now != now),
    ) else continue

    match protocol.parse_operator_command(line) else return "bad-line" {
      :status => {
        connection.send(protocol.status_line(ranch, hub.read_now(broker => broker.obstructions())))
      }
    }
  }
}

// The listener calls this whenever a connection ends, unless handle_connection returned normally.
pub fn send_goodbye(socket: net.Conn, reason: listener.EndReason) {
  word = match reason {
    :full => "full"
    :draining => "shutdown"
    :idle => "idle"
    :too_long => "bad-line"
    :stopped(_) | :closed | :aborted => return
  }

  _ = Net.write(socket, "bye {word}\n")
}

// Handles one connection: it signs the client in, and then serves a controller or an operator.
import net
import shared_state
import tasks
import server/listener
import ./access { Access }
import ./hub { Hub }
import ./protocol { max_line_size }
import ./ranch { Ranch }

pub const options: listener.Options = listener.Options {
  shutdown_timeout: 4s,
  files_per_connection: 0,
  limits: tasks.Limits { cpu: :per_slice(10s), memory: 4 << 20 },
}

pub fn handle_connection(edit connection: listener.Connection, ranch: Ranch, access: Access) {
  // The goodbye is sent only after a controller has been disconnected, since sending can wait.
  reason = serve(edit connection, ranch, access)
  connection.send("bye {reason}\n")
}

// Returns the reason to give the client for closing its connection.
fn serve(edit connection: listener.Connection, ranch: Ranch, access: Access) -> Literal {
  connection.mark_idle()
  sign_in = protocol.parse_sign_in(connection.read_line(max_line_size)) else return "bad-line"
  role = access.role(ranch, connection.socket, sign_in) catch denial {
    return match denial {
      :bad_token => "bad-token"
      :try_later => "try-later"
    }
  }

  match role {
    :controller(telescope) => serve_controller(edit connection, ranch, telescope)
    :operator => serve_operator(edit connection, ranch)
  }
}

fn serve_controller(
  edit connection: listener.Connection,
  ranch: Ranch,
  telescope: Size,
) -> Literal {
  link = hub.connect(telescope)
  connection.send("welcome {ranch.telescopes[telescope].name}\n")
  connection.mark_idle()
  line = connection.read_line_or(
    max_line_size,
    hub.controller_news,
    () => not shared_state.read(Hub, broker => broker.is_current(link.session)),
  )

  if line is none { "replaced" } else { "bad-line" }
}

fn serve_operator(edit connection: listener.Connection, ranch: Ranch) -> Literal {
  connection.idle_timeout = forever  // An operator may only listen.
  connection.send("welcome operator\n")
  loop {
    connection.mark_idle()
    line = connection.read_line(max_line_size)
    match protocol.parse_operator_command(line) else return "bad-line" {
      :status => {
        obstructions = shared_state.read(Hub, broker => broker.obstructions())
        connection.send(protocol.status_line(ranch, obstructions))
      }
    }
  }
}

// The listener calls this whenever a connection ends, unless handle_connection returned normally.
pub fn send_goodbye(socket: net.Conn, reason: listener.EndReason) {
  word = match reason {
    :full => "full"
    :draining => "shutdown"
    :idle => "idle"
    :too_long => "bad-line"
    :stopped(_) | :closed | :aborted => return
  }

  _ = Net.write(socket, "bye {word}\n")
}

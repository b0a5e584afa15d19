// roof-broker --listen HOST:PORT --ranch FILE
//
// Warns the telescopes under a shared roof before it closes, and gathers clearance from those that
// stand in its way. TELESCOPE_TOKENS and OPERATOR_TOKENS say who may sign in.

import cli
import net
import settings
import tasks
import server/config
import server/listener
import ./access { Access }
import ./broker { Broker, Phase }
import ./ending
import ./hub { Hub }
import ./places
import ./protocol
import ./ranch { Name, Ranch }
import ./talk

data Options {
  listen: net.Address,  // where controllers and operators connect
  ranch: cli.File,      // the JSON file that describes the roof and the telescopes
}

Options is cli.Cli { ranch as "--ranch" }

// Whatever a connection is sent, a line that begins with `clear` is the all clear that the broker
// last gave that connection's task, with the id of the closing that it gave it for.
claim before listener.Connection.send(_, bytes) inside talk.handle_connection {
  every line in protocol.lines_with("clear", bytes) {
    last Broker.operator_view(_) returned view
      and view.verdict is some(:all_clear)
      and view.phase is :closing(closing)
      and line == "clear {closing.id}".bytes
  }
}

// The same goes for `vouched`.
claim before listener.Connection.send(_, bytes) inside talk.handle_connection {
  every line in protocol.lines_with("vouched", bytes) {
    last Broker.operator_view(_) returned view and protocol.is_vouching(line, view)
  }
}

// Likewise, nobody is told `reopened` unless that's the phase that the broker last gave. Only
// `Broker.reopen` leads to that phase.
claim before listener.Connection.send(_, bytes) inside talk.handle_connection {
  every line in protocol.lines_with("reopened", bytes) {
    (last Broker.controller_view(_, _) returned some(view) and is_reopening(line, view.phase))
      or (last Broker.operator_view(_) returned view and is_reopening(line, view.phase))
  }
}

spec fn is_reopening(line: [u8], phase: Phase) -> Bool {
  phase is :reopened(id) and line == "reopened {id}".bytes
}

// Nobody is told to park unless the broker has just given a deadline, which it never does for a
// short telescope.
claim before listener.Connection.send(_, bytes) inside talk.handle_connection {
  protocol.lines_with("park", bytes) == []
    or last Broker.controller_view(_, session) returned some(view)
      and is_signed_in_as(session.telescope)
      and view.park_by is not none
}

// There's no other way to write to a client. Reading flushes what `send` has held back.
claim never uses Net.write except [
  listener.serve,
  listener.Connection.send,
  listener.Connection.flush,
  listener.Connection.read_line,
  listener.Connection.read_line_or,
  ending.on_end,
]

// The broker is only given a position or a reply that's what the connection's last line says, and
// for the telescope that it signed in as.
claim before Broker.publish(_, session, tick, pose) inside talk.handle_connection {
  is_signed_in_as(session.telescope) and has_just_said(:position(tick, pose))
}

claim before Broker.confirm(_, session, id) inside talk.handle_connection {
  is_signed_in_as(session.telescope) and has_just_said(:parked(id))
}

// Nobody else can take a telescope's place, and only an operator starts or ends a closing, or
// ends the hold.
claim before Broker.connect(_, telescope) inside talk.handle_connection {
  is_signed_in_as(telescope)
}

claim before Broker.close(_) inside talk.handle_connection { is_operator() }

claim before Broker.reopen(_, id) inside talk.handle_connection {
  operator_has_just_said(:reopen(id))
}

// A pier is only secured or released by an operator's own line, with that line's name and tick.
claim before Broker.secure(_, name, tick) inside talk.handle_connection {
  Name.of(name) is some(pier) and operator_has_just_said(:secure(pier, tick))
}

claim before Broker.release(_, name) inside talk.handle_connection {
  Name.of(name) is some(pier) and operator_has_just_said(:release(pier))
}

spec fn is_signed_in_as(telescope: Int) -> Bool {
  last Access.role(_, _, _, _) returned :controller(own) and own == telescope
}

spec fn is_operator() -> Bool { last Access.role(_, _, _, _) returned :operator(_) }

spec fn has_just_said(command: protocol.ControllerCommand) -> Bool {
  last listener.Connection.read_line_or(_, _, _, _) returned some(line)
    and protocol.parse_controller_command(line) == command
}

spec fn operator_has_just_said(command: protocol.OperatorCommand) -> Bool {
  is_operator()
    and last listener.Connection.read_line_or(_, _, _, _) returned some(line)
    and protocol.parse_operator_command(line) == command
}

// The exit code is 2 for a bad option, ranch file or token list, or too little room for the
// clients. It's 1 for any other failure.
fn main() { run(talk.options) }

// Tests call this too, to have fewer places or to leave out the clock's task.
pub fn run(options: listener.Options, keeps_time: Bool = true) {
  Options { listen: address, ranch: file } = cli.read<Options>("roof-broker")
  ranch = settings.json_file<Ranch>(file.path())
  if ranch.repeated_name() is some(name) {
    fail config.exit_error(2, "the ranch file has two telescopes named {name}")
  }

  access = access.from_env(ranch)

  // A controller that can't connect would block every closing.
  room = options.effective_max_connections()
  shares = places.share_out(room, ranch.telescopes.size, access.operator_count()) else {
    needed = places.needed(ranch.telescopes.size, access.operator_count())
    fail config.exit_error(
      2,
      "the broker has {room} places and needs {needed}, so raise `ulimit -Hn` or its memory limit",
    )
  }

  with Hub = hub.new(ranch, shares) {
    has_listened = listener.serve(
      address.host,
      address.port,
      options,
      port => Console.line("listening on {address.line_with_port(port)}"),
      connection => talk.handle_connection(edit connection, ranch, access),
      ending.on_end,
      background: () => if keeps_time { hub.keep_time() },
    )
    if not has_listened { tasks.quit(1) }
  }
}

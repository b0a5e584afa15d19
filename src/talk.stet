// Handles one connection: it signs the client in, and then serves a controller or an operator.
// src/ending.stet has how it ends.
//
// Nothing is queued for a client. Its task compares the broker with what it last showed, and sends
// the difference. So a slow client holds up nobody, and skips what's no longer true.
import tasks
import server/listener { Connection }
import ./access { Access, Role }
import ./broker { Broker, ControllerView, Fault, OperatorView }
import ./ending
import ./hub { Link }
import ./operator_net { OperatorNet }
import ./places { Place }
import ./protocol { Goodbye, max_line_size }
import ./ranch { Ranch }

pub const options: listener.Options = listener.Options {
  shutdown_timeout: 4s,
  files_per_connection: 0,
  limits: tasks.Limits { cpu: :per_slice(10s), memory: 4 << 20 },
}

pub fn handle_connection(edit connection: Connection, ranch: Ranch, access: Access) {
  // A controller is disconnected when its connection ends, and before its goodbye, which can wait.
  claim after hub.connect(_) returned link { Broker.disconnect(_, link.session) called }
  claim before protocol.goodbye_line(_) {
    after hub.connect(_) returned _ { Broker.disconnect called }
  }

  serve(edit connection, ranch, access) catch Goodbye(reason) {
    ending.say_goodbye(edit connection, reason)
  }
}

// This only ends by failing, with a Goodbye or with one of the listener's own reasons.
fn serve(edit connection: Connection, ranch: Ranch, access: Access) {
  match check_sign_in(edit connection, ranch, access) {
    :controller(telescope) => {
      link = hub.connect(telescope)
      ending.until_controller_is_replaced(link, () => {
        serve_controller(edit connection, ranch, link) catch Fault(fault) {
          fail ending.for_fault(fault)
        }
      })
    }
    :operator(operator) => {
      admission = hub.admit(operator)
      with Net = OperatorNet { place: admission.place } {
        serve_operator(edit connection, ranch, admission.place)
      }
    }
  }
}

fn check_sign_in(edit connection: Connection, ranch: Ranch, access: Access) -> Role {
  connection.mark_idle()
  sign_in = protocol.parse_sign_in(connection.read_line(max_line_size)) else fail Goodbye.bad_line
  access.role(ranch, connection.socket, sign_in) catch denial { fail ending.for_denial(denial) }
}

fn serve_controller(edit connection: Connection, ranch: Ranch, link: Link) {
  // Each tick is the broker's, and during a closing it follows the warning. So a position that's
  // dated after the request shows that the warning was heard.
  claim before Connection.send(_, bytes) {
    every line in protocol.lines_with("tick", bytes) {
      last Broker.controller_view(_, _) returned some(view)
        and line == "tick {view.now}".bytes
        and if view.phase is :closing(closing) {
          is_warning(bytes, closing.id) or was_warned(closing.id)
        }
    }
  }

  // No tick comes before the controller has been told whether it may raise its tube.
  claim before Connection.send(_, bytes) {
    protocol.lines_with("tick", bytes) == [] or protocol.tells_of_roof(bytes) or was_told_of_roof()
  }

  // A controller that owes a reply has been asked for it, and not just before its last `accepted`.
  claim before Connection.read_line_or(_, _, _, _) {
    last Broker.controller_view(_, _) returned some(view)
      and if view.phase is :closing(closing) and view.park_by is not none { is_asked(closing.id) }
  }

  // No position is skipped, since it may be the one that says that the tube has risen.
  claim before Connection.read_line_or(_, _, _, _) {
    (after Connection.read_line_or(_, _, _, _) returned some(_) {
      protocol.parse_controller_command called
    })
      and (after protocol.parse_controller_command(_) returned some(:position(_, _)) {
        Broker.publish returned _
      })
  }

  connection.send(protocol.welcome_line(ranch.telescopes[link.session.telescope].name))
  var shown: ControllerView? = none
  loop {
    invariant shown is none or was_told_of_roof()
    invariant if shown is some(known) and known.phase is :closing(closing) {
      was_warned(closing.id) and if known.park_by is not none { is_asked(closing.id) }
    }

    view = hub.read_now(broker => broker.controller_view(link.session)) else fail Goodbye.replaced
    connection.send(protocol.controller_news(shown, view))
    connection.flush()  // If it were held back, it could delay the end past `parting_time`.
    shown = view

    connection.mark_idle()
    line = connection.read_line_or(
      max_line_size,
      hub.controller_wake_up,
      () => hub.peek(broker => broker.controller_view(link.session) != view),
    ) else continue

    match protocol.parse_controller_command(line) else fail Goodbye.bad_line {
      :position(tick, pose) => link.publish(tick, pose)
      :parked(id) => {
        answer = link.confirm(id)

        // If the telescope owes another reply by the time that this is sent, it's asked again.
        if answer is :accepted { shown = ControllerView { ..view, park_by: none } }
        connection.send(protocol.answer_line(id, answer))
      }
    }
  }
}

spec fn was_told_of_roof() -> Bool {
  any Connection.send(_, bytes) returned _ { protocol.tells_of_roof(bytes) }
}

spec fn is_warning(bytes: [u8], id: Int) -> Bool { bytes.starts_with("closing {id}\n") }

spec fn was_warned(id: Int) -> Bool {
  any Connection.send(_, bytes) returned _ { is_warning(bytes, id) }
}

spec fn is_asked(id: Int) -> Bool {
  was_sent_park(id) and after hub.Link.confirm(_, _) returned :accepted { was_sent_park(id) }
}

spec fn was_sent_park(id: Int) -> Bool {
  any Connection.send(_, bytes) returned _ {
    protocol.lines_with("park", bytes) is [line] and line.starts_with("park {id} ")
  }
}

fn serve_operator(edit connection: Connection, ranch: Ranch, place: Place) {
  // Leave to move the roof is sent as soon as it's read, with no earlier output left to hold it up.
  claim before Connection.send(_, bytes) {
    (protocol.lines_with("clear", bytes) == [] and protocol.lines_with("vouched", bytes) == [])
      or is_view_fresh()
  }

  // No change of verdict is lost: the operator is only taken to know what was last sent, and the
  // latest view's news is on its way before this task waits for more.
  claim before protocol.operator_news(_, known, _, _) {
    known is none or last protocol.operator_news(_, _, sent, _) returned _ and known == sent
  }

  claim before Connection.read_line_or(_, _, _, _) {
    is_flushed()
      and last Broker.operator_view(_) returned latest
      and last protocol.operator_news(_, _, told, _) returned news
      and last Connection.send(_, bytes) returned _
      and told == latest
      and bytes == news.bytes
  }

  connection.idle_timeout = forever  // An operator may only listen.
  connection.send(protocol.welcome_line("operator"))
  var shown: OperatorView? = none, has_asked = false
  loop {
    connection.flush()  // Earlier replies go first, so that a verdict doesn't grow old behind them.
    view = hub.read_now(broker => broker.operator_view())
    connection.send(protocol.operator_news(ranch, shown, view, has_asked))
    connection.flush()
    shown = view
    has_asked = false

    line = ending.read_until_operator_is_replaced(
      edit connection,
      place,
      has_news: () => hub.peek(broker => broker.operator_view() != view),
    ) else continue

    match protocol.parse_operator_command(line) else fail Goodbye.bad_line {
      :status => {
        connection.send(protocol.status_line(ranch, hub.read_now(broker => broker.status())))
      }
      :close => {
        hub.close()
        has_asked = true
      }
      :reopen(id) => if not hub.reopen(id) {
        connection.send(protocol.answer_line(id, :not_current))
      }
      :secure(name, tick) =>
        connection.send(protocol.pier_answer_line(name, hub.secure(name, tick)))
      :release(name) => connection.send(protocol.pier_answer_line(name, hub.release(name)))
    }
  }
}

// All that was sent has been flushed.
spec fn is_flushed() -> Bool {
  after Connection.send(_, _) returned _ { Connection.flush returned _ }
}

// The latest view came from `read_now`, and this task hasn't used its connection since.
spec fn is_view_fresh() -> Bool {
  is_flushed()
    and (after Connection.flush(_) returned _ { has_read_now() })
    and (after Connection.read_line_or(_, _, _, _) returned _ { has_read_now() })
    and last hub.read_now<OperatorView>(_) returned view
    and last Broker.operator_view(_) returned latest
    and view == latest
}

spec fn has_read_now() -> Bool { hub.read_now<OperatorView> returned _ }

// Takes the built broker through a closing on real sockets, with the largest ranch that it allows,
// the longest names and the fewest open files that it will start with. The telescopes park in the
// first run, are all secured in the second, and are all short in the third.
import net
import settings
import ./harness {
  Client, Layout, largest_ranch, max_telescopes, name, nth_operator, nth_telescope, with_broker,
}

fn close_roof(port: net.Port) {
  var operator = Client(port, nth_operator(0)), controllers = List<Client>()
  for i in 0..max_telescopes { controllers.push(Client(port, nth_telescope(i))) }
  hold = operator.wait_for("hold ")
  for edit controller in controllers {
    if controller.wait_for("hold ") != hold { panic("the wrong hold") }
    controller.send("position {controller.wait_for("tick ")} altaz 75 180")
  }

  operator.send("reopen {hold}")
  for edit controller in controllers { _ = controller.wait_for("reopened {hold}") }

  operator.send("close")
  id = operator.wait_for("closing ")
  operator.send("status")
  if operator.wait_for("status ").words().count() != max_telescopes { panic("a tube is missing") }

  // All but the first park.
  for i, edit controller in controllers {
    _ = controller.wait_for("park {id} ")
    controller.send("position {controller.wait_for("tick ")} altaz 5 180")
    if i > 0 { controller.send("parked {id}") }
  }

  for edit controller in controllers[1..] { _ = controller.wait_for("accepted {id}") }
  operator.send("status")
  if operator.wait_for("status ") != "{name(0)}:unconfirmed" { panic("the wrong obstructions") }
  controllers[0].send("parked {id}")
  _ = operator.wait_for("clear {id}")

  _ = controllers.remove(0)
  if operator.wait_for("blocked {id} ") != "{name(0)}:disconnected" { panic("no withdrawal") }
}

fn secure_every_pier(port: net.Port) {
  var operator = Client(port, nth_operator(0)), names = ""
  tick = operator.wait_for("tick ")
  for i in reverse 0..max_telescopes {
    names = " {name(i)}{names}"
    operator.send("secure {name(i)} {tick}")
    operator.expect_line("accepted {name(i)}")
    operator.expect_line("secured{names}")
  }

  operator.send("status")
  operator.expect_line("status{names.words().map(pier => " {pier}:secured").join("")}")
  operator.send("close")
  id = operator.wait_for("closing ")
  operator.expect_line("vouched {id}{names}")

  var controller = Client(port, nth_telescope(0))
  _ = controller.wait_for("park {id} ")
  operator.expect_line("blocked {id} {name(0)}:stale")
  operator.expect_line("secured{names.trim_prefix(" {name(0)}")}")

  operator.send("release {name(1)}")
  operator.expect_line("accepted {name(1)}")
  operator.expect_line("blocked {id} {name(0)}:stale {name(1)}:disconnected")
  operator.expect_line("secured{names.trim_prefix(" {name(0)} {name(1)}")}")
}

// They all sign in during the closing with their tubes up, and none of them replies.
fn close_over_short_telescopes(port: net.Port) {
  var operator = Client(port, nth_operator(0)), controllers = List<Client>()
  operator.send("close")
  id = operator.wait_for("closing ")

  // Each publishes once, so that has to be dated after the request. The first tick may be its own.
  for _ in 0..2 { _ = operator.wait_for("tick ") }
  for i in 0..max_telescopes { controllers.push(Client(port, nth_telescope(i))) }
  for i, edit controller in controllers {
    controller.expect_line("welcome {name(i)}")
    controller.expect_line("closing {id}")
    line = controller.wait_for("")
    tick = line.strip_prefix("tick ") else panic("got {line}, and not a tick")
    controller.send("position {tick} altaz 80 180")
  }

  operator.expect_line("clear {id}")
  operator.send("reopen {id}")
  for edit controller in controllers { controller.expect_line("reopened {id}") }
}

fn main() {
  port = settings.port("PORT") else panic("PORT isn't set")
  largest = largest_ranch(port)
  with_broker(port, largest.setup(), () => close_roof(port))
  with_broker(port, largest.setup(), () => secure_every_pier(port))
  high_roof = Layout { ..largest, roof_path_mm: 1815 }
  with_broker(port, high_roof.setup(), () => close_over_short_telescopes(port))
}

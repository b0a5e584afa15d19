// Takes the built broker through its hold and a whole closing on real sockets, with the largest
// ranch that it allows, the longest names and the fewest open files that it will start with.
// Secures every pier of that ranch in a second run, and closes over as many short telescopes in a
// third. In a fourth, the operator hangs up on its answers. Then checks that the largest ranch that
// it starts with under a lower limit fits exactly.
import net
import settings
import tasks
import ./harness {
  Client, Layout, name, operator_token, start_broker, stop_broker, token, with_broker,
}

const telescope_count = 1000

fn close_roof(port: net.Port) {
  var operator = Client(port, "operator {operator_token(0)}"), controllers = List<Client>()
  for i in 0..telescope_count { controllers.push(Client(port, "telescope {token(i)}")) }
  hold = operator.wait_for("hold ")
  for edit controller in controllers {
    if controller.wait_for("hold ") != hold { panic("the wrong hold") }
    controller.send("position {controller.wait_for("tick ")} altaz 75 180")
  }

  operator.send("reopen {hold}")
  for edit controller in controllers { _ = controller.wait_for("reopened {hold}") }

  operator.send("close")
  id = operator.wait_for("closing ")
  operator.send("status")
  if operator.wait_for("status ").words().count() != telescope_count { panic("a tube is missing") }

  // All but the first park.
  for i, edit controller in controllers {
    _ = controller.wait_for("park {id} ")
    controller.send("position {controller.wait_for("tick ")} altaz 5 180")
    if i > 0 { controller.send("parked {id}") }
  }

  for edit controller in controllers[1..] { _ = controller.wait_for("accepted {id}") }
  operator.send("status")
  if operator.wait_for("status ") != "{name(0)}:unconfirmed" { panic("the wrong obstructions") }
  controllers[0].send("parked {id}")
  _ = operator.wait_for("clear {id}")

  _ = controllers.remove(0)
  if operator.wait_for("blocked {id} ") != "{name(0)}:disconnected" { panic("no withdrawal") }
}

fn secure_every_pier(port: net.Port) {
  var operator = Client(port, "operator {operator_token(0)}"), names = ""
  tick = operator.wait_for("tick ")
  for i in reverse 0..telescope_count {
    names = " {name(i)}{names}"
    operator.send("secure {name(i)} {tick}")
    operator.expect_line("accepted {name(i)}")
    operator.expect_line("secured{names}")
  }

  operator.send("status")
  operator.expect_line("status{names.words().map(pier => " {pier}:secured").join("")}")
  operator.send("close")
  id = operator.wait_for("closing ")
  operator.expect_line("vouched {id}{names}")

  var controller = Client(port, "telescope {token(0)}")
  _ = controller.wait_for("park {id} ")
  operator.expect_line("blocked {id} {name(0)}:stale")
  operator.expect_line("secured{names.trim_prefix(" {name(0)}")}")

  operator.send("release {name(1)}")
  operator.expect_line("accepted {name(1)}")
  operator.expect_line("blocked {id} {name(0)}:stale {name(1)}:disconnected")
  operator.expect_line("secured{names.trim_prefix(" {name(0)} {name(1)}")}")
}

// They all sign in during the closing with their tubes up, and none of them replies.
fn close_over_short_telescopes(port: net.Port) {
  var operator = Client(port, "operator {operator_token(0)}"), controllers = List<Client>()
  operator.send("close")
  id = operator.wait_for("closing ")

  // Each publishes once, so that has to be dated after the request. The first tick may be its own.
  for _ in 0..2 { _ = operator.wait_for("tick ") }
  for i in 0..telescope_count { controllers.push(Client(port, "telescope {token(i)}")) }
  for i, edit controller in controllers {
    controller.expect_line("welcome {name(i)}")
    controller.expect_line("closing {id}")
    line = controller.wait_for("")
    tick = line.strip_prefix("tick ") else panic("got {line}, and not a tick")
    controller.send("position {tick} altaz 80 180")
  }

  operator.expect_line("clear {id}")
  operator.send("reopen {id}")
  for edit controller in controllers { controller.expect_line("reopened {id}") }
}

// The answers come to 92 MB, so the broker is waiting to write when the script hangs up, and has
// yet to read the `close`.
fn close_behind_unread_answers(port: net.Port) {
  var script = Client(port, "operator {operator_token(0)}\n{"status\n".repeat(2000)}close")
  _ = script.wait_for("status ")
  _ = tasks.sleep(500ms)
  script.hang_up()

  var watcher = Client(port, "operator {operator_token(0)}")
  _ = tasks.limit_waits(30s, () => watcher.wait_for("closing "))
}

// Finds the layout that's nearest to being refused, between a number that the broker refuses and
// one that it starts with.
fn tightest(port: net.Port, refused: Int, accepted: Int, layout: fn(Int) -> Layout) -> Layout {
  var bad = refused, good = accepted
  while (good - bad).abs() > 1 {
    middle = (bad + good) / 2
    if start_broker(port, layout(middle).setup()) is some(server) {
      stop_broker(server)
      good = middle
    } else {
      bad = middle
    }
  }

  layout(good)
}

// Everyone can be signed in at once, and no place is left over for the telescope that was refused.
fn fill_exactly(port: net.Port, layout: Layout) {
  sign_ins = List.filled_by(layout.telescopes, i => "telescope {token(i)}")
    + List.filled_by(layout.operators, i => "operator {operator_token(i)}")
  var clients = List<Client>()
  for sign_in in sign_ins {
    var client = Client(port, sign_in)
    _ = client.wait_for("welcome ")
    clients.push(client)
  }

  var extra = Client(port, "operator {operator_token(0)}")
  extra.expect_line("welcome operator")
  var replaced = replace(edit clients[layout.telescopes], extra)
  _ = tasks.limit_waits(10s, () => replaced.wait_for("bye replaced"))
  for edit client in clients {
    for _ in 0..2 { _ = client.wait_for("tick ") }
  }
}

fn main() {
  port = settings.port("PORT") else panic("PORT isn't set")

  largest = tightest(port, 1000, 2048, max_files => {
    Layout { telescopes: telescope_count, operators: 1, max_files }
  })

  with_broker(port, largest.setup(), () => close_roof(port))
  with_broker(port, largest.setup(), () => secure_every_pier(port))
  high_roof = Layout { ..largest, roof_path_mm: 1815 }
  with_broker(port, high_roof.setup(), () => close_over_short_telescopes(port))
  with_broker(port, largest.setup(), () => close_behind_unread_answers(port))

  // Room grows by several places at a time as the limit on files rises, which can hide a miscount.
  // So here it's the ranch that grows, by one telescope at a time.
  for operators in 1..=2 {
    fullest = tightest(port, telescope_count, 1, telescopes => {
      Layout { telescopes, operators, max_files: 1024 }
    })

    with_broker(port, fullest.setup(), () => fill_exactly(port, fullest))
  }
}

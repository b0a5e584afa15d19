// An operator's lines count even if it hangs up without reading. That depends on how the system
// treats input on a connection that has been reset, so it's tried on real sockets.
import net
import settings
import tasks
import ./harness { Client, Setup, ann, desk, largest_ranch, nth_operator, with_broker }

// Sends it all in one write, and closes at once.
fn run_script(port: net.Port, text: Str) { net.connect("127.0.0.1", port).add(text.bytes) }

fn expect_closings<E>(port: net.Port, count: Int, request: fn() fails E) {
  var watcher = Client(port, desk), controller = Client(port, ann)
  _ = watcher.wait_for("tick ")
  _ = controller.wait_for("tick ")
  for _ in 0..count {
    request()
    id = watcher.wait_for("closing ")
    controller.expect_line("closing {id}")
    watcher.send("reopen {id}")
    watcher.expect_line("reopened {id}")
    _ = controller.wait_for("reopened {id}")
  }
}

fn close_by_script(port: net.Port) {
  expect_closings(port, 50, () => run_script(port, "{desk}\nclose\n"))
  expect_closings(port, 50, () => {
    var script = Client(port, desk)
    _ = script.wait_for("tick ")
    script.send("status\nstatus\nclose")
  })
}

fn answer_a_script_that_has_finished_sending(port: net.Port) {
  var watcher = Client(port, desk)
  hold = watcher.wait_for("hold ")
  var script = Client(port, "{desk}\nstatus\nclose")
  heard = script.finish().join("\n")
  id = watcher.wait_for("closing ")
  status = "status ann:disconnected bob:disconnected"
  if heard != "welcome operator\nhold {hold}\n{status}\nclosing {id}" { panic("got {heard}") }
}

fn release_by_script(port: net.Port) {
  var watcher = Client(port, desk), controller = Client(port, ann)
  controller.send("position {controller.wait_for("tick ")} altaz 5 5")
  watcher.send("secure bob {watcher.wait_for("tick ")}")
  watcher.expect_line("accepted bob")
  watcher.expect_line("secured bob")

  run_script(port, "{desk}\nrelease bob\n")
  watcher.expect_line("secured")
  watcher.send("close")
  _ = watcher.wait_for("closing ")
  for _ in 0..3 {
    controller.send("position {controller.wait_for("tick ")} altaz 5 5")
  }

  watcher.send("status")
  watcher.expect_line("status bob:disconnected")
}

fn stop_at_bad_lines(port: net.Port) {
  var watcher = Client(port, desk)
  tick = watcher.wait_for("tick ")
  run_script(port, "{desk}\nsecure ann {tick}\nsecure bob {tick}\nrelease ann\nbogus\nclose\n")
  run_script(port, "{desk}\nclose")
  run_script(port, "operator wrong-token-0123456789\nclose\n")
  _ = watcher.wait_for("secured bob")
  _ = tasks.sleep(1s)

  var latecomer = Client(port, desk)
  latecomer.expect_line("welcome operator")
  if not latecomer.wait_for("").starts_with("hold ") { panic("a closing began") }
  latecomer.expect_line("secured bob")
  watcher.send("status")
  watcher.expect_line("status ann:disconnected bob:secured")
}

// The answers come to 92 MB, so the broker is waiting to write when the script hangs up, and has
// yet to read the `close`.
fn close_behind_unread_answers(port: net.Port) {
  var script = Client(port, "{nth_operator(0)}\n{"status\n".repeat(2000)}close")
  _ = script.wait_for("status ")
  _ = tasks.sleep(500ms)
  script.hang_up()

  var watcher = Client(port, nth_operator(0))
  _ = tasks.limit_waits(30s, () => watcher.wait_for("closing "))
}

fn main() {
  port = settings.port("PORT") else panic("PORT isn't set")

  // The ticks would otherwise keep a client waiting forever for a line that was lost.
  tasks.limit_waits(50s, () => {
    with_broker(port, Setup {}, () => close_by_script(port))
    with_broker(port, Setup {}, () => answer_a_script_that_has_finished_sending(port))
    with_broker(port, Setup {}, () => release_by_script(port))
    with_broker(port, Setup {}, () => stop_at_bad_lines(port))
  })

  with_broker(port, largest_ranch(port).setup(), () => close_behind_unread_answers(port))
}

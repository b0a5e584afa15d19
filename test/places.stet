// The built broker keeps a place for each telescope and each operator, out of the 160 that 256 open
// files allow.
import net
import settings
import tasks
import ./harness { Client, Layout, Setup, expect_no_start, operator_token, token, with_broker }

const desk = "operator desk-token-0123456789"

// Reads up to the first tick.
fn sign_in(port: net.Port, line: Str) -> Client {
  var client = Client(port, line)
  greeting = client.wait_for("")
  if not greeting.starts_with("welcome ") { panic("got {greeting}, and not a welcome") }
  _ = client.wait_for("tick ")
  client
}

fn try_to_hold_every_place(port: net.Port) {
  var clients = List<Client>()
  for _ in 0..200 { clients.push(sign_in(port, desk)) }
  clients.push(sign_in(port, "telescope ann-token-0123456789"))
  clients[199].send("status")
  clients[199].expect_line("status ann:stale bob:disconnected")
}

fn share_what_is_left_over(port: net.Port) {
  var clients = List<Client>()
  for _ in 0..154 { clients.push(sign_in(port, desk)) }
  var first = clients.remove(0)
  first.expect_line("bye replaced")

  clients.push(sign_in(port, "telescope ann-token-0123456789"))
  clients.push(sign_in(port, "telescope bob-token-0123456789"))
  var rain = sign_in(port, "operator rain-token-0123456789")
  rain.send("close")
  id = rain.wait_for("closing ")
  for edit client in clients { client.expect_line("closing {id}") }

  clients.remove(70).hang_up()
  _ = tasks.sleep(1s)
  clients.push(sign_in(port, desk))
  rain.send("reopen {id}")
  rain.expect_line("reopened {id}")
  for edit client in clients {
    _ = client.wait_for("reopened {id}")
    for _ in 0..2 { _ = client.wait_for("tick ") }
  }
}

fn reconnect_to_a_full_ranch(port: net.Port) {
  var controllers = List<Client>(), operators = List<Client>()
  for i in 0..155 { controllers.push(sign_in(port, "telescope {token(i)}")) }
  operators.push(sign_in(port, "operator {operator_token(0)}"))

  // None of the old connections is closed, so the broker has to take their places back.
  for round in 0..20 {
    controllers.push(sign_in(port, "telescope {token(154)}"))
    controllers[154 + round].expect_line("bye replaced")
    operators.push(sign_in(port, "operator {operator_token(0)}"))
    operators[round].expect_line("bye replaced")
  }
}

fn ranch_of(telescopes: Size) -> Setup {
  Layout { telescopes, operators: 1, max_files: 256 }.setup()
}

// Whichever limit is too low, the error has the places that there are and the 1005 that are needed.
fn name_both_limits(port: net.Port) {
  shortages = [(2048, "32M", 819), (256, "64M", 160), (256, "32M", 160)]
  for (max_files, memory, places) in shortages {
    setup = Setup { ..ranch_of(1000), max_files, memory }
    expect_no_start(port, setup, [" {places} ", " 1005", "`ulimit -Hn`", "memory"])
  }

  with_broker(port, Setup { ..ranch_of(1000), max_files: 2048, memory: "64M" }, () => {})
}

fn main() {
  port = settings.port("PORT") else panic("PORT isn't set")
  two_operators = Setup { operator_tokens: "desk:desk-token-0123456789,rain:rain-token-0123456789" }

  // The ticks would otherwise keep a client waiting forever for a line that doesn't come.
  tasks.limit_waits(50s, () => {
    with_broker(port, Setup {}, () => try_to_hold_every_place(port))
    with_broker(port, two_operators, () => share_what_is_left_over(port))
    with_broker(port, ranch_of(155), () => reconnect_to_a_full_ranch(port))
  })

  expect_no_start(port, ranch_of(156), ["160", "161"])
  expect_no_start(port, Setup { operator_tokens: `{}` }, ["OPERATOR_TOKENS"])
  name_both_limits(port)
}

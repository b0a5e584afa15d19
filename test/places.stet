// The built broker keeps a place for each telescope and each operator. Most of these runs have the
// 160 that 256 open files allow.
import net
import settings
import tasks
import ./harness {
  Client, Layout, Setup, ann, bob, desk, expect_no_start, max_telescopes, nth_operator,
  nth_telescope, tightest, with_broker,
}

// Reads up to the first tick.
fn sign_in(port: net.Port, line: Str) -> Client {
  var client = Client(port, line)
  greeting = client.wait_for("")
  if not greeting.starts_with("welcome ") { panic("got {greeting}, and not a welcome") }
  _ = client.wait_for("tick ")
  client
}

fn try_to_hold_every_place(port: net.Port) {
  var clients = List<Client>()
  for _ in 0..200 { clients.push(sign_in(port, desk)) }
  clients.push(sign_in(port, ann))
  clients[199].send("status")
  clients[199].expect_line("status ann:stale bob:disconnected")
}

fn share_what_is_left_over(port: net.Port) {
  var clients = List<Client>()
  for _ in 0..154 { clients.push(sign_in(port, desk)) }
  var first = clients.remove(0)
  first.expect_line("bye replaced")

  clients.push(sign_in(port, ann))
  clients.push(sign_in(port, bob))
  var rain = sign_in(port, "operator rain-token-0123456789")
  rain.send("close")
  id = rain.wait_for("closing ")
  for edit client in clients { client.expect_line("closing {id}") }

  clients.remove(70).hang_up()
  _ = tasks.sleep(1s)
  clients.push(sign_in(port, desk))
  rain.send("reopen {id}")
  rain.expect_line("reopened {id}")
  for edit client in clients {
    _ = client.wait_for("reopened {id}")
    for _ in 0..2 { _ = client.wait_for("tick ") }
  }
}

fn reconnect_to_a_full_ranch(port: net.Port) {
  var controllers = List<Client>(), operators = List<Client>()
  for i in 0..155 { controllers.push(sign_in(port, nth_telescope(i))) }
  operators.push(sign_in(port, nth_operator(0)))

  // None of the old connections is closed, so the broker has to take their places back.
  for round in 0..20 {
    controllers.push(sign_in(port, nth_telescope(154)))
    controllers[154 + round].expect_line("bye replaced")
    operators.push(sign_in(port, nth_operator(0)))
    operators[round].expect_line("bye replaced")
  }
}

// Everyone can be signed in at once, and no place is left over for the telescope that was refused.
fn fill_exactly(port: net.Port, layout: Layout) {
  sign_ins = List.filled_by(layout.telescopes, i => nth_telescope(i))
    + List.filled_by(layout.operators, i => nth_operator(i))
  var clients = List<Client>()
  for sign_in in sign_ins {
    var client = Client(port, sign_in)
    _ = client.wait_for("welcome ")
    clients.push(client)
  }

  var extra = Client(port, nth_operator(0))
  extra.expect_line("welcome operator")
  var replaced = replace(edit clients[layout.telescopes], extra)
  _ = tasks.limit_waits(10s, () => replaced.wait_for("bye replaced"))
  for edit client in clients {
    for _ in 0..2 { _ = client.wait_for("tick ") }
  }
}

// Room grows by several places at a time as the limit on files rises, which can hide a miscount. So
// here it's the ranch that grows, by one telescope at a time.
fn fill_the_fullest_ranches(port: net.Port) {
  for operators in 1..=2 {
    fullest = tightest(port, max_telescopes, 1, telescopes => {
      Layout { telescopes, operators, max_files: 1024 }
    })

    with_broker(port, fullest.setup(), () => fill_exactly(port, fullest))
  }
}

fn ranch_of(telescopes: Size) -> Setup {
  Layout { telescopes, operators: 1, max_files: 256 }.setup()
}

// Whichever limit is too low, the error has the places that there are and the 1005 that are needed.
fn name_both_limits(port: net.Port) {
  shortages = [(2048, "32M", 819), (256, "64M", 160), (256, "32M", 160)]
  for (max_files, memory, places) in shortages {
    setup = Setup { ..ranch_of(1000), max_files, memory }
    expect_no_start(port, setup, [" {places} ", " 1005", "`ulimit -Hn`", "memory"])
  }

  with_broker(port, Setup { ..ranch_of(1000), max_files: 2048, memory: "64M" }, () => {})
}

fn main() {
  port = settings.port("PORT") else panic("PORT isn't set")
  two_operators = Setup { operator_tokens: "desk:desk-token-0123456789,rain:rain-token-0123456789" }

  // The ticks would otherwise keep a client waiting forever for a line that doesn't come.
  tasks.limit_waits(50s, () => {
    with_broker(port, Setup {}, () => try_to_hold_every_place(port))
    with_broker(port, two_operators, () => share_what_is_left_over(port))
    with_broker(port, ranch_of(155), () => reconnect_to_a_full_ranch(port))
  })

  fill_the_fullest_ranches(port)
  expect_no_start(port, ranch_of(156), ["160", "161"])
  expect_no_start(port, Setup { operator_tokens: `{}` }, ["OPERATOR_TOKENS"])
  name_both_limits(port)
}

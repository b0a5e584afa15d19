// Helpers for the tests that run the whole broker on a simulated network and clock.
import server/listener
import server/scenarios { close, write_bytes, write_bytes_until }
import ./main
import ./talk

// The roof's path starts at 1700 mm, and a position lasts for 5 seconds.
pub const ranch_file: Str = embed "../ranch.example.json"

// Where a telescope points, in the words of a `position` line.
pub data Pose { owner: Text, angles: Text }

pub const ann_up = Pose { owner: "ann", angles: "altaz 75 180" }
pub const ann_down = Pose { owner: "ann", angles: "altaz 5 180" }

// These reach 1783 mm and 1442 mm, and a wrong side or a wrong sign of the hour angle swaps them.
pub const bob_up = Pose { owner: "bob", angles: "equatorial -3 0 west" }
pub const bob_down = Pose { owner: "bob", angles: "equatorial -3 0 east" }

pub fn Pose.line(self, tick: Int) -> Text { "position {tick} {@angles}\n" }

// Those who may have a token. Rain only has one in the tests that need a second operator.
pub table Holder | role: Str   | welcome: Str | variable: Str {
  ann            | "telescope" | "ann"        | "TELESCOPE_TOKENS"
  bob            | "telescope" | "bob"        | "TELESCOPE_TOKENS"
  desk           | "operator"  | "operator"   | "OPERATOR_TOKENS"
  rain           | "operator"  | "operator"   | "OPERATOR_TOKENS"
}

pub fn token_of(name: Str) -> Text { "{name}-token-0123456789" }

pub fn token_list(names: [Str]) -> Text { names.map(name => "{name}:{token_of(name)}").join(",") }

pub const telescope_tokens: Text = token_list(["ann", "bob"])

// A name that isn't a Holder's is a telescope that the test has added.
pub fn sign_in_line(name: Str) -> Text {
  "{Holder.from_name(name)?.role else "telescope"} {token_of(name)}\n"
}

pub fn with_machine(ranch: Str, tokens: Str, autostart: Bool, scenario: fn()) {
  with_program(main.main, ranch, tokens, autostart, scenario)
}

pub fn with_program(
  program: concurrent fn() -> u8,
  ranch: Str,
  tokens: Str,
  autostart: Bool,
  scenario: fn(),
) {
  variables = ["TELESCOPE_TOKENS={tokens}", "OPERATOR_TOKENS={token_list(["desk"])}"]
  scenarios.run(
    program,
    autostart,
    settings: [variables[0], variables[1], "--listen", "127.0.0.1:8090", "--ranch", "ranch.json"],
    files: [("ranch.json", ranch)],
    scenario,
  )
}

pub fn with_server(scenario: fn()) { with_server_on(main.main, scenario) }

pub fn with_server_on(program: concurrent fn() -> u8, scenario: fn()) {
  with_program(program, ranch_file, telescope_tokens, true, scenario)
}

// The broker with no `keep_time`, as if that task were as late as it could be.
pub fn untimed_broker(options: listener.Options = talk.options) -> u8 {
  main.run(options, keeps_time: false) catch _ { return 2 }
  0
}

// Sends text on the named connection, which stays open, and returns what has arrived 100 ms later.
pub fn exchange(connection: Str, text: Str) -> Text {
  write_bytes(connection, text, 100ms).bytes().utf8_lossy()
}

pub fn without_ticks(text: Str) -> Text {
  text.lines().filter(line => not line.starts_with("tick ")).map(line => "{line}\n").join("")
}

pub fn send(connection: Str, text: Str) -> Text { without_ticks(exchange(connection, text)) }

// A new connection is told the current tick at once.
pub fn current_tick() -> Int {
  greeting = exchange("clock", sign_in_line("desk"))
  close("clock")
  greeting.lines().last()?.strip_prefix("tick ")?.to_int() else panic("no tick in {greeting}")
}

pub fn receive(connection: Str) -> Text { send(connection, "") }

pub fn sign_in(name: Str) -> Text { send(name, sign_in_line(name)) }

// Signs in with desk's token, whatever the connection is called.
pub fn sign_in_operator(connection: Str = "desk") -> Text { send(connection, sign_in_line("desk")) }

// Expects a welcome and a hold, and nothing else. Returns the hold's id.
pub fn expect_hold(name: Str, greeting: Str) -> Text {
  id = greeting.trim_prefix("welcome {name}\nhold ").trim()
  expect greeting == "welcome {name}\nhold {id}\n" and id.parse_digits(10) is not none
  id
}

pub fn sign_in_everyone() {
  for name in ["ann", "bob", "desk"] { _ = sign_in(name) }
}

pub fn with_everyone(scenario: fn()) { with_everyone_on(main.main, scenario) }

pub fn with_everyone_on(program: concurrent fn() -> u8, scenario: fn()) {
  with_server_on(program, () => {
    sign_in_everyone()
    scenario()
  })
}

// Asks to close, and returns the closing's id.
pub fn request_closing() -> Text {
  reply = send("desk", "close\n")
  reply.trim().strip_prefix("closing ") else panic("no closing in {reply}")
}

// Returns what else the connection heard meanwhile.
pub fn wait_for_tick(connection: Str, tick: Int) -> Text {
  line = "tick {tick}\n"
  heard = write_bytes_until(connection, "", 2s, reply => reply.contains(line))
  expect heard.contains(line)
  without_ticks(heard.bytes().utf8_lossy())
}

// These two return what the controller is told.
pub fn publish_at(tick: Int, pose: Pose) -> Text { send(pose.owner, pose.line(tick)) }

pub fn publish(pose: Pose) -> Text { publish_at(current_tick(), pose) }

// Each controller publishes its pose in each of these ticks, and is told nothing but the tick.
pub fn publish_during(first: Int, last: Int, poses: [Pose]) {
  for tick in first..=last {
    expect wait_for_tick(poses[0].owner, tick) == ""
    for pose in poses { expect publish_at(tick, pose) == "" }
  }
}

pub fn publish_in_next_tick(poses: [Pose]) {
  tick = current_tick() + 1
  publish_during(tick, tick, poses)
}

// The controllers publish, the operator asks to close, and each controller hears the warning.
// Returns the request's tick and the closing's id.
pub fn begin_closing(poses: [Pose]) -> (Int, Text) {
  t = current_tick() + 1
  publish_during(t, t, poses)
  id = request_closing()
  for pose in poses {
    deadline = if pose == ann_up { some(t + 21) } else if pose == bob_up { t + 46 } else { none }
    park = deadline.map(tick => "park {id} {tick}\n") else ""
    expect receive(pose.owner) == "closing {id}\n{park}"
  }

  (t, id)
}

// Runs `scenario` with the id of a closing that has just been given the all clear.
pub fn with_all_clear(scenario: fn(Str)) {
  with_everyone(() => {
    (t, id) = begin_closing([ann_down, bob_down])
    expect receive("desk") == ""  // Nobody is in the way, but nobody is known to have been warned.
    publish_during(t + 1, t + 1, [ann_down, bob_down])
    expect receive("desk") == "clear {id}\n"
    scenario(id)
  })
}

pub fn expect_goodbye(connection: Str, bytes: [u8], reason: Str) {
  reply = write_bytes(connection, bytes, 100ms)
  expect without_ticks(reply.bytes().utf8_lossy()) == "bye {reason}\n"
  expect reply.is_closed()
}

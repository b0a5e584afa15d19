// These tests run the real main on a simulated network and clock.
import server/scenarios { checkpoint, close, run_command, send_sigterm, write_bytes }

with scenarios

const ranch_file = `{"telescopes": [{"name": "ann"}, {"name": "bob"}]}`
const telescope_tokens = "ann:ann-token-0123456789,bob:bob-token-0123456789"
const operator_tokens = "desk:desk-token-0123456789"
const arguments = "--listen 127.0.0.1:8090 --ranch ranch.json"

fn with_machine(ranch: Str, tokens: Str, autostart: Bool, scenario: fn()) {
  variables = ["TELESCOPE_TOKENS={tokens}", "OPERATOR_TOKENS={operator_tokens}"]
  scenarios.run(
    main,
    autostart,
    settings: [variables[0], variables[1], "--listen", "127.0.0.1:8090", "--ranch", "ranch.json"],
    files: [("ranch.json", ranch)],
    scenario,
  )
}

fn with_server(scenario: fn()) { with_machine(ranch_file, telescope_tokens, true, scenario) }

// Sends text on the named connection, which stays open, and returns what has arrived 100 ms later.
fn send(connection: Str, text: Str) -> Text {
  write_bytes(connection, text, 100ms).bytes().utf8_lossy()
}

fn receive(connection: Str) -> Text { send(connection, "") }

fn sign_in(name: Str) -> Text { send(name, "telescope {name}-token-0123456789\n") }

fn sign_in_operator(connection: Str = "desk") -> Text {
  send(connection, "operator desk-token-0123456789\n")
}

fn expect_goodbye(connection: Str, text: Str, reason: Str) {
  reply = write_bytes(connection, text, 100ms)
  expect reply.bytes().utf8_lossy() == "bye {reason}\n"
  expect reply.is_closed()
}

fn expect_no_start(ranch: Str, tokens: Str, message: Str) {
  with_machine(ranch, tokens, false, () => {
    result = run_command(arguments)
    expect result.exit_code == 2
    expect result.stderr.contains(message)
  })
}

test "the operator sees which controllers are connected" {
  with_server(() => {
    expect sign_in_operator() == "welcome operator\n"
    expect send("desk", "status\n") == "status ann:disconnected bob:disconnected\n"
    expect sign_in("bob") == "welcome bob\n"
    expect send("desk", "status\n") == "status ann:disconnected bob:stale\n"
    close("bob")
    expect send("desk", "status\n") == "status ann:disconnected bob:disconnected\n"
  })
}

test "a token only signs in as what it was given for" {
  with_server(() => {
    expect_goodbye("a", "operator ann-token-0123456789\n", "bad-token")
    expect_goodbye("b", "telescope desk-token-0123456789\n", "bad-token")
    expect_goodbye("c", "telescope guess\n", "bad-token")
    expect_goodbye("d", "status\n", "bad-line")
    expect_goodbye("e", "x".repeat(300), "bad-line")
    _ = sign_in("ann")
    expect_goodbye("ann", "status\n", "bad-line")
  })
}

test "a controller's new connection replaces its old one" {
  with_server(() => {
    _ = sign_in("ann")
    expect send("ann again", "telescope ann-token-0123456789\n") == "welcome ann\n"
    expect_goodbye("ann", "", "replaced")
    _ = sign_in_operator()
    expect send("desk", "status\n") == "status ann:stale bob:disconnected\n"
  })
}

test "a shutdown says goodbye, and doesn't wait for idle clients" {
  with_server(() => {
    _ = sign_in("ann")
    since = checkpoint()
    send_sigterm()
    expect since.exit_codes() == [0]
    expect checkpoint().at - since.at < 1000
    expect receive("ann") == "bye shutdown\n"
  })
}

test "the broker doesn't start with a ranch file that could hide a telescope" {
  (ranch, message) = each(
    (copy `{"telescopes": []}`, "1 to 1000 telescopes"),
    (ranch_file.replace("bob", "ann"), "two telescopes named"),
    (ranch_file.replace("bob", "b b"), "lower-case letters"),
  )
  expect_no_start(ranch, telescope_tokens, message)
}

test "the broker doesn't start unless the tokens match the telescopes" {
  (tokens, message) = each(
    (telescope_tokens.replace("bob:", "ann:"), "no token for"),
    (telescope_tokens + ",cy:cy-token-0123456789", "isn't in the ranch file"),
    (telescope_tokens.replace("bob-", "desk-"), "the same token"),
  )
  expect_no_start(ranch_file, tokens, message)
}

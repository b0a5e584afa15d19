// These tests start the real main with different lists of tokens.
import server/scenarios { checkpoint, start }
import ./clients { ranch_file, send, telescope_tokens, with_machine }

with scenarios

// The list's first tokens are good, so that the one under test isn't the only one.
table Holder | variable: Str      | role: Str   | welcome: Str | others: Str {
  ann        | "TELESCOPE_TOKENS" | "telescope" | "ann"        | "bob:bob-token-0123456789"
  desk       | "OPERATOR_TOKENS"  | "operator"  | "operator"   | "relief:relief-token-0123456789"
}

fn expect_no_start(holder: Holder, list: Str, secrets: [Str]) {
  with_machine(ranch_file, telescope_tokens, false, () => {
    since = checkpoint()
    start(["{holder.variable}={list}"])
    expect since.exit_codes() == [2]
    expect since.log_lines().any(line => line.starts_with("error: {holder.variable}"))
    for secret in secrets { expect since.places_reached(secret) == [] }
  })
}

fn expect_sign_in(holder: Holder, list: Str, token: Str) {
  with_machine(ranch_file, telescope_tokens, false, () => {
    start(["{holder.variable}={list}"])
    expect send("client", "{holder.role} {token}\n") == "welcome {holder.welcome}\n"
  })
}

test "the broker doesn't start with a token that could be guessed or can't sign in" {
  holder = each(Holder.all)
  token = each("4821", "z".repeat(15), "z".repeat(247), "zzzzzzzzzzz zzzzzzzzzz")
  expect_no_start(holder, "{holder.others},{holder.name}:{token}", ["4821", "zzzz", "0123456789"])
}

test "the shortest and the longest tokens sign in" {
  holder = each(Holder.all)
  token = "z".repeat(each(16, 246))
  expect_sign_in(holder, "{holder.others},{holder.name}:{token}", token)
}

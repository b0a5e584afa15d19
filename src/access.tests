// These tests start the real main with different lists of tokens.
import json
import server/scenarios { checkpoint, start }
import ./clients { expect_hold, ranch_file, send, telescope_tokens, with_machine }

with scenarios

// The list's first tokens are good, so that the one under test isn't the only one.
table Holder | variable: Str      | role: Str   | welcome: Str | others: Str {
  ann        | "TELESCOPE_TOKENS" | "telescope" | "ann"        | "bob:bob-token-0123456789"
  desk       | "OPERATOR_TOKENS"  | "operator"  | "operator"   | "relief:relief-token-0123456789"
}

fn expect_no_start(holder: Holder, list: Str, secrets: [Str]) {
  with_machine(ranch_file, telescope_tokens, false, () => {
    since = checkpoint()
    start(["{holder.variable}={list}"])
    expect since.exit_codes() == [2]
    expect since.log_lines().any(line => line.starts_with("error: {holder.variable}"))
    for secret in secrets { expect since.places_reached(secret) == [] }
  })
}

fn expect_sign_in(holder: Holder, list: Str, token: Str) {
  with_machine(ranch_file, telescope_tokens, false, () => {
    start(["{holder.variable}={list}"])
    _ = expect_hold(holder.welcome, send("client", "{holder.role} {token}\n"))
  })
}

test "the broker doesn't start with a token that could be guessed or can't sign in" {
  holder = each(Holder.all)
  token = each("4821", "z".repeat(15), "z".repeat(247), "zzzzzzzzzzz zzzzzzzzzz")
  expect_no_start(holder, "{holder.others},{holder.name}:{token}", ["4821", "zzzz", "0123456789"])
}

test "the broker doesn't start with no operator" {
  with_machine(ranch_file, telescope_tokens, false, () => {
    since = checkpoint()
    start([`OPERATOR_TOKENS={}`])
    expect since.exit_codes() == [2]
    expect since.places_reached("OPERATOR_TOKENS needs at least one operator") == [:log]
    expect since.places_reached("listening on") == []
  })
}

test "the broker doesn't start if nobody could sign in to a role, however the list is written" {
  expect_no_start(each(Holder.all), each("", " ", ",", `{}`, " \{\n} ", "[]", "null"), [])
}

test "the shortest and the longest tokens sign in" {
  holder = each(Holder.all)
  token = "z".repeat(each(16, 246))
  expect_sign_in(holder, "{holder.others},{holder.name}:{token}", token)
}

type Form = pairs | object
type Slot = Int where 0 <= it <= 2
type Letters = Int where 0 <= it <= 260

// What a token may have among its letters.
table Oddity | text: Str | is_space: Bool | needs_object: Bool {
  nothing    | ""        | false          | false
  space      | " "       | true           | false
  tab        | "\t"      | true           | false
  line_feed  | "\n"      | true           | false
  colon      | ":"       | false          | false
  accent     | "é"       | false          | false  // It has two bytes.
  backslash  | "\\"      | false          | false
  comma      | ","       | false          | true
  quote      | "\""      | false          | true
}

// The holder has a good token too, which mustn't excuse a bad one.
fn expect_rule(holder: Holder, form: Form, slot: Slot, before: Size, oddity: Oddity, after: Size) {
  token = "z".repeat(before) + oddity.text + "z".repeat(after)
  (other, other_token) = holder.others.cut(':')
  var entries: List<(Text, Text)> = [
    (other, other_token else panic("it's a pair")),
    (holder.name, "spare-token-0123456789"),
  ]

  entries.insert(slot, (holder.name, token))
  list = if form is :object or oddity.needs_object {
    " " + json.pretty(json.encode(Map.of(entries, ((name, secret)) => (secret, name))))
  } else {
    entries.map(((name, secret)) => "{name}:{secret}").join(",")
  }

  if 16 <= token.size <= 246 and not oddity.is_space {
    expect_sign_in(holder, list, token)
  } else {
    expect_no_start(holder, list, ["zzz", "0123456789"])
  }
}

test "the broker starts just when every token is long enough and can sign in" (
  holder: Holder,
  form: Form,
  slot: Slot,
  before: Letters,
  oddity: Oddity,
  after: Letters,
) {
  expect_rule(holder, form, slot, before, oddity, after)
}

test "a token's size is counted in bytes, however its list is written" {
  oddity = each(Oddity.all)
  after = each(15, 16, 246, 247) - 8 - oddity.text.size
  expect_rule(:ann, each(Form.all), 1, 8, oddity, after)
}

test "a list whose names and tokens were swapped isn't shown" {
  holder = each(Holder.all)
  secrets = ["zzzz", "0123456789"]
  expect_no_start(holder, "{holder.others},{"z".repeat(32)}:{holder.name}", secrets)
}

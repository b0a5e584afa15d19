// These tests start the real main with different lists of tokens.
import json
import server/scenarios { checkpoint, start }
import ./clients { Holder, expect_hold, ranch_file, send, telescope_tokens, token_of, with_machine }

with scenarios

// A good entry for someone else in the holder's list, so that the token under test isn't alone.
fn other_entry(holder: Holder) -> (Text, Text) {
  other = Holder.all.first_where(each => each != holder and each.role == holder.role)
    else panic("each role has two holders")
  (other.name, token_of(other.name))
}

fn as_pairs(entries: [(Text, Text)]) -> Text {
  entries.map(((name, secret)) => "{name}:{secret}").join(",")
}

fn list_with(holder: Holder, name: Str, secret: Str) -> Text {
  as_pairs([other_entry(holder), (name, secret)])
}

fn expect_no_start(holder: Holder, list: Str, secrets: [Str]) {
  with_machine(ranch_file, telescope_tokens, false, () => {
    since = checkpoint()
    start(["{holder.variable}={list}"])
    expect since.exit_codes() == [2]
    expect since.log_lines().any(line => line.starts_with("error: {holder.variable}"))
    for secret in secrets { expect since.places_reached(secret) == [] }
  })
}

fn expect_sign_in(holder: Holder, list: Str, token: Str) {
  with_machine(ranch_file, telescope_tokens, false, () => {
    start(["{holder.variable}={list}"])
    _ = expect_hold(holder.welcome, send("client", "{holder.role} {token}\n"))
  })
}

test "the broker doesn't start with a token that could be guessed or can't sign in" {
  holder = each(Holder.all)
  token = each("4821", "z".repeat(15), "z".repeat(247), "zzzzzzzzzzz zzzzzzzzzz")
  expect_no_start(holder, list_with(holder, holder.name, token), ["4821", "zzzz", "0123456789"])
}

test "the broker doesn't start with no operator" {
  with_machine(ranch_file, telescope_tokens, false, () => {
    since = checkpoint()
    start([`OPERATOR_TOKENS={}`])
    expect since.exit_codes() == [2]
    expect since.places_reached("OPERATOR_TOKENS needs at least one operator") == [:log]
    expect since.places_reached("listening on") == []
  })
}

test "the broker doesn't start if nobody could sign in to a role, however the list is written" {
  expect_no_start(each(Holder.all), each("", " ", ",", `{}`, " \{\n} ", "[]", "null"), [])
}

test "the shortest and the longest tokens sign in" {
  holder = each(Holder.all)
  token = "z".repeat(each(16, 246))
  expect_sign_in(holder, list_with(holder, holder.name, token), token)
}

type Form = pairs | object
type Slot = Int where 0 <= it <= 2
type Letters = Int where 0 <= it <= 260

// What a token may have among its letters.
table Oddity | text: Str | is_space: Bool | needs_object: Bool {
  nothing    | ""        | false          | false
  space      | " "       | true           | false
  tab        | "\t"      | true           | false
  line_feed  | "\n"      | true           | false
  colon      | ":"       | false          | false
  accent     | "é"       | false          | false  // It has two bytes.
  backslash  | "\\"      | false          | false
  comma      | ","       | false          | true
  quote      | "\""      | false          | true
}

// The holder has a good token too, which mustn't excuse a bad one.
fn expect_rule(holder: Holder, form: Form, slot: Slot, before: Size, oddity: Oddity, after: Size) {
  token = "z".repeat(before) + oddity.text + "z".repeat(after)
  var entries: List<(Text, Text)> = [other_entry(holder), (holder.name, token_of("spare"))]
  entries.insert(slot, (holder.name, token))
  list = if form is :object or oddity.needs_object {
    " " + json.pretty(json.encode(Map.of(entries, ((name, secret)) => (secret, name))))
  } else {
    as_pairs(entries)
  }

  if 16 <= token.size <= 246 and not oddity.is_space {
    expect_sign_in(holder, list, token)
  } else {
    expect_no_start(holder, list, ["zzz", "0123456789"])
  }
}

test "the broker starts just when every token is long enough and can sign in" (
  holder: Holder,
  form: Form,
  slot: Slot,
  before: Letters,
  oddity: Oddity,
  after: Letters,
) {
  expect_rule(holder, form, slot, before, oddity, after)
}

test "a token's size is counted in bytes, however its list is written" {
  oddity = each(Oddity.all)
  after = each(15, 16, 246, 247) - 8 - oddity.text.size
  expect_rule(:ann, each(Form.all), 1, 8, oddity, after)
}

test "a list whose names and tokens were swapped isn't shown" {
  holder = each(Holder.all)
  secrets = ["zzzz", "0123456789"]
  expect_no_start(holder, list_with(holder, "z".repeat(32), holder.name), secrets)
}

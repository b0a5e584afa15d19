// Which ranch files and lists of tokens the broker starts with, and how it refuses the others.
import json
import server/scenarios { checkpoint, run_command, start }
import ./clients {
  Holder, expect_hold, ranch_file, send, sign_in, telescope_tokens, token_of, with_machine,
  with_server,
}

with scenarios

// The broker has to exit with 2 before it listens, with an error that has `message` and no token.
fn expect_no_start(
  message: Str,
  ranch: Str = ranch_file,
  settings: [Text] = [],
  secrets: [Str] = [],
) {
  with_machine(ranch, telescope_tokens, false, () => {
    since = checkpoint()
    start(settings)
    expect since.exit_codes() == [2] and since.output() == ""
    expect since.log_lines().any(line => line.starts_with("error: ") and line.contains(message))
    for secret in secrets { expect since.places_reached(secret) == [] }
    for text in ["0123456789", "listening on"] { expect since.places_reached(text) == [] }
  })
}

test "the broker doesn't start with a ranch file that could hide a telescope" {
  (ranch, message) = each(
    (ranch_file.cut('[').0 + "[]}", "1 to 1000 telescopes"),
    (ranch_file.replace(`"tube_offset_mm": 300,`, ""), "tube_offset_mm"),
    (ranch_file.replace("800", "-800"), "front_mm"),
    (ranch_file.replace("bob", "ann"), "two telescopes named"),
    (ranch_file.replace("bob", "b b"), "lower-case letters"),
    (ranch_file.replace("bob", "b:b"), "lower-case letters"),
    (ranch_file.replace("bob", `b\nclear`), "lower-case letters"),
  )
  expect_no_start(message, ranch)
}

test "the broker doesn't start with a time or a latitude that's out of range" {
  (field, usual, wrong) = each(
    ("max_position_age_seconds", "5", "1"),
    ("max_position_age_seconds", "5", "61"),
    ("park_seconds", "20", "0"),
    ("park_seconds", "20", "3601"),
    ("latitude", "31.5", "90.5"),
    ("latitude", "31.5", "-90.5"),
  )
  ranch = ranch_file.replace("{field}\": {usual}", "{field}\": {wrong}")
  expect_no_start(field, ranch)
}

test "the broker starts at either pole" {
  ranch = ranch_file.replace("31.5", each("90", "-90"))
  with_machine(ranch, telescope_tokens, true, () => { _ = expect_hold("ann", sign_in("ann")) })
}

test "a second broker on the same port exits with 1" {
  arguments = "--listen 127.0.0.1:8090 --ranch ranch.json"
  with_server(() => expect run_command(arguments).exit_code == 1)
}

test "the broker doesn't start unless the tokens match the telescopes" {
  (tokens, message) = each(
    (telescope_tokens.replace("bob:", "ann:"), "no token for"),
    (telescope_tokens + ",cy:{token_of("cy")}", "isn't in the ranch file"),
    (telescope_tokens.replace("bob-", "desk-"), "the same token"),
    (telescope_tokens.replace("bob-", "ann-"), "TELESCOPE_TOKENS"),
  )
  expect_no_start(message, settings: ["TELESCOPE_TOKENS={tokens}"])
}

// A good entry for someone else in the holder's list, so that the token under test isn't alone.
fn other_entry(holder: Holder) -> (Text, Text) {
  other = Holder.all.first_where(each => each != holder and each.role == holder.role)
    else panic("each role has two holders")
  (other.name, token_of(other.name))
}

fn as_pairs(entries: [(Text, Text)]) -> Text {
  entries.map(((name, secret)) => "{name}:{secret}").join(",")
}

fn list_with(holder: Holder, name: Str, secret: Str) -> Text {
  as_pairs([other_entry(holder), (name, secret)])
}

fn expect_list_refused(holder: Holder, list: Str, secrets: [Str]) {
  expect_no_start(
    "error: {holder.variable}",
    settings: ["{holder.variable}={list}"],
    secrets: secrets,
  )
}

fn expect_sign_in(holder: Holder, list: Str, token: Str) {
  with_machine(ranch_file, telescope_tokens, false, () => {
    start(["{holder.variable}={list}"])
    _ = expect_hold(holder.welcome, send("client", "{holder.role} {token}\n"))
  })
}

test "the broker doesn't start with a token that could be guessed or can't sign in" {
  holder = each(Holder.all)
  token = each("4821", "z".repeat(15), "z".repeat(247), "zzzzzzzzzzz zzzzzzzzzz")
  expect_list_refused(holder, list_with(holder, holder.name, token), ["4821", "zzzz"])
}

test "the broker doesn't start with no operator" {
  expect_no_start("OPERATOR_TOKENS needs at least one operator", settings: [`OPERATOR_TOKENS={}`])
}

test "the broker doesn't start if nobody could sign in to a role, however the list is written" {
  expect_list_refused(each(Holder.all), each("", " ", ",", `{}`, " \{\n} ", "[]", "null"), [])
}

test "the shortest and the longest tokens sign in" {
  holder = each(Holder.all)
  token = "z".repeat(each(16, 246))
  expect_sign_in(holder, list_with(holder, holder.name, token), token)
}

type Form = pairs | object
type Slot = Int where 0 <= it <= 2
type Letters = Int where 0 <= it <= 260

// What a token may have among its letters.
table Oddity | text: Str | is_space: Bool | needs_object: Bool {
  nothing    | ""        | false          | false
  space      | " "       | true           | false
  tab        | "\t"      | true           | false
  line_feed  | "\n"      | true           | false
  colon      | ":"       | false          | false
  accent     | "é"       | false          | false  // It has two bytes.
  backslash  | "\\"      | false          | false
  comma      | ","       | false          | true
  quote      | "\""      | false          | true
}

// The holder has a good token too, which mustn't excuse a bad one.
fn expect_rule(holder: Holder, form: Form, slot: Slot, before: Size, oddity: Oddity, after: Size) {
  token = "z".repeat(before) + oddity.text + "z".repeat(after)
  var entries: List<(Text, Text)> = [other_entry(holder), (holder.name, token_of("spare"))]
  entries.insert(slot, (holder.name, token))
  list = if form is :object or oddity.needs_object {
    " " + json.pretty(json.encode(Map.of(entries, ((name, secret)) => (secret, name))))
  } else {
    as_pairs(entries)
  }

  if 16 <= token.size <= 246 and not oddity.is_space {
    expect_sign_in(holder, list, token)
  } else {
    expect_list_refused(holder, list, ["zzz"])
  }
}

test "the broker starts just when every token is long enough and can sign in" (
  holder: Holder,
  form: Form,
  slot: Slot,
  before: Letters,
  oddity: Oddity,
  after: Letters,
) {
  expect_rule(holder, form, slot, before, oddity, after)
}

test "a token's size is counted in bytes, however its list is written" {
  oddity = each(Oddity.all)
  after = each(15, 16, 246, 247) - 8 - oddity.text.size
  expect_rule(:ann, each(Form.all), 1, 8, oddity, after)
}

test "a list whose names and tokens were swapped isn't shown" {
  holder = each(Holder.all)
  expect_list_refused(holder, list_with(holder, "z".repeat(32), holder.name), ["zzzz"])
}

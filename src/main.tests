// These tests run the real main on a simulated network and clock.
import server/scenarios { checkpoint, close, run_command, start }
import ./clients {
  ann_down, expect_goodbye, expect_hold, ranch_file, send, sign_in, sign_in_operator,
  telescope_tokens, token_list, token_of, with_machine, with_server,
}

with scenarios

const arguments = "--listen 127.0.0.1:8090 --ranch ranch.json"

fn expect_no_start(ranch: Str, tokens: Str, message: Str) {
  with_machine(ranch, tokens, false, () => {
    result = run_command(arguments)
    expect result.exit_code == 2
    expect result.stderr.contains(message)
    expect not result.stderr.contains("token-0123456789")
  })
}

fn expect_refusal(line: Str, reason: Str) {
  expect_goodbye("stranger", "{line}\n", reason)
  close("stranger")
}

test "a token only signs in as what it was given for" {
  with_server(() => {
    expect_goodbye("a", "operator {token_of("ann")}\n", "bad-token")
    expect_goodbye("b", "telescope {token_of("desk")}\n", "bad-token")
    expect_goodbye("c", "telescope guess\n", "bad-token")
    expect_goodbye("d", "status\n", "bad-line")
    expect_goodbye("e", "x".repeat(300), "bad-line")
    _ = sign_in("ann")
    expect_goodbye("ann", "close\n", "bad-line")
    _ = sign_in("bob")
    expect_goodbye("bob", "status\n", "bad-line")
    _ = sign_in_operator()
    expect_goodbye("desk", ann_down.line(0), "bad-line")
  })
}

test "a telescope that's named `operator` is still only a telescope" {
  tokens = token_list(["operator", "bob"])
  with_machine(ranch_file.replace("ann", "operator"), tokens, true, () => {
    _ = sign_in_operator()
    _ = expect_hold("operator", sign_in("operator"))
    expect send("desk", "status\n") == "status operator:stale bob:disconnected\n"
    expect_goodbye("operator", "close\n", "bad-line")
    expect send("desk", "status\n") == "status operator:disconnected bob:disconnected\n"
  })
}

test "a refusal says nothing about the tokens, and no token is logged" {
  guesses = ["ann-token-012345678", "ann-token-01234567890", "ANN-TOKEN-0123456789", "ann"]
  with_server(() => {
    since = checkpoint()

    // The first guesses are near misses only until the tokens change.
    for tokens in [telescope_tokens, "ann:first-other-secret,bob:second-other-secret"] {
      start(["TELESCOPE_TOKENS={tokens}"])
      for guess in guesses { expect_refusal("telescope {guess}", "bad-token") }
      expect_refusal("operator {token_of("ann")}", "bad-token")
      expect_refusal("telescope {token_of("desk")}", "bad-token")
      expect_refusal("telescope ann {token_of("ann")}", "bad-line")
    }

    _ = expect_hold("ann", send("ann", "telescope first-other-secret\n"))
    expect since.places_reached("listening on") == [:log]
    for secret in ["token-012345678", "other-secret"] { expect since.places_reached(secret) == [] }
  })
}

test "the broker doesn't start with a ranch file that could hide a telescope" {
  (ranch, message) = each(
    (ranch_file.cut('[').0 + "[]}", "1 to 1000 telescopes"),
    (ranch_file.replace(`"tube_offset_mm": 300,`, ""), "tube_offset_mm"),
    (ranch_file.replace("800", "-800"), "front_mm"),
    (ranch_file.replace("bob", "ann"), "two telescopes named"),
    (ranch_file.replace("bob", "b b"), "lower-case letters"),
    (ranch_file.replace("bob", "b:b"), "lower-case letters"),
    (ranch_file.replace("bob", `b\nclear`), "lower-case letters"),
  )
  expect_no_start(ranch, telescope_tokens, message)
}

test "the broker doesn't start with a time or a latitude that's out of range" {
  (field, usual, wrong) = each(
    ("max_position_age_seconds", "5", "1"),
    ("max_position_age_seconds", "5", "61"),
    ("park_seconds", "20", "0"),
    ("park_seconds", "20", "3601"),
    ("latitude", "31.5", "90.5"),
    ("latitude", "31.5", "-90.5"),
  )
  ranch = ranch_file.replace("{field}\": {usual}", "{field}\": {wrong}")
  expect_no_start(ranch, telescope_tokens, field)
}

test "the broker starts at either pole" {
  ranch = ranch_file.replace("31.5", each("90", "-90"))
  with_machine(ranch, telescope_tokens, true, () => { _ = expect_hold("ann", sign_in("ann")) })
}

test "a second broker on the same port exits with 1" {
  with_server(() => expect run_command(arguments).exit_code == 1)
}

test "the broker doesn't start unless the tokens match the telescopes" {
  (tokens, message) = each(
    (telescope_tokens.replace("bob:", "ann:"), "no token for"),
    (telescope_tokens + ",cy:{token_of("cy")}", "isn't in the ranch file"),
    (telescope_tokens.replace("bob-", "desk-"), "the same token"),
    (telescope_tokens.replace("bob-", "ann-"), "TELESCOPE_TOKENS"),
  )
  expect_no_start(ranch_file, tokens, message)
}

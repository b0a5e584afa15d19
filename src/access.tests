// Who may sign in to the whole broker, and what a stranger learns from trying.
import server/scenarios { checkpoint, close, start }
import ./clients {
  ann_down, expect_goodbye, expect_hold, ranch_file, send, sign_in, sign_in_operator,
  telescope_tokens, token_list, token_of, with_machine, with_server,
}

with scenarios

fn expect_refusal(line: Str, reason: Str) {
  expect_goodbye("stranger", "{line}\n", reason)
  close("stranger")
}

test "a token only signs in as what it was given for" {
  with_server(() => {
    expect_goodbye("a", "operator {token_of("ann")}\n", "bad-token")
    expect_goodbye("b", "telescope {token_of("desk")}\n", "bad-token")
    expect_goodbye("c", "telescope guess\n", "bad-token")
    expect_goodbye("d", "status\n", "bad-line")
    expect_goodbye("e", "x".repeat(300), "bad-line")
    _ = sign_in("ann")
    expect_goodbye("ann", "close\n", "bad-line")
    _ = sign_in("bob")
    expect_goodbye("bob", "status\n", "bad-line")
    _ = sign_in_operator()
    expect_goodbye("desk", ann_down.line(0), "bad-line")
  })
}

test "a telescope that's named `operator` is still only a telescope" {
  tokens = token_list(["operator", "bob"])
  with_machine(ranch_file.replace("ann", "operator"), tokens, true, () => {
    _ = sign_in_operator()
    _ = expect_hold("operator", sign_in("operator"))
    expect send("desk", "status\n") == "status operator:stale bob:disconnected\n"
    expect_goodbye("operator", "close\n", "bad-line")
    expect send("desk", "status\n") == "status operator:disconnected bob:disconnected\n"
  })
}

test "a refusal says nothing about the tokens, and no token is logged" {
  guesses = ["ann-token-012345678", "ann-token-01234567890", "ANN-TOKEN-0123456789", "ann"]
  with_server(() => {
    since = checkpoint()

    // The first guesses are near misses only until the tokens change.
    for tokens in [telescope_tokens, "ann:first-other-secret,bob:second-other-secret"] {
      start(["TELESCOPE_TOKENS={tokens}"])
      for guess in guesses { expect_refusal("telescope {guess}", "bad-token") }
      expect_refusal("operator {token_of("ann")}", "bad-token")
      expect_refusal("telescope {token_of("desk")}", "bad-token")
      expect_refusal("telescope ann {token_of("ann")}", "bad-line")
    }

    _ = expect_hold("ann", send("ann", "telescope first-other-secret\n"))
    expect since.places_reached("listening on") == [:log]
    for secret in ["token-012345678", "other-secret"] { expect since.places_reached(secret) == [] }
  })
}

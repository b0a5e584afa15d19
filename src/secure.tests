// These tests have an operator secure piers that are out of service, through the whole broker.
import tasks
import server/scenarios { close, kill, start, wait }
import ./clients {
  current_tick, exchange, expect_goodbye, expect_hold, receive, send, sign_in, sign_in_operator,
  wait_for_tick, with_server,
}

with scenarios

const bob_high = "equatorial -3 0 west"

// Waits for each of these ticks, and has the controller publish the pose in it.
fn publish_during(first: Int, last: Int, name: Str, pose: Str) {
  for tick in first..=last {
    expect wait_for_tick(name, tick) == ""
    expect send(name, "position {tick} {pose}\n") == ""
  }
}

test "a pier is only secured by a check that began after its controller had gone" {
  with_server(() => {
    t = current_tick() + 3
    _ = sign_in_operator()
    _ = sign_in("bob")
    publish_during(t - 2, t, "bob", bob_high)
    expect send("desk", "secure bob {t}\n") == "refused bob connected\n"
    expect send("desk", "secure bob {t + 1}\n") == "refused bob future-tick\n"
    expect send("desk", "secure bob 0\n") == "refused bob connected\n"
    close("bob")

    expect wait_for_tick("desk", t + 2) == ""
    expect send("desk", "secure bob {t}\n") == "refused bob stale\n"
    expect send("desk", "secure bob {t + 100}\n") == "refused bob future-tick\n"
    expect send("desk", "secure bob {t + 1}\n") == "accepted bob\nsecured bob\n"
    expect send("desk", "secure bob {t}\n") == "refused bob stale\n"
    expect send("desk", "status\n") == "status ann:disconnected bob:secured\n"
    for line in ["secure cat {t}\n", "secure cat {t + 100}\n", "release cat\n"] {
      expect send("desk", line) == "refused cat unknown\n"
    }

    expect_goodbye("desk", "secure bob\n", "bad-line")
    _ = sign_in_operator("relief")
    expect_goodbye("relief", "release Bob\n", "bad-line")
    _ = sign_in("ann")
    expect_goodbye("ann", "release bob\n", "bad-line")
    _ = sign_in_operator("late")
    expect send("late", "status\n") == "status ann:disconnected bob:secured\n"
  })
}

test "a controller can't secure a pier" {
  with_server(() => {
    _ = sign_in("ann")
    expect_goodbye("ann", "secure bob {current_tick()}\n", "bad-line")
    _ = sign_in_operator()
    expect send("desk", "status\n") == "status ann:disconnected bob:disconnected\n"
  })
}

test "a release or a brief sign-in spoils a check that's under way, of that pier alone" {
  is_release = each(true, false)
  with_server(() => {
    t = current_tick()
    _ = sign_in_operator()
    expect wait_for_tick("desk", t + 1) == ""
    if is_release {
      expect send("desk", "release bob\n") == "accepted bob\n"
    } else {
      _ = sign_in("bob")
      close("bob")
    }

    // A check may take any time.
    wait(10m)
    for tick in [t, t + 1] {
      expect send("desk", "secure bob {tick}\n") == "refused bob stale\n"
    }

    expect send("desk", "secure bob {t + 2}\n") == "accepted bob\nsecured bob\n"
    expect send("desk", "secure ann {t}\n") == "accepted ann\nsecured ann bob\n"
  })
}

test "a restart ends an operator's word, and the old line can't renew it" {
  with_server(() => {
    t = current_tick()
    _ = sign_in_operator()
    expect send("desk", "secure bob {t}\n") == "accepted bob\nsecured bob\n"
    kill()
    close("desk")
    start([])

    first = current_tick()
    _ = expect_hold("operator", sign_in_operator())
    expect send("desk", "status\n") == "status ann:disconnected bob:disconnected\n"
    expect send("desk", "secure bob {t}\n")
      == if t > first { "refused bob future-tick\n" } else { "refused bob stale\n" }
    expect send("desk", "secure bob {first - 1}\n") == "refused bob stale\n"
    expect send("desk", "secure bob {first}\n") == "accepted bob\nsecured bob\n"
  })
}

test "every operator is told the secured piers, and no controller is" {
  with_server(() => {
    t = current_tick()
    hold = expect_hold("operator", sign_in_operator())
    _ = sign_in("ann")
    expect send("desk", "secure bob {t}\n") == "accepted bob\nsecured bob\n"
    expect send("desk", "secure bob {t}\n") == "accepted bob\n"
    close("desk")
    expect exchange("relief", "operator desk-token-0123456789\n")
      == "welcome operator\nhold {hold}\nsecured bob\ntick {t}\n"
    expect receive("ann") == ""

    _ = sign_in_operator()
    expect send("desk", "release bob\n") == "accepted bob\nsecured\n"
    expect receive("relief") == "secured\n"
    expect send("desk", "release bob\n") == "accepted bob\n"
    expect receive("relief") == "" and receive("ann") == ""
  })
}

test "an operator that only listens hears each change in another's burst of lines" {
  with_server(() => {
    t = current_tick()
    for desk in ["desk", "watcher"] { _ = sign_in_operator(desk) }
    expect send("desk", "secure bob {t}\nsecure ann {t}\nrelease bob\nrelease ann\n")
      == "accepted bob\nsecured bob\naccepted ann\nsecured ann bob\n"
        + "accepted bob\nsecured ann\naccepted ann\nsecured\n"
    expect receive("watcher") == "secured bob\nsecured ann bob\nsecured ann\nsecured\n"
  })
}

test "a pier ends up not secured if a release or a sign-in races the operator's word" {
  (rival, rival_line, reason) = each(
    ("relief", "release bob\n", "disconnected"),
    ("bob", "telescope bob-token-0123456789\n", "stale"),
  )
  with_server(() => {
    t = current_tick()
    for desk in ["desk", "relief", "watcher"] { _ = sign_in_operator(desk) }
    lines = [("desk", "secure bob {t}\n"), (rival, rival_line)]
    _ = simulate(only: [], () => tasks.map(lines, ((name, line)) => send(name, line)))

    // If the word came first, it was true, and must have been withdrawn.
    heard = receive("watcher")
    expect heard == "" or heard == "secured bob\nsecured\n"
    expect send("watcher", "status\n") == "status ann:disconnected bob:{reason}\n"
  })
}

// These tests have an operator secure piers that are out of service, through the whole broker.
import tasks
import server/scenarios { close, kill, start, wait }
import ./clients {
  Pose, ann_down, ann_up, bob_down, bob_up, current_tick, exchange, expect_goodbye, expect_hold,
  publish, publish_during, receive, request_closing, send, sign_in, sign_in_line, sign_in_operator,
  wait_for_tick, with_server,
}

with scenarios

// Runs `scenario` with the current tick, once bob is secured and ann has published the pose in it.
fn with_bob_secured(ann: Pose, scenario: fn(Int)) {
  with_server(() => {
    t = current_tick()
    _ = sign_in_operator()
    _ = sign_in("ann")
    expect send("desk", "secure bob {t}\n") == "accepted bob\nsecured bob\n"
    publish_during(t + 1, t + 1, [ann])
    scenario(t + 1)
  })
}

test "a pier is only secured by a check that began after its controller had gone" {
  with_server(() => {
    t = current_tick() + 3
    _ = sign_in_operator()
    _ = sign_in("bob")
    publish_during(t - 2, t, [bob_up])
    expect send("desk", "secure bob {t}\n") == "refused bob connected\n"
    expect send("desk", "secure bob {t + 1}\n") == "refused bob future-tick\n"
    expect send("desk", "secure bob 0\n") == "refused bob connected\n"
    close("bob")

    expect wait_for_tick("desk", t + 2) == ""
    expect send("desk", "secure bob {t}\n") == "refused bob stale\n"
    expect send("desk", "secure bob {t + 100}\n") == "refused bob future-tick\n"
    expect send("desk", "secure bob {t + 1}\n") == "accepted bob\nsecured bob\n"
    expect send("desk", "secure bob {t}\n") == "refused bob stale\n"
    expect send("desk", "status\n") == "status ann:disconnected bob:secured\n"
    for line in ["secure cat {t}\n", "secure cat {t + 100}\n", "release cat\n"] {
      expect send("desk", line) == "refused cat unknown\n"
    }

    expect_goodbye("desk", "secure bob\n", "bad-line")
    _ = sign_in_operator("relief")
    expect_goodbye("relief", "release Bob\n", "bad-line")
    _ = sign_in("ann")
    expect_goodbye("ann", "release bob\n", "bad-line")
    _ = sign_in_operator("late")
    expect send("late", "status\n") == "status ann:disconnected bob:secured\n"
  })
}

test "a controller can't secure a pier" {
  with_server(() => {
    _ = sign_in("ann")
    expect_goodbye("ann", "secure bob {current_tick()}\n", "bad-line")
    _ = sign_in_operator()
    expect send("desk", "status\n") == "status ann:disconnected bob:disconnected\n"
  })
}

test "a controller that talks but never publishes stays connected, so its pier can't be secured" {
  with_server(() => {
    t = current_tick()
    _ = sign_in_operator()
    _ = sign_in("bob")
    for tick in t + 1..=t + 70 {
      expect wait_for_tick("bob", tick) == ""
      expect send("bob", "parked 0\n") == "refused 0 not-current\n"
    }

    expect send("desk", "status\n") == "status ann:disconnected bob:stale\n"
    expect send("desk", "secure bob {t + 70}\n") == "refused bob connected\n"
  })
}

test "a release or a brief sign-in spoils a check that's under way, of that pier alone" {
  is_release = each(true, false)
  with_server(() => {
    t = current_tick()
    _ = sign_in_operator()
    expect wait_for_tick("desk", t + 1) == ""
    if is_release {
      expect send("desk", "release bob\n") == "accepted bob\n"
    } else {
      _ = sign_in("bob")
      close("bob")
    }

    // A check may take any time.
    wait(10m)
    for tick in [t, t + 1] {
      expect send("desk", "secure bob {tick}\n") == "refused bob stale\n"
    }

    expect send("desk", "secure bob {t + 2}\n") == "accepted bob\nsecured bob\n"
    expect send("desk", "secure ann {t}\n") == "accepted ann\nsecured ann bob\n"
  })
}

test "a restart ends an operator's word, and the old line can't renew it" {
  with_server(() => {
    t = current_tick()
    _ = sign_in_operator()
    expect send("desk", "secure bob {t}\n") == "accepted bob\nsecured bob\n"
    kill()
    close("desk")
    start([])

    first = current_tick()
    _ = expect_hold("operator", sign_in_operator())
    expect send("desk", "status\n") == "status ann:disconnected bob:disconnected\n"
    expect send("desk", "secure bob {t}\n")
      == if t > first { "refused bob future-tick\n" } else { "refused bob stale\n" }
    expect send("desk", "secure bob {first - 1}\n") == "refused bob stale\n"
    expect send("desk", "secure bob {first}\n") == "accepted bob\nsecured bob\n"
  })
}

test "every operator is told the secured piers, and no controller is" {
  with_server(() => {
    t = current_tick()
    hold = expect_hold("operator", sign_in_operator())
    _ = sign_in("ann")
    expect send("desk", "secure bob {t}\n") == "accepted bob\nsecured bob\n"
    expect send("desk", "secure bob {t}\n") == "accepted bob\n"
    close("desk")
    expect exchange("relief", sign_in_line("desk"))
      == "welcome operator\nhold {hold}\nsecured bob\ntick {t}\n"
    expect receive("ann") == ""

    _ = sign_in_operator()
    expect send("desk", "release bob\n") == "accepted bob\nsecured\n"
    expect receive("relief") == "secured\n"
    expect send("desk", "release bob\n") == "accepted bob\n"
    expect receive("relief") == "" and receive("ann") == ""
  })
}

test "an operator that only listens hears each change in another's burst of lines" {
  with_server(() => {
    t = current_tick()
    for desk in ["desk", "watcher"] { _ = sign_in_operator(desk) }
    expect send("desk", "secure bob {t}\nsecure ann {t}\nrelease bob\nrelease ann\n")
      == "accepted bob\nsecured bob\naccepted ann\nsecured ann bob\n"
        + "accepted bob\nsecured ann\naccepted ann\nsecured\n"
    expect receive("watcher") == "secured bob\nsecured ann bob\nsecured ann\nsecured\n"
  })
}

test "a pier ends up not secured if a release or a sign-in races the operator's word" {
  (rival, rival_line, reason) =
    each(("relief", "release bob\n", "disconnected"), ("bob", sign_in_line("bob"), "stale"))
  with_server(() => {
    t = current_tick()
    for desk in ["desk", "relief", "watcher"] { _ = sign_in_operator(desk) }
    lines = [("desk", "secure bob {t}\n"), (rival, rival_line)]
    _ = simulate(only: [], () => tasks.map(lines, ((name, line)) => send(name, line)))

    // If the word came first, it was true, and must have been withdrawn.
    heard = receive("watcher")
    expect heard == "" or heard == "secured bob\nsecured\n"
    expect send("watcher", "status\n") == "status ann:disconnected bob:{reason}\n"
  })
}

test "a closing is vouched for at once if every pier is secured, and a hold never is" {
  with_server(() => {
    t = current_tick()
    hold = expect_hold("operator", sign_in_operator())
    expect send("desk", "secure bob {t}\n") == "accepted bob\nsecured bob\n"
    expect send("desk", "secure bob {t}\n") == "accepted bob\n"
    expect send("desk", "status\n") == "status ann:disconnected bob:secured\n"
    expect exchange("relief", sign_in_line("desk"))
      == "welcome operator\nhold {hold}\nsecured bob\ntick {t}\n"
    expect send("relief", "secure ann {t}\n") == "accepted ann\nsecured ann bob\n"
    expect receive("desk") == "secured ann bob\n"

    news = send("relief", "close\n")
    id = news.cut('\n').0.trim_prefix("closing ")
    expect news == "closing {id}\nvouched {id} ann bob\n"
    expect receive("desk") == news
    expect exchange("late", sign_in_line("desk"))
      .starts_with("welcome operator\n{news}secured ann bob\ntick ")
  })
}

test "`vouched` waits for the other telescopes, is withdrawn, and comes again in the next closing" {
  with_bob_secured(ann_up, t => {
    id = request_closing()
    expect receive("ann") == "closing {id}\npark {id} {t + 21}\n"
    publish_during(t + 1, t + 2, [ann_up])
    publish_during(t + 3, t + 3, [ann_down])
    expect receive("desk") == ""
    expect send("ann", "parked {id}\n") == "accepted {id}\n"
    expect receive("desk") == "vouched {id} bob\n"

    // Bob's deadline passes.
    publish_during(t + 4, t + 50, [ann_down])
    expect receive("desk") == ""
    expect publish(ann_up) == "park {id} {t + 21}\n"
    expect receive("desk") == "blocked {id} ann:in-path\n"

    publish_during(t + 51, t + 51, [ann_down])
    expect receive("desk") == "blocked {id} ann:unconfirmed\n"
    expect send("desk", "reopen {id}\n") == "reopened {id}\n"
    next = request_closing()
    expect publish(ann_down) == "reopened {id}\nclosing {next}\n"
    expect receive("desk") == ""
    publish_during(t + 52, t + 52, [ann_down])
    expect receive("desk") == "vouched {next} bob\n"
  })
}

test "a secured pier's controller withdraws `vouched` by signing in, and is then like any other" {
  with_bob_secured(ann_down, t => {
    id = request_closing()
    expect receive("ann") == "closing {id}\n"
    publish_during(t + 1, t + 1, [ann_down])
    expect receive("desk") == "vouched {id} bob\n"
    expect_goodbye("stranger", "telescope bob-token-9876543210\n", "bad-token")
    publish_during(t + 2, t + 3, [ann_down])
    expect receive("desk") == ""

    expect exchange("bob", sign_in_line("bob"))
      == "welcome bob\nclosing {id}\npark {id} {t + 46}\ntick {t + 3}\n"
    expect receive("desk") == "blocked {id} bob:stale\nsecured\n"
    expect publish(bob_down) == ""
    expect receive("desk") == "blocked {id} bob:unconfirmed\n"
    expect send("bob", "parked {id}\n") == "accepted {id}\n"
    expect receive("desk") == "clear {id}\n"
    close("bob")
    expect receive("desk") == "blocked {id} bob:disconnected\n"
  })
}

test "securing an overdue pier turns `blocked` into `vouched`, and releasing it turns that back" {
  with_server(() => {
    t = current_tick()
    _ = sign_in_operator()
    _ = sign_in("ann")
    _ = publish(ann_down)
    id = request_closing()
    expect receive("ann") == "closing {id}\n"
    publish_during(t + 1, t + 45, [ann_down])
    expect receive("desk") == ""
    publish_during(t + 46, t + 46, [ann_down])
    expect receive("desk") == "blocked {id} bob:disconnected\n"

    accepted = "accepted bob\nvouched {id} bob\nsecured bob\n"
    expect send("desk", "secure bob {t}\n") == accepted
    expect send("desk", "close\n") == "closing {id}\nvouched {id} bob\n"
    publish_during(t + 47, t + 48, [ann_down])
    expect send("desk", "release bob\n") == "accepted bob\nblocked {id} bob:disconnected\nsecured\n"
    publish_during(t + 49, t + 49, [ann_down])
    expect send("desk", "secure bob {t}\n") == "refused bob stale\n"
    expect send("desk", "secure bob {t + 48}\n") == "refused bob stale\n"
    expect send("desk", "secure bob {t + 49}\n") == accepted
  })
}

test "a secured pier's deadline brings no list, and another's brings one without it" {
  with_server(() => {
    t = current_tick()
    _ = sign_in_operator()
    _ = send("desk", "secure ann {t}\n")
    id = request_closing()
    wait(45s)
    expect receive("desk") == ""
    expect wait_for_tick("desk", t + 46) == "blocked {id} bob:disconnected\n"
  })
}

test "securing the only overdue pier leaves a list of those that still have time" {
  with_server(() => {
    t = current_tick()
    _ = sign_in_operator()
    id = request_closing()
    wait(21s)
    expect receive("desk") == "blocked {id} ann:disconnected bob:disconnected\n"
    expect send("desk", "secure ann {t}\n")
      == "accepted ann\nblocked {id} bob:disconnected\nsecured ann\n"
  })
}

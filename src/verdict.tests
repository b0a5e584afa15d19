// When the whole broker gives the all clear or `blocked`, and when it takes them back.
import tasks
import server/scenarios { close, wait }
import ./clients {
  ann_down, ann_up, begin_closing, bob_down, bob_up, current_tick, exchange, publish,
  publish_during, publish_in_next_tick, receive, request_closing, send, sign_in, sign_in_operator,
  with_all_clear, with_everyone, with_server,
}

with scenarios

test "the all clear waits for the reply of a telescope that was in the way" {
  with_everyone(() => {
    (t, id) = begin_closing([ann_up, bob_down])
    publish_during(t + 1, t + 2, [ann_up, bob_down])
    publish_during(t + 3, t + 4, [ann_down, bob_down])
    expect receive("desk") == ""
    expect send("ann", "parked {id}\n") == "accepted {id}\n"
    expect receive("desk") == "clear {id}\n"
  })
}

test "a missed deadline brings the list of obstructions, which is kept up to date" {
  with_everyone(() => {
    (asked, id) = begin_closing([ann_up, bob_up])
    publish_during(asked + 1, asked + 20, [ann_up, bob_up])
    expect receive("desk") == ""
    expect current_tick() == asked + 20
    publish_during(asked + 21, asked + 21, [ann_up, bob_up])
    expect receive("desk") == "blocked {id} ann:in-path bob:in-path\n"
    publish_during(asked + 22, asked + 22, [ann_up, bob_down])
    expect receive("desk") == "blocked {id} ann:in-path bob:unconfirmed\n"
    _ = send("bob", "parked {id}\n")
    expect receive("desk") == "blocked {id} ann:in-path\n"
    _ = send("ann", "{ann_down.line(asked + 22)}parked {id}\n")
    expect receive("desk").ends_with("clear {id}\n")
  })
}

test "the operator gets the list on time when no controller says anything" {
  with_server(() => {
    _ = sign_in_operator()
    id = request_closing()
    wait(20s)
    expect receive("desk") == ""
    wait(1s)
    expect receive("desk") == "blocked {id} ann:disconnected bob:disconnected\n"
  })
}

test "the all clear is withdrawn when a tube rises" {
  with_all_clear(id => {
    _ = publish(bob_up)
    expect receive("desk") == "blocked {id} bob:in-path\n"
  })
}

test "the all clear is withdrawn when the positions go out of date" {
  with_all_clear(id => {
    measured = current_tick()
    wait(5s)
    expect exchange("desk", "")
      .ends_with("tick {measured + 4}\nblocked {id} ann:stale bob:stale\ntick {measured + 5}\n")
  })
}

test "the all clear is withdrawn when a controller disconnects, until it's back and has replied" {
  with_all_clear(id => {
    close("bob")
    expect receive("desk") == "blocked {id} bob:disconnected\n"
    _ = sign_in("bob")
    expect receive("desk") == "blocked {id} bob:stale\n"
    publish_in_next_tick([ann_down, bob_down])
    expect receive("desk") == "blocked {id} bob:unconfirmed\n"
    _ = send("bob", "parked {id}\n")
    expect receive("desk") == "clear {id}\n"
  })
}

test "an operator that signs in or asks again is told the verdict" {
  with_all_clear(id => {
    expect sign_in_operator("late") == "welcome operator\nclosing {id}\nclear {id}\n"
    expect send("desk", "close\n") == "closing {id}\nclear {id}\n"
    expect send("desk", "reopen {id}\n") == "reopened {id}\n"
    expect request_closing().parse_digits(10) is not none  // and no verdict after it
  })
}

test "an all clear ends without a list when another operator calls the closing off" {
  with_all_clear(id => {
    _ = sign_in_operator("relief")
    _ = send("relief", "reopen {id}\n")
    expect publish(ann_up) == "reopened {id}\n"
    expect exchange("desk", "") == "reopened {id}\n"
  })
}

test "the last reply can't give the all clear just as another tube rises" {
  with_everyone(() => {
    (t, id) = begin_closing([ann_up, bob_down])
    publish_during(t + 1, t + 1, [ann_down, bob_down])
    lines = [("ann", "parked {id}\n"), ("bob", bob_up.line(current_tick()))]
    _ = simulate(only: [], () => tasks.map(lines, ((name, line)) => send(name, line)))

    // If the reply came first, the all clear was true, and must have been withdrawn.
    blocked = "blocked {id} bob:in-path\n"
    heard = receive("desk")
    expect heard == "" or heard == blocked or heard == "clear {id}\n{blocked}"
    expect send("desk", "status\n") == "status bob:in-path\n"
  })
}

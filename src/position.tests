// Controllers publish their positions, and `status` shows what the whole broker makes of them.
import server/scenarios { close, wait }
import ./clients {
  Pose, ann_down, ann_up, bob_down, bob_up, current_tick, expect_goodbye, expect_hold, publish,
  publish_during, publish_in_next_tick, ranch_file, receive, request_closing, send, sign_in,
  sign_in_everyone, sign_in_operator, telescope_tokens, with_everyone, with_machine, with_server,
}

with scenarios

test "the operator sees which controllers are connected" {
  with_server(() => {
    _ = expect_hold("operator", sign_in_operator())
    expect send("desk", "status\n") == "status ann:disconnected bob:disconnected\n"
    _ = expect_hold("bob", sign_in("bob"))
    expect send("desk", "status\n") == "status ann:disconnected bob:stale\n"
    close("bob")
    expect send("desk", "status\n") == "status ann:disconnected bob:disconnected\n"
  })
}

test "each mount's dimensions decide whether it's in the path" {
  with_everyone(() => {
    expect publish(ann_up) == ""
    expect publish(bob_down) == ""
    expect send("desk", "status\n") == "status ann:in-path\n"
    expect publish(ann_down) == ""
    expect send("desk", "status\n") == "status\n"
    expect publish(bob_up) == ""
    expect send("desk", "status\n") == "status bob:in-path\n"
  })
}

test "a height is rounded up to a millimeter" {
  with_server(() => {
    _ = sign_in_operator()
    _ = sign_in("ann")
    expect publish(Pose { owner: "ann", angles: "altaz 48.6 0" }) == ""  // 1699.3 mm
    expect send("desk", "status\n") == "status ann:in-path bob:disconnected\n"
    expect publish(Pose { owner: "ann", angles: "altaz 48.5 0" }) == ""  // 1698.6 mm
    expect send("desk", "status\n") == "status bob:disconnected\n"
  })
}

// The first four reach 1783 mm or 1442 mm, so a wrong side or sign changes the answer.
test "an equatorial tube's side and hour angle decide whether it's in the path" {
  (latitude, angles, status) = each(
    ("31.5", "-3 0 west", "status bob:in-path\n"),
    ("31.5", "3 0 east", "status bob:in-path\n"),
    ("31.5", "-3 0 east", "status\n"),
    ("31.5", "3 0 west", "status\n"),
    ("31.5", "0.5 30 east", "status bob:in-path\n"),
    ("31.5", "0 -58.5 east", "status\n"),
    ("-31.5", "0 -58.5 east", "status bob:in-path\n"),  // It's level in the north.
    ("-31.5", "0 58.5 east", "status\n"),
  )
  with_machine(ranch_file.replace("31.5", latitude), telescope_tokens, true, () => {
    sign_in_everyone()
    expect publish(ann_down) == ""
    expect publish(Pose { owner: "bob", angles: "equatorial {angles}" }) == ""
    expect send("desk", "status\n") == status
  })
}

test "a position is taken at each end of each angle's range" {
  (owner, angles, status) = each(
    ("ann", "altaz 5 0", "status bob:stale\n"),
    ("ann", "altaz 5 270", "status bob:stale\n"),
    ("ann", "altaz 5 360", "status bob:stale\n"),
    ("ann", "altaz -90 0", "status bob:stale\n"),
    ("ann", "altaz 90 0", "status ann:in-path bob:stale\n"),
    ("bob", "equatorial 12 90 east", "status ann:stale\n"),
    ("bob", "equatorial -12 -90 west", "status ann:stale\n"),
  )
  with_everyone(() => {
    expect publish(Pose { owner, angles }) == ""
    expect send("desk", "status\n") == status
  })
}

test "a position is refused just past each end of each angle's range" {
  (owner, angles) = each(
    ("ann", "altaz 5 -0.1"),
    ("ann", "altaz 5 360.1"),
    ("ann", "altaz 90.1 0"),
    ("ann", "altaz -90.1 0"),
    ("bob", "equatorial 12.1 0 east"),
    ("bob", "equatorial -12.1 0 east"),
    ("bob", "equatorial 0 90.1 east"),
    ("bob", "equatorial 0 -90.1 east"),
  )
  with_everyone(
    () => expect_goodbye(owner, Pose { owner, angles }.line(current_tick()), "bad-line")
  )
}

test "a position goes out of date, and one that arrives late already is" {
  with_everyone(() => {
    position = ann_down.line(current_tick())
    _ = send("ann", position)
    expect send("desk", "status\n") == "status bob:stale\n"
    wait(5s)
    expect send("desk", "status\n") == "status ann:stale bob:stale\n"
    _ = send("ann", position)
    expect send("desk", "status\n") == "status ann:stale bob:stale\n"
  })
}

test "a position that was overtaken by a newer one can't clear a raised tube" {
  reconnects = each(false, true)
  with_everyone(() => {
    first = current_tick()
    id = request_closing()
    for name in ["ann", "bob"] { _ = receive(name) }
    publish_during(first + 1, first + 2, [ann_up, bob_down])
    expect receive("desk") == ""
    _ = send("bob", "parked {id}\n")
    if reconnects {
      close("ann")
      _ = sign_in("ann")
    }

    answer = send("ann", "{ann_down.line(first + 1)}parked {id}\n")
    expect receive("desk") == ""
    expect answer == "refused {id} stale\n"

    publish_in_next_tick([ann_down, bob_down])
    expect send("ann", "parked {id}\n") == "accepted {id}\n"
    expect receive("desk") == "clear {id}\n"
  })
}

// These tests close the roof over telescopes that can't reach it, through the whole broker.
import server/scenarios { close }
import ./clients {
  Pose, ann_down, ann_up, begin_closing, bob_down, current_tick, exchange, publish, publish_during,
  ranch_file, receive, send, sign_in, sign_in_line, sign_in_operator, telescope_tokens, token_of,
  with_machine,
}

with scenarios

const cat_up = Pose { owner: "cat", angles: "altaz 68 0" }  // 1116 mm, which is as high as it goes

fn tube(front: Int, back: Int, radius: Int) -> Text {
  "\"tube\":\{\"front_mm\":{front},\"back_mm\":{back},\"radius_mm\":{radius}}"
}

fn altaz(pivot: Int, shape: Str) -> Text { "\"type\":\"altaz\",\"pivot_mm\":{pivot},{shape}" }

fn equatorial(pivot: Int, shape: Str, offset: Int, weights: (Int, Int)) -> Text {
  "\"type\":\"equatorial\",\"pivot_mm\":{pivot},{shape},\"tube_offset_mm\":{offset},"
    + "\"counterweight\":\{\"length_mm\":{weights.0},\"radius_mm\":{weights.1}}"
}

// Runs the example ranch with these names and mounts after ann and bob.
fn with_more(mounts: [(Text, Text)], scenario: fn()) {
  var added = "", tokens: Text = telescope_tokens
  for (name, mount) in mounts {
    added.add(",\{\"name\":\"{name}\",\"park_seconds\":30,\"mount\":\{{mount}}}")
    tokens.add(",{name}:{token_of(name)}")
  }

  with_machine(ranch_file.replace("]", "{added}]"), tokens, true, () => {
    _ = sign_in_operator()
    scenario()
  })
}

fn with_cat(scenario: fn()) {
  with_more([("cat", altaz(900, tube(200, 100, 80)))], scenario)
}

fn sign_in_and_close(poses: [Pose]) -> (Int, Text) {
  for pose in poses { _ = sign_in(pose.owner) }
  begin_closing(poses)
}

// Returns all that the new connection is told.
fn reconnect(name: Str) -> Text {
  close(name)
  exchange(name, sign_in_line(name))
}

// The operator has had no verdict until then. Returns what it's told next.
fn park_ann(id: Str) -> Text {
  expect publish(ann_down) == "" and receive("desk") == ""
  expect send("ann", "parked {id}\n") == "accepted {id}\n"
  receive("desk")
}

// Cat reconnects two ticks into a closing, which is then played up to its fourth tick.
fn close_as_cat_reconnects(poses: [Pose]) -> (Int, Text) {
  (t, id) = sign_in_and_close(poses)
  publish_during(t + 1, t + 2, poses)
  expect reconnect("cat") == "welcome cat\nclosing {id}\ntick {t + 2}\n"
  publish_during(t + 3, t + 4, poses)
  (t, id)
}

test "a short telescope that reconnects needn't park, and is answered if it says that it has" {
  with_cat(() => {
    (_, id) = close_as_cat_reconnects([ann_up, bob_down, cat_up])
    expect park_ann(id) == "clear {id}\n"

    next = (id.to_int() else panic("a bad id")) + 1
    expect send("cat", "parked {id}\n") == "accepted {id}\n"
    expect send("cat", "parked {next}\n") == "refused {next} not-current\n"
    expect send("desk", "reopen {id}\n") == "reopened {id}\n"
    expect receive("cat") == "reopened {id}\n"
  })
}

test "`vouched` doesn't wait for a short telescope's reply" {
  with_cat(() => {
    expect send("desk", "secure bob {current_tick()}\n") == "accepted bob\nsecured bob\n"
    (_, id) = close_as_cat_reconnects([ann_up, cat_up])
    expect park_ann(id) == "vouched {id} bob\n"
  })
}

test "a short telescope that has been stale needn't park" {
  with_cat(() => {
    everyone = [ann_up, bob_down, cat_up]
    (t, id) = sign_in_and_close(everyone)
    publish_during(t + 1, t + 1, everyone)
    publish_during(t + 2, t + 7, [ann_up, bob_down])
    publish_during(t + 8, t + 9, everyone)
    expect send("desk", "status\n") == "status ann:in-path\n"
    expect park_ann(id) == "clear {id}\n"
    expect receive("cat") == ""
  })
}

test "a low telescope that isn't short still owes a reply when it reconnects" {
  with_cat(() => {
    everyone = [ann_up, bob_down, cat_up]
    (t, id) = sign_in_and_close(everyone)
    publish_during(t + 1, t + 2, everyone)
    expect reconnect("bob") == "welcome bob\nclosing {id}\npark {id} {t + 46}\ntick {t + 2}\n"
    expect reconnect("cat") == "welcome cat\nclosing {id}\ntick {t + 2}\n"
    publish_during(t + 3, t + 4, everyone)
    expect park_ann(id) == ""
    expect send("desk", "status\n") == "status bob:unconfirmed\n"
    expect send("bob", "parked {id}\n") == "accepted {id}\n"
    expect receive("desk") == "clear {id}\n"
  })
}

test "a telescope that comes within a millimeter of the path is asked to park" {
  // Each reaches exactly 500 mm: by its front, by its back or by its counterweights.
  mounts = [1198, 1199].flat_map(pivot => [
    ("front-{pivot}", altaz(pivot, tube(400, 100, 300))),
    ("back-{pivot}", equatorial(pivot, tube(300, 400, 100), offset: 200, weights: (240, 70))),
    ("weights-{pivot}", equatorial(pivot, tube(200, 100, 50), offset: 100, weights: (480, 140))),
  ])

  with_more(mounts, () => {
    (t, id) = sign_in_and_close([ann_up, bob_down])
    publish_during(t + 1, t + 2, [ann_up, bob_down])
    for (name, _) in mounts {
      park = if name.ends_with("1199") { "park {id} {t + 31}\n" } else { "" }
      expect exchange(name, sign_in_line(name))
        == "welcome {name}\nclosing {id}\n{park}tick {t + 2}\n"
    }
  })
}

test "a short telescope that's disconnected, stale or unheard still keeps back the all clear" {
  with_cat(() => {
    (t, id) = sign_in_and_close([ann_down, bob_down, cat_up])
    publish_during(t + 1, t + 1, [ann_down, bob_down])
    expect send("desk", "status\n") == "status cat:unheard\n"
    publish_during(t + 2, t + 30, [ann_down, bob_down])
    expect receive("desk") == ""
    publish_during(t + 31, t + 31, [ann_down, bob_down])
    expect receive("desk") == "blocked {id} cat:stale\n"
    expect send("cat", "parked {id}\n") == "refused {id} stale\n"

    // Each time, one position is enough.
    expect publish(cat_up) == "" and receive("desk") == "clear {id}\n"
    close("cat")
    expect receive("desk") == "blocked {id} cat:disconnected\n"
    expect sign_in("cat") == "welcome cat\nclosing {id}\n"
    expect receive("desk") == "blocked {id} cat:stale\n"
    expect publish(cat_up) == "" and receive("desk") == "clear {id}\n"
  })
}

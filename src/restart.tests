// These tests restart the whole broker, and check what one run makes of another's.
import server/scenarios { checkpoint, close, kill, move_clock, send_sigterm, start, wait }
import ./clients {
  ann_down, ann_up, bob_down, current_tick, exchange, expect_hold, publish, publish_at,
  publish_during, publish_in_next_tick, ranch_file, receive, request_closing, send, sign_in,
  sign_in_line, sign_in_operator, telescope_tokens, wait_for_tick, with_everyone, with_machine,
  with_server,
}

with scenarios

// Signs in afresh, and sends an old position and a reply, which mustn't be accepted.
fn expect_resend_refused(position: Str, id: Str) {
  close("ann")
  _ = sign_in("ann")
  answer = send("ann", "{position}parked {id}\n")
  expect answer == "refused {id} stale\n" or answer == "bye future-tick\n"
}

test "a position from before a restart never gives the all clear" {
  is_same_date = each(false, true)
  with_machine(ranch_file, telescope_tokens, false, () => {
    began = checkpoint().at
    start([])
    seventh = current_tick() + 6
    _ = sign_in("ann")
    wait(5s)
    _ = wait_for_tick("ann", seventh)
    position = ann_down.line(seventh)
    expect send("ann", position) == ""
    kill()
    if is_same_date { move_clock(Duration.from_ms(began - checkpoint().at)) }
    start([])

    first = current_tick()
    _ = sign_in("bob")
    _ = publish(bob_down)
    _ = sign_in_operator()
    id = request_closing()
    for tick in first + 1..=first + 15 {
      _ = wait_for_tick("bob", tick)
      _ = publish_at(tick, bob_down)
      expect_resend_refused(position, id)
    }

    expect receive("desk") == ""
    close("ann")
    _ = sign_in("ann")
    expect send("ann", "{ann_down.line(first + 15)}parked {id}\n") == "accepted {id}\n"
    expect receive("desk") == "clear {id}\n"
  })
}

type Seconds = Int where 0 <= it <= 8
type DateChange = unchanged | back_to_start | back_an_hour | forward_an_hour

data Run { seconds: Seconds, is_killed: Bool, downtime: Seconds, date_change: DateChange }

// A position only counts if it's dated from a sign-in to the present, so that's all in one run.
test "no two runs share a tick, and every tick is exact as a float" (runs: [Run; 4]) {
  with_machine(ranch_file, telescope_tokens, false, () => {
    var earlier = List<Int>()
    for run in runs {
      began = checkpoint().at
      start([])
      first = current_tick()
      wait(Duration.from_seconds(run.seconds))
      expect current_tick() == first + run.seconds

      // There's room to count for ages below 2^53, and the runs wouldn't meet in ten days.
      expect 0 <= first < 1 << 52 and earlier.all(other => (first - other).abs() > 1 << 20)
      earlier.push(first)

      if run.is_killed { kill() } else { send_sigterm() }
      wait(Duration.from_seconds(run.downtime))
      match run.date_change {
        :unchanged => {}
        :back_to_start => move_clock(Duration.from_ms(began - checkpoint().at))
        :back_an_hour => move_clock(-1h)
        :forward_an_hour => move_clock(1h)
      }
    }
  })
}

test "after a restart everyone is told that the roof may be shut, until an operator reopens it" {
  with_everyone(() => {
    earlier = request_closing()
    kill()
    for name in ["ann", "bob", "desk"] { close(name) }
    start([])

    tick = "tick {current_tick()}\n"
    greeting = exchange("ann", sign_in_line("ann"))
    hold = expect_hold("ann", greeting.trim_suffix(tick))
    expect greeting.ends_with(tick) and hold != earlier
    expect exchange("desk", sign_in_line("desk")) == "welcome operator\nhold {hold}\n{tick}"

    expect send("desk", "reopen {earlier}\n") == "refused {earlier} not-current\n"
    expect receive("ann") == ""
    expect send("desk", "reopen {hold}\n") == "reopened {hold}\n"
    expect receive("ann") == "reopened {hold}\n"
    expect send("desk", "reopen {hold}\n") == "refused {hold} not-current\n"
    expect exchange("bob", sign_in_line("bob")).starts_with("welcome bob\nreopened {hold}\n{tick}")
  })
}

test "a hold asks nobody to park and has no verdict, and a closing replaces it" {
  with_server(() => {
    first = current_tick()
    hold = expect_hold("ann", sign_in("ann"))
    _ = sign_in_operator()
    asked = first + 50
    publish_during(first + 1, asked, [ann_up])
    expect receive("desk") == ""
    expect send("desk", "status\n") == "status ann:in-path bob:disconnected\n"
    expect send("ann", "parked {hold}\n") == "refused {hold} not-current\n"

    id = request_closing()
    expect id != hold
    expect receive("ann") == "closing {id}\npark {id} {asked + 21}\n"
    expect send("desk", "reopen {hold}\n") == "refused {hold} not-current\n"
    expect exchange("bob", sign_in_line("bob"))
      == "welcome bob\nclosing {id}\npark {id} {asked + 46}\ntick {asked}\n"
  })
}

test "a hold gives no all clear, even if every telescope is low and says that it has parked" {
  with_server(() => {
    hold = expect_hold("operator", sign_in_operator())
    for name in ["ann", "bob"] { expect expect_hold(name, sign_in(name)) == hold }
    for _ in 0..2 { publish_in_next_tick([ann_down, bob_down]) }
    expect receive("desk") == ""
    for name in ["ann", "bob"] {
      expect send(name, "parked {hold}\n") == "refused {hold} not-current\n"
    }

    expect send("desk", "status\n") == "status\n"
  })
}

test "a position that was held over a restart isn't taken for a recent one" {
  with_everyone(() => {
    wait(1s)
    held = current_tick()
    kill()
    for name in ["ann", "desk"] { close(name) }
    wait(10m)
    start([])
    wait(3s)
    _ = sign_in("ann")
    (answer, reason) = if held > current_tick() {
      ("bye future-tick\n", "disconnected")
    } else {
      ("", "stale")
    }

    expect publish_at(held, ann_down) == answer
    _ = sign_in_operator()
    expect send("desk", "status\n") == "status ann:{reason} bob:disconnected\n"
  })
}

test "a reply to an earlier closing is refused, even after a restart" {
  restarts = each(false, true)
  with_everyone(() => {
    earlier = request_closing()
    if restarts {
      kill()
      start([])
      for name in ["ann", "desk"] { close(name) }
      _ = expect_hold("ann", sign_in("ann"))
      _ = sign_in_operator()
    } else {
      expect send("desk", "reopen {earlier}\n") == "reopened {earlier}\n"
    }

    expect request_closing() != earlier
    _ = publish(ann_down)
    expect send("ann", "parked {earlier}\n") == "refused {earlier} not-current\n"
    expect send("desk", "reopen {earlier}\n") == "refused {earlier} not-current\n"
    expect send("desk", "status\n").starts_with("status ann:unconfirmed ")
  })
}

// A reply or a position from before a restart is only refused because the runs are unlikely to
// meet.
test "each run's ids and ticks start far from the others', and stay exact as floats" {
  with_server(() => {
    var numbers = List<Int>()
    for _ in 0..8 {
      ids = [expect_hold("operator", sign_in_operator()), request_closing()]
      fresh = ids.map(id => id.to_int() else panic("an id is a number")) + [current_tick()]
      for number in fresh {
        expect 0 <= number < 1 << 52 and numbers.all(earlier => (number - earlier).abs() > 1 << 32)
      }

      numbers.extend(fresh)
      close("desk")
      start([])
    }
  })
}

// How the whole broker keeps time.
import server/scenarios { close, move_clock, wait }
import ./clients {
  ann_down, bob_down, current_tick, exchange, expect_hold, publish_at, receive, request_closing,
  send, sign_in, sign_in_line, sign_in_operator, untimed_broker, with_all_clear, with_everyone_on,
  with_server,
}

with scenarios

test "every client gets a tick each second" {
  with_server(() => {
    first = current_tick()
    hold = expect_hold("bob", sign_in("bob"))
    expect exchange("ann", sign_in_line("ann")) == "welcome ann\nhold {hold}\ntick {first}\n"
    expect exchange("desk", sign_in_line("desk")) == "welcome operator\nhold {hold}\ntick {first}\n"
    wait(2s)
    for name in ["ann", "desk"] {
      expect exchange(name, "") == "tick {first + 1}\ntick {first + 2}\n"
    }
  })
}

test "changing the date neither ages a position nor keeps one fresh" {
  jump = each(1h, -1h)
  with_all_clear(id => {
    move_clock(jump)
    wait(2s)
    expect receive("desk") == ""
    wait(3s)
    expect receive("desk") == "blocked {id} ann:stale bob:stale\n"
  })
}

fn publish_both_down(tick: Int) {
  for pose in [ann_down, bob_down] { _ = publish_at(tick, pose) }
}

test "nobody is told an all clear that has run out, however late the clock's task is" {
  is_new_operator = each(true, false)
  with_everyone_on(
    () => untimed_broker(),
    () => {
      first = current_tick()
      publish_both_down(first)
      id = request_closing()
      wait(1s)
      publish_both_down(first + 1)
      expect receive("desk") == "clear {id}\n"

      wait(10s)
      expect exchange("desk", "") == ""  // Nothing has moved the broker's time on.
      blocked = "blocked {id} ann:stale bob:stale\n"
      if is_new_operator {
        expect sign_in_operator("late") == "welcome operator\nclosing {id}\n{blocked}"
      } else {
        expect send("desk", "status\n") == "status ann:stale bob:stale\n{blocked}"
      }
    },
  )
}

test "a disconnection or a release is dated by the present, however late the clock's task is" {
  is_release = each(true, false)
  with_everyone_on(
    () => untimed_broker(),
    () => {
      first = current_tick()
      if is_release { close("bob") }
      wait(10s)
      if is_release {
        expect send("desk", "release bob\n") == "accepted bob\n"
      } else {
        close("bob")
      }

      wait(1s)
      expect send("desk", "secure bob {first + 10}\n") == "refused bob stale\n"
      expect send("desk", "secure bob {first + 11}\n") == "accepted bob\nsecured bob\n"
    },
  )
}

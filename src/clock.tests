// How the whole broker keeps time.
import server/scenarios { move_clock, wait }
import ./clients {
  current_tick, exchange, expect_hold, receive, sign_in, sign_in_line, with_all_clear, with_server,
}

with scenarios

test "every client gets a tick each second" {
  with_server(() => {
    first = current_tick()
    hold = expect_hold("bob", sign_in("bob"))
    expect exchange("ann", sign_in_line("ann")) == "welcome ann\nhold {hold}\ntick {first}\n"
    expect exchange("desk", sign_in_line("desk")) == "welcome operator\nhold {hold}\ntick {first}\n"
    wait(2s)
    for name in ["ann", "desk"] {
      expect exchange(name, "") == "tick {first + 1}\ntick {first + 2}\n"
    }
  })
}

test "changing the date neither ages a position nor keeps one fresh" {
  jump = each(1h, -1h)
  with_all_clear(id => {
    move_clock(jump)
    wait(2s)
    expect receive("desk") == ""
    wait(3s)
    expect receive("desk") == "blocked {id} ann:stale bob:stale\n"
  })
}

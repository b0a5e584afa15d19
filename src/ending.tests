// What makes the whole broker end a connection, and what the client is told.
import server/scenarios { checkpoint, send_sigterm, wait, write_bytes }
import ./clients {
  ann_down, current_tick, expect_goodbye, expect_hold, publish, receive, send, sign_in,
  sign_in_line, sign_in_operator, with_everyone, with_server,
}

with scenarios

test "a position that can't be trusted disconnects its controller" {
  with_everyone(() => {
    now = current_tick()
    (line, reason) = each(
      ("position {now + 99} altaz 5 180", "future-tick"),
      ("position {now} equatorial 0 0 east", "wrong-mount"),
      ("position {now} altaz nan 180", "bad-line"),
      ("position {now} altaz 175 180", "bad-line"),
      ("position -1 altaz 5 180", "bad-line"),
      ("position {now}", "bad-line"),
    )
    _ = publish(ann_down)
    expect_goodbye("ann", "{line}\n", reason)
    expect send("desk", "status\n") == "status ann:disconnected bob:stale\n"
  })
}

test "a line may come in pieces, with any spacing, up to 256 bytes" {
  with_server(() => {
    _ = sign_in_operator()
    _ = sign_in("ann")
    t = current_tick()
    for byte in " position\t{t}  altaz 5 5\r\n".bytes {
      _ = write_bytes("ann", [byte], 0s)
      wait(1ms)
    }

    expect send("desk", "status\n") == "status bob:disconnected\n"
    expect send("ann", "position {t} altaz 75 5".pad_end(256) + "\n") == ""
    expect send("desk", "status\n") == "status ann:in-path bob:disconnected\n"
    expect_goodbye("ann", "position {t} altaz 5 5".pad_end(257) + "\n", "bad-line")
    expect send("desk", "status\n") == "status ann:disconnected bob:disconnected\n"
  })
}

test "a line that's empty or isn't text ends the connection" {
  name = each("ann", "desk")
  line: List<u8> = each(['\n'], [0xFF, '\n'])
  with_everyone(() => expect_goodbye(name, line, "bad-line"))
}

test "a silent controller is dropped after a minute, and a silent operator isn't" {
  with_everyone(() => {
    wait(61s)
    expect_goodbye("ann", "", "idle")
    expect send("desk", "status\n") == "status ann:disconnected bob:disconnected\n"
  })
}

test "a controller's new connection replaces its old one, and its position" {
  with_server(() => {
    _ = sign_in("ann")
    _ = publish(ann_down)
    _ = expect_hold("ann", send("ann again", sign_in_line("ann")))
    expect_goodbye("ann", "", "replaced")
    _ = sign_in_operator()
    expect send("desk", "status\n") == "status ann:stale bob:disconnected\n"
  })
}

test "a shutdown says goodbye, and doesn't wait for idle clients" {
  with_server(() => {
    _ = sign_in("ann")
    since = checkpoint()
    send_sigterm()
    expect since.exit_codes() == [0]
    expect checkpoint().at - since.at < 1000
    expect receive("ann") == "bye shutdown\n"
  })
}

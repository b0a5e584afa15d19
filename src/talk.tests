// These tests hold the broker up at the worst moments, which a scene doesn't do by itself.
import net
import settings
import server/scenarios { close, wait, write_bytes }
import ./access
import ./clients {
  ann_down, begin_closing, bob_down, bob_up, current_tick, exchange, expect_goodbye, expect_hold,
  publish, publish_at, publish_during, receive, request_closing, send, sign_in, sign_in_line,
  sign_in_operator, with_everyone_on, with_server_on,
}
import ./hub { Hub }
import ./main

with scenarios

// Each write that has `word` in it waits for `delay`, as it would for a client that's slow to read.
type SlowLink { word: Text, delay: Duration }

fn SlowLink.hold(self, bytes: [u8]) {
  if bytes.contains(@word) { _ = tasks.sleep(@delay) }
}

SlowLink is Net {
  forward listen,
    listen_as,
    accept,
    connect,
    connect_public,
    read,
    read_some,
    peek,
    wait_for_any,
    wait_for_close,
    bytes_written,
    unacked_bytes,
    peer_key,
    cancel_on_close,
    shutdown,
    cancel_holder,
    close,
    reset_on_close,
    is_open,
    keep_open,
    attach_to_task,
    write_pieces

  fn write_some(self, c: net.Conn, bytes: [u8]) -> Net.write_some {
    if bytes.contains(@word) { :sent(0) } else { Net.write_some(c, bytes) }
  }

  fn write(self, c: net.Conn, bytes: [u8]) -> Net.write {
    @hold(bytes)
    Net.write(c, bytes)
  }

  fn write_counted(self, c: net.Conn, bytes: [u8], idle: Duration) -> Net.write_counted {
    @hold(bytes)
    Net.write_counted(c, bytes, idle)
  }
}

fn slow_broker(word: Str, delay: Duration) -> u8 {
  with Net = SlowLink { word, delay } { main.main() }
}

// The broker with no `keep_time`, as if that task were as late as it could be. It also starts
// with fewer places than main would, so that a test can see whether a single one is given up.
fn untimed_broker(max_connections: Int? = none) -> u8 {
  ranch = settings.json_file<Ranch>("ranch.json") catch _ { return 2 }
  access = access.from_env(ranch) catch _ { return 2 }
  shares = places.share_out(options.effective_max_connections(), 2, 1) else return 2
  with Hub = hub.new(ranch, shares) {
    _ = listener.serve(
      "127.0.0.1",
      8090,
      listener.Options { ..options, max_connections },
      _ => {},
      connection => handle_connection(edit connection, ranch, access),
      ending.on_end,
    )
  }

  0
}

fn publish_both_down(tick: Int) {
  for pose in [ann_down, bob_down] { _ = publish_at(tick, pose) }
}

test "nobody is told an all clear that has run out, however late the clock's task is" {
  is_new_operator = each(true, false)
  with_everyone_on(
    () => untimed_broker(),
    () => {
      first = current_tick()
      publish_both_down(first)
      id = request_closing()
      wait(1s)
      publish_both_down(first + 1)
      expect receive("desk") == "clear {id}\n"

      wait(10s)
      expect exchange("desk", "") == ""  // Nothing has moved the broker's time on.
      blocked = "blocked {id} ann:stale bob:stale\n"
      if is_new_operator {
        expect sign_in_operator("late") == "welcome operator\nclosing {id}\n{blocked}"
      } else {
        expect send("desk", "status\n") == "status ann:stale bob:stale\n{blocked}"
      }
    },
  )
}

test "a disconnection or a release is dated by the present, however late the clock's task is" {
  is_release = each(true, false)
  with_everyone_on(
    () => untimed_broker(),
    () => {
      first = current_tick()
      if is_release { close("bob") }
      wait(10s)
      if is_release {
        expect send("desk", "release bob\n") == "accepted bob\n"
      } else {
        close("bob")
      }

      wait(1s)
      expect send("desk", "secure bob {first + 10}\n") == "refused bob stale\n"
      expect send("desk", "secure bob {first + 11}\n") == "accepted bob\nsecured bob\n"
    },
  )
}

test "`vouched` isn't sent if it ends while the operator's `accepted` is being written" {
  with_everyone_on(
    () => slow_broker("accepted", 1s),
    () => {
      close("bob")
      _ = publish(ann_down)
      id = request_closing()
      wait(1s)
      now = current_tick()
      _ = publish_at(now, ann_down)
      _ = sign_in_operator("watcher")

      expect send("desk", "secure bob {now}\n") == ""
      expect receive("watcher") == "vouched {id} bob\nsecured bob\n"
      _ = sign_in("bob")
      expect receive("watcher") == "blocked {id} bob:stale\nsecured\n"
      wait(1s)
      expect receive("desk") == "accepted bob\nblocked {id} bob:stale\n"
    },
  )
}

test "an all clear doesn't grow old behind a slow reply" {
  with_everyone_on(
    () => slow_broker("status", 1s),
    () => {
      (_, id) = begin_closing([ann_down, bob_down])
      wait(1s)
      now = current_tick()
      _ = publish_at(now, ann_down)

      // The all clear comes about while the first reply is being written, and ends during the
      // second.
      expect send("desk", "status\nstatus\nstatus\n") == ""
      _ = publish_at(now, bob_down)
      wait(1s)
      expect receive("desk") == "status bob:unheard\nclear {id}\n"
      _ = publish_at(now, bob_up)
      wait(2s)
      expect receive("desk") == "status\nblocked {id} bob:in-path\nstatus bob:in-path\n"
    },
  )
}

test "a controller whose clearance lapses while it's being accepted is asked again" {
  with_everyone_on(
    () => slow_broker("accepted", 6s),
    () => {
      asked = current_tick()
      id = request_closing()
      park = "park {id} {asked + 21}\n"
      expect publish_at(asked, ann_down) == "closing {id}\n{park}"
      expect send("ann", "parked {id}\n") == ""
      wait(6s)
      expect receive("ann") == "accepted {id}\n{park}"
    },
  )
}

test "a stalled operator holds up nobody, and skips an all clear that's no longer true" {
  with_everyone_on(
    () => slow_broker("status", 5s),
    () => {
      _ = sign_in_operator("stalled")
      expect send("stalled", "status\n") == ""
      (t, id) = begin_closing([ann_down, bob_down])
      publish_during(t + 1, t + 1, [ann_down, bob_down])
      expect receive("desk") == "clear {id}\n"
      publish_during(t + 2, t + 2, [ann_down])
      _ = publish(bob_up)
      expect receive("desk") == "blocked {id} bob:in-path\n"
      wait(2s)
      expect receive("stalled")
        == "status ann:stale bob:stale\nclosing {id}\nblocked {id} bob:in-path\n"
    },
  )
}

test "a stalled controller goes stale, and hears the warning before its next tick" {
  with_everyone_on(
    () => slow_broker("refused", 6s),
    () => {
      asked = current_tick()
      _ = send("ann", "{ann_down.line(asked)}parked 0\n")
      id = request_closing()
      expect send("desk", "status\n") == "status ann:unheard bob:stale\n"
      wait(5s)
      expect send("desk", "status\n") == "status ann:stale bob:stale\n"
      wait(1s)
      expect exchange("ann", "").starts_with(
        "refused 0 not-current\nclosing {id}\npark {id} {asked + 21}\ntick {asked + 6}\n"
      )
    },
  )
}

fn with_room_for(connections: Int, scenario: fn()) {
  with_server_on(() => untimed_broker(connections), scenario)
}

// Signs in as ann, and asks for this many replies of 40 bytes without reading any. The broker's
// writes wait once 64 KB is unread.
fn stall(connection: Str, replies: Size, last_line: Str = "") {
  _ = expect_hold("ann", send(connection, sign_in_line("ann")))
  _ = write_bytes(connection, "parked 9000000000000000000\n".repeat(replies) + last_line, 0s)
  wait(100ms)
}

test "a controller that keeps stalling and reconnecting can't lock the operator out" {
  with_room_for(3, () => {
    for connection in ["first", "second", "third"] { stall(connection, 4000) }
    wait(2s)
    _ = expect_hold("operator", sign_in_operator())
    _ = expect_hold("bob", sign_in("bob"))
  })
}

type Backlog = Int where 0 <= it <= 4000
type Ending = nothing | half_a_line | bad_line | long_line | future_tick

// The backlog decides whether a write gets stuck, and how far the broker has read by then.
test "a telescope soon holds just one place, however its old connection was left" (
  replies: Backlog,
  ending: Ending,
) {
  last_line = match ending {
    :nothing => ""
    :half_a_line => "parked"
    :bad_line => "hello\n"
    :long_line => "x".repeat(300)
    :future_tick => ann_down.line(9000000000000000000)
  }

  with_room_for(2, () => {
    stall("old", replies, last_line)
    _ = expect_hold("ann", sign_in("ann"))
    wait(3s)
    _ = expect_hold("operator", sign_in_operator())
    expect send("desk", "status\n") == "status ann:stale bob:disconnected\n"
    expect_goodbye("bob", "", "full")
  })
}

test "a connection with no room for its goodbye gives up its place" {
  with_room_for(1, () => {
    // The replies leave 12 bytes of the 64 KB, and the goodbye has 13.
    stall("old", 1637, "parked 0\nparked 0\nhello\n")
    wait(3s)
    _ = expect_hold("operator", sign_in_operator())
  })
}

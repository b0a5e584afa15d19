// These tests hold the broker up at the worst moments, which a scene doesn't do by itself.
import net
import server/scenarios { close, wait }
import ./clients {
  ann_down, begin_closing, bob_down, bob_up, current_tick, exchange, publish, publish_at,
  publish_during, receive, request_closing, send, sign_in, sign_in_operator, with_everyone_on,
}
import ./main

with scenarios

// Each write that has `word` in it waits for `delay`, as it would for a client that's slow to read.
type SlowLink { word: Text, delay: Duration }

fn SlowLink.hold(self, bytes: [u8]) {
  if bytes.contains(@word) { _ = tasks.sleep(@delay) }
}

SlowLink is Net {
  forward listen,
    listen_as,
    accept,
    connect,
    connect_public,
    read,
    read_some,
    peek,
    wait_for_any,
    wait_for_close,
    bytes_written,
    unacked_bytes,
    peer_key,
    cancel_on_close,
    shutdown,
    cancel_holder,
    close,
    reset_on_close,
    is_open,
    keep_open,
    attach_to_task,
    write_pieces

  fn write_some(self, c: net.Conn, bytes: [u8]) -> Net.write_some {
    if bytes.contains(@word) { :sent(0) } else { Net.write_some(c, bytes) }
  }

  fn write(self, c: net.Conn, bytes: [u8]) -> Net.write {
    @hold(bytes)
    Net.write(c, bytes)
  }

  fn write_counted(self, c: net.Conn, bytes: [u8], idle: Duration) -> Net.write_counted {
    @hold(bytes)
    Net.write_counted(c, bytes, idle)
  }
}

fn slow_broker(word: Str, delay: Duration) -> u8 {
  with Net = SlowLink { word, delay } { main.main() }
}

test "`vouched` isn't sent if it ends while the operator's `accepted` is being written" {
  with_everyone_on(
    () => slow_broker("accepted", 1s),
    () => {
      close("bob")
      _ = publish(ann_down)
      id = request_closing()
      wait(1s)
      now = current_tick()
      _ = publish_at(now, ann_down)
      _ = sign_in_operator("watcher")

      expect send("desk", "secure bob {now}\n") == ""
      expect receive("watcher") == "vouched {id} bob\nsecured bob\n"
      _ = sign_in("bob")
      expect receive("watcher") == "blocked {id} bob:stale\nsecured\n"
      wait(1s)
      expect receive("desk") == "accepted bob\nblocked {id} bob:stale\n"
    },
  )
}

test "an all clear doesn't grow old behind a slow reply" {
  with_everyone_on(
    () => slow_broker("status", 1s),
    () => {
      (_, id) = begin_closing([ann_down, bob_down])
      wait(1s)
      now = current_tick()
      _ = publish_at(now, ann_down)

      // The all clear comes about while the first reply is being written, and ends during the
      // second.
      expect send("desk", "status\nstatus\nstatus\n") == ""
      _ = publish_at(now, bob_down)
      wait(1s)
      expect receive("desk") == "status bob:unheard\nclear {id}\n"
      _ = publish_at(now, bob_up)
      wait(2s)
      expect receive("desk") == "status\nblocked {id} bob:in-path\nstatus bob:in-path\n"
    },
  )
}

test "a controller whose clearance lapses while it's being accepted is asked again" {
  with_everyone_on(
    () => slow_broker("accepted", 6s),
    () => {
      asked = current_tick()
      id = request_closing()
      park = "park {id} {asked + 21}\n"
      expect publish_at(asked, ann_down) == "closing {id}\n{park}"
      expect send("ann", "parked {id}\n") == ""
      wait(6s)
      expect receive("ann") == "accepted {id}\n{park}"
    },
  )
}

test "a stalled operator holds up nobody, and skips an all clear that's no longer true" {
  with_everyone_on(
    () => slow_broker("status", 5s),
    () => {
      _ = sign_in_operator("stalled")
      expect send("stalled", "status\n") == ""
      (t, id) = begin_closing([ann_down, bob_down])
      publish_during(t + 1, t + 1, [ann_down, bob_down])
      expect receive("desk") == "clear {id}\n"
      publish_during(t + 2, t + 2, [ann_down])
      _ = publish(bob_up)
      expect receive("desk") == "blocked {id} bob:in-path\n"
      wait(2s)
      expect receive("stalled")
        == "status ann:stale bob:stale\nclosing {id}\nblocked {id} bob:in-path\n"
    },
  )
}

test "a stalled controller goes stale, and hears the warning before its next tick" {
  with_everyone_on(
    () => slow_broker("refused", 6s),
    () => {
      asked = current_tick()
      _ = send("ann", "{ann_down.line(asked)}parked 0\n")
      id = request_closing()
      expect send("desk", "status\n") == "status ann:unheard bob:stale\n"
      wait(5s)
      expect send("desk", "status\n") == "status ann:stale bob:stale\n"
      wait(1s)
      expect exchange("ann", "").starts_with(
        "refused 0 not-current\nclosing {id}\npark {id} {asked + 21}\ntick {asked + 6}\n"
      )
    },
  )
}

// These tests restart the whole broker, and check what one run makes of another's.
import server/scenarios { checkpoint, close, kill, move_clock, send_sigterm, start, wait }
import ./clients {
  current_tick, publish, ranch_file, receive, request_closing, send, sign_in, sign_in_operator,
  telescope_tokens, wait_for_tick, with_machine,
}

with scenarios

const ann_low = "altaz 5 5"
const bob_low = "equatorial -3 0 east"

// Signs in afresh, and sends an old position and a reply, which mustn't be accepted.
fn expect_resend_refused(position: Str, id: Str) {
  close("ann")
  _ = sign_in("ann")
  answer = send("ann", "{position}parked {id}\n")
  expect answer == "refused {id} stale\n" or answer == "bye future-tick\n"
}

test "a position from before a restart never gives the all clear" {
  is_same_date = each(false, true)
  with_machine(ranch_file, telescope_tokens, false, () => {
    began = checkpoint().at
    start([])
    seventh = current_tick() + 6
    _ = sign_in("ann")
    wait(5s)
    wait_for_tick("ann", seventh)
    position = "position {seventh} {ann_low}\n"
    expect send("ann", position) == ""
    kill()
    if is_same_date { move_clock(Duration.from_ms(began - checkpoint().at)) }
    start([])

    first = current_tick()
    _ = sign_in("bob")
    _ = publish("bob", bob_low)
    _ = sign_in_operator()
    id = request_closing()
    for tick in first + 1..=first + 15 {
      wait_for_tick("bob", tick)
      _ = send("bob", "position {tick} {bob_low}\n")
      expect_resend_refused(position, id)
    }

    expect receive("desk") == ""
    close("ann")
    _ = sign_in("ann")
    expect send("ann", "position {first + 15} {ann_low}\nparked {id}\n") == "accepted {id}\n"
    expect receive("desk") == "clear {id}\n"
  })
}

type Seconds = Int where 0 <= it <= 8
type DateChange = unchanged | back_to_start | back_an_hour | forward_an_hour

data Run { seconds: Seconds, is_killed: Bool, downtime: Seconds, date_change: DateChange }

// A position only counts if it's dated from a sign-in to the present, so that's all in one run.
test "no two runs share a tick, and every tick is exact as a float" (runs: [Run; 4]) {
  with_machine(ranch_file, telescope_tokens, false, () => {
    var earlier = List<Int>()
    for run in runs {
      began = checkpoint().at
      start([])
      first = current_tick()
      wait(Duration.from_seconds(run.seconds))
      expect current_tick() == first + run.seconds

      // There's room to count for ages below 2^53, and the runs wouldn't meet in ten days.
      expect 0 <= first < 1 << 52 and earlier.all(other => (first - other).abs() > 1 << 20)
      earlier.push(first)

      if run.is_killed { kill() } else { send_sigterm() }
      wait(Duration.from_seconds(run.downtime))
      match run.date_change {
        :unchanged => {}
        :back_to_start => move_clock(Duration.from_ms(began - checkpoint().at))
        :back_an_hour => move_clock(-1h)
        :forward_an_hour => move_clock(1h)
      }
    }
  })
}

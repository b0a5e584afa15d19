// Plays generated scripts, which send an operator's lines and hang up without reading the answers.
import server/scenarios { close, main_host, wait, write_bytes }
import ./clients { current_tick, expect_hold, sign_in_line, sign_in_operator, with_server_on }
import ./linux_net

with scenarios

type Pier = ann | bob

// The network holds 64 KB each way. A whole script fits, so it all reaches the broker. Its answers
// may not, so the broker's write may be waiting when the script hangs up.
type Requests = Int where 0 <= it <= 1000

type Step = status(Requests) | close | reopen | secure(Pier) | release(Pier) | bogus | long_line
type Steps = List<Step> where it.size <= 8

// What a script has written, and what should come of it.
data Script {
  text: Text = "",
  tick: Int,
  roof: Text = "hold",
  id: Int,
  secured: Set<Pier> = Set(),
  released: Set<Pier> = Set(),
  has_verdict: Bool = false,
  has_ended: Bool = false,
}

// It all happens in one tick, so a pier can't be secured once it has been released.
fn Script.add(edit self, step: Step) {
  @text.add(match step {
    :status(requests) => "status\n".repeat(requests)
    :close => "close\r\n"
    :reopen => "reopen {@id}\n"
    :secure(pier) => "secure {pier.name} {@tick}\n"
    :release(pier) => "release {pier.name}\n"
    :bogus => "bogus\n"
    :long_line => "close{" ".repeat(300)}\n"
  })

  if @has_ended { return }
  match step {
    :status(_) => {}
    :close => if @roof != "closing" {
      @roof = "closing"
      @id += 1
    }
    :reopen => @roof = "reopened"
    :secure(pier) => if not @released.has(pier) { @secured.add(pier) }
    :release(pier) => {
      @secured.swap_remove(pier)
      @released.add(pier)
    }
    :bogus | :long_line => @has_ended = true
  }

  @has_verdict = @roof == "closing" and (@has_verdict or @secured.size == Pier.all.size)
}

// What the next operator to sign in should be told.
fn Script.greeting(self) -> Text {
  names = Pier.all.filter(pier => @secured.has(pier)).map(pier => " {pier.name}").join("")
  others = Pier.all.filter(pier => not @secured.has(pier)).map(pier => " {pier.name}:disconnected")
  var text = "welcome operator\n{@roof} {@id}\n"
  if @has_verdict and others.is_empty() {
    text.add("vouched {@id}{names}\n")
  } else if @has_verdict {
    text.add("blocked {@id}{others.join("")}\n")
  }

  if names != "" { text.add("secured{names}\n") }
  text
}

fn with_broker(scenario: fn()) { with_server_on(() => linux_net.run_broker(), scenario) }

fn play_script(waits_for_welcome: Bool, is_broker_late: Bool, steps: [Step]) {
  with_broker(() => {
    id = expect_hold("operator", sign_in_operator()).to_int() else panic("an id is a number")
    var script = Script { tick: current_tick(), id }
    if waits_for_welcome {
      _ = sign_in_operator("script")
    } else {
      script.text = sign_in_line("desk")
    }

    for step in steps { script.add(step) }

    // Work takes no time in a scene, so the broker otherwise answers all that it has room for
    // first.
    if is_broker_late { main_host().pause(50ms) }
    _ = write_bytes("script", script.text + "close", 0s)  // That line is unfinished.
    close("script")
    wait(100ms)
    expect sign_in_operator("latecomer") == script.greeting()
  })
}

test "each whole line counts once and in order, up to a bad one, though its operator hangs up" (
  waits_for_welcome: Bool,
  is_broker_late: Bool,
  steps: Steps,
) {
  play_script(waits_for_welcome, is_broker_late, steps)
}

test "a line counts though it's behind more answers than the network holds" {
  steps: List<Step> = [:secure(:bob), :status(1000), :status(1000), :release(:bob), :close]
  play_script(each(true, false), each(true, false), steps)
}

test "a script's `release` withdraws the `vouched` that its earlier lines brought" {
  play_script(false, true, [:secure(:ann), :secure(:bob), :close, :release(:bob)])
}

test "nothing counts once the broker has given up on an operator that doesn't read" {
  with_broker(() => {
    _ = sign_in_operator("stalled")
    _ = write_bytes("stalled", "status\n".repeat(2000) + "close\n", 0s)
    wait(2m)
    close("stalled")
    _ = expect_hold("operator", sign_in_operator())
  })
}

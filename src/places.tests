// Who gets a place at a broker that has few to spare, and how soon an old connection gives one up.
import tasks
import server/listener
import server/scenarios { close, main_host, start, wait, write_bytes }
import ./clients {
  Holder, ann_down, current_tick, expect_goodbye, expect_hold, ranch_file, receive, request_closing,
  send, sign_in, sign_in_line, sign_in_operator, telescope_tokens, token_list, token_of,
  untimed_broker, with_program, with_server_on,
}
import ./linux_net
import ./talk

with scenarios

type LeftOver = Int where 0 <= it <= 3
type Times = Int where 1 <= it <= 8
type Nth = Int where 0 <= it <= 3

type Event = sign_in(Holder, Times) | hang_up(Holder, Nth)
type Events = List<Event> where it.size <= 12

const operator_tokens: Text = "{token_list(["desk", "rain"])},desk:{token_of("spare")}"

fn with_places(left_over: LeftOver, scenario: fn()) {
  total = Holder.all.size + 4 + left_over
  with_program(() => linux_net.run_broker(total), ranch_file, telescope_tokens, false, () => {
    start(["OPERATOR_TOKENS={operator_tokens}"])
    scenario()
  })
}

data Client { holder: Holder, connection: Text }

// Who should be signed in, with the oldest first.
data Crowd { left_over: LeftOver, clients: List<Client> = [], count: Int = 0 }

fn Crowd.connections_of(self, holder: Holder) -> List<Text> {
  @clients.filter(client => client.holder == holder).map(client => client.connection)
}

fn Crowd.sign_in(edit self, holder: Holder) {
  @count += 1
  connection = "{holder.name} {@count}"
  expect send(connection, sign_in_line(holder.name)).starts_with("welcome {holder.welcome}\nhold ")

  extras = [Holder.desk, Holder.rain].sum(operator => max(@connections_of(operator).size - 1, 0))
  may_add = holder.role == "operator" and extras < @left_over
  if not may_add and @clients.find_where(client => client.holder == holder) is some(oldest) {
    expect receive(@clients.remove(oldest).connection) == "bye replaced\n"
  }

  @clients.push(Client { holder, connection })
}

fn Crowd.play(edit self, event: Event) {
  match event {
    :sign_in(holder, times) => for _ in 0..times { @sign_in(holder) }
    :hang_up(holder, nth) => if @connections_of(holder).get(nth) is some(connection) {
      close(connection)
      @clients.retain(client => client.connection != connection)
    }
  }

  // Nobody else is disturbed.
  expect tasks.map(@clients, client => receive(client.connection)).all(heard => heard == "")
}

test "everyone can always sign in, and only ever replaces their own oldest connection" (
  left_over: LeftOver,
  events: Events,
) {
  with_places(left_over, () => {
    var crowd = Crowd { left_over }
    for event in events { crowd.play(event) }
    for holder in Holder.all { crowd.play(:sign_in(holder, 1)) }
  })
}

test "two tokens with one name share that operator's place" {
  with_places(0, () => {
    _ = sign_in_operator()
    _ = expect_hold("operator", send("spare", "operator {token_of("spare")}\n"))
    expect_goodbye("desk", "", "replaced")
  })
}

test "of two operators that sign in at once, just one gets the last place that's left over" {
  with_places(1, () => {
    operators = [Holder.desk, Holder.rain]
    for operator in operators { _ = sign_in(operator.name) }
    greetings = simulate(only: [], () => {
      tasks.map(operators, operator => send("new {operator.name}", sign_in_line(operator.name)))
    })

    for greeting in greetings { _ = expect_hold("operator", greeting) }
    expect receive("desk") + receive("rain") == "bye replaced\n"
  })
}

test "replacing an operator's connection changes nothing, and nor does what it sends afterward" {
  with_places(0, () => {
    tick = current_tick()
    _ = sign_in_operator()
    id = request_closing()
    _ = send("desk", "secure ann {tick}\nsecure bob {tick}\n")
    expect sign_in_operator("new")
      == "welcome operator\nclosing {id}\nvouched {id} ann bob\nsecured ann bob\n"
    expect_goodbye("desk", "release bob\nreopen {id}\n", "replaced")
    close("desk")
    expect receive("new") == ""
  })
}

test "an operator that keeps stalling and reconnecting can't lock a controller out" {
  with_places(0, () => {
    stalled = List.filled_by(12, i => "stalled {i}")
    for connection in stalled {
      _ = expect_hold("operator", sign_in_operator(connection))
      _ = write_bytes(connection, "status\n".repeat(2000) + "close\n", 0s)
      wait(100ms)
    }

    // The broker ended them all before it came to their `close`.
    _ = sign_in_operator()
    for connection in stalled { close(connection) }
    _ = expect_hold("ann", sign_in("ann"))
  })
}

test "a script's lines all count, though the next script replaces it at once" {
  requests = "status\n".repeat(each(0, 2, 2000))
  with_places(0, () => {
    tick = current_tick()
    _ = send("rain", "{sign_in_line("rain")}secure ann {tick}\nsecure bob {tick}\n")

    main_host().pause(50ms)
    for line in ["release ann", "release bob", "close"] {
      _ = write_bytes("script", "{sign_in_line("desk")}{requests}{line}\n", 0s)
      close("script")
    }

    expect receive("rain").contains("closing ")
    expect send("rain", "status\n") == "status ann:disconnected bob:disconnected\n"
  })
}

// Strangers that can't be evicted fill all but `free` of the places, so that a test can see whether
// a single one is given up. There are no ticks, which would wake a connection that had been missed.
fn with_room_for(free: Int, scenario: fn()) {
  total = needed(telescopes: 2, operators: 1)
  options = listener.Options { ..talk.options, max_connections: total, evict_when_full: :never }
  with_server_on(
    () => untimed_broker(options),
    () => {
      for i in free..total { _ = write_bytes("stranger {i}", "", 0s) }
      scenario()
    },
  )
}

// Signs in as ann, and asks for this many replies of 40 bytes without reading any. The broker's
// writes wait once 64 KB is unread.
fn stall(connection: Str, replies: Size, last_line: Str = "") {
  _ = expect_hold("ann", send(connection, sign_in_line("ann")))
  _ = write_bytes(connection, "parked 9000000000000000000\n".repeat(replies) + last_line, 0s)
  wait(100ms)
}

test "a controller that keeps stalling and reconnecting can't lock the operator out" {
  with_room_for(3, () => {
    for connection in ["first", "second", "third"] { stall(connection, 4000) }
    wait(2s)
    _ = expect_hold("operator", sign_in_operator())
    _ = expect_hold("bob", sign_in("bob"))
  })
}

type Backlog = Int where 0 <= it <= 4000
type Ending = nothing | half_a_line | bad_line | long_line | future_tick

// The backlog decides whether a write gets stuck, and how far the broker has read by then.
test "a telescope soon holds just one place, however its old connection was left" (
  replies: Backlog,
  ending: Ending,
) {
  last_line = match ending {
    :nothing => ""
    :half_a_line => "parked"
    :bad_line => "hello\n"
    :long_line => "x".repeat(300)
    :future_tick => ann_down.line(9000000000000000000)
  }

  with_room_for(2, () => {
    stall("old", replies, last_line)
    _ = expect_hold("ann", sign_in("ann"))
    wait(3s)
    _ = expect_hold("operator", sign_in_operator())
    expect send("desk", "status\n") == "status ann:stale bob:disconnected\n"
    expect_goodbye("bob", "", "full")
  })
}

test "a connection with no room for its goodbye gives up its place" {
  with_room_for(1, () => {
    // The replies leave 12 bytes of the 64 KB, and the goodbye has 13.
    stall("old", 1637, "parked 0\nparked 0\nhello\n")
    wait(3s)
    _ = expect_hold("operator", sign_in_operator())
  })
}

// Clients sign in and hang up in a generated order, at a broker with few places to spare.
import tasks
import server/listener
import server/scenarios { close }
import ./clients { ranch_file, receive, send, telescope_tokens, with_program }
import ./main
import ./talk

with scenarios

table Holder | role: Str   | welcome: Str {
  ann        | "telescope" | "ann"
  bob        | "telescope" | "bob"
  desk       | "operator"  | "operator"
  rain       | "operator"  | "operator"
}

fn Holder.sign_in_line(self) -> Text { "{@role} {@name}-token-0123456789\n" }

type LeftOver = Int where 0 <= it <= 3
type Times = Int where 1 <= it <= 8
type Nth = Int where 0 <= it <= 3

type Event = sign_in(Holder, Times) | hang_up(Holder, Nth)
type Events = List<Event> where it.size <= 12

fn with_places(left_over: LeftOver, scenario: fn()) {
  options = listener.Options { ..talk.options, max_connections: Holder.all.size + 4 + left_over }
  with_program(
    () => {
      main.run(options) catch _ { return 2 }
      0
    },
    ranch_file,
    telescope_tokens,
    false,
    () => {
      scenarios.start(["OPERATOR_TOKENS=desk:desk-token-0123456789,rain:rain-token-0123456789"])
      scenario()
    },
  )
}

data Client { holder: Holder, connection: Text }

// Who should be signed in, with the oldest first.
data Crowd { left_over: LeftOver, clients: List<Client> = [], count: Int = 0 }

fn Crowd.connections_of(self, holder: Holder) -> List<Text> {
  @clients.filter(client => client.holder == holder).map(client => client.connection)
}

fn Crowd.sign_in(edit self, holder: Holder) {
  @count += 1
  connection = "{holder.name} {@count}"
  expect send(connection, holder.sign_in_line()).starts_with("welcome {holder.welcome}\nhold ")

  extras = [Holder.desk, Holder.rain].sum(operator => max(@connections_of(operator).size - 1, 0))
  may_add = holder.role == "operator" and extras < @left_over
  if not may_add and @clients.find_where(client => client.holder == holder) is some(oldest) {
    expect receive(@clients.remove(oldest).connection) == "bye replaced\n"
  }

  @clients.push(Client { holder, connection })
}

fn Crowd.play(edit self, event: Event) {
  match event {
    :sign_in(holder, times) => for _ in 0..times { @sign_in(holder) }
    :hang_up(holder, nth) => if @connections_of(holder).get(nth) is some(connection) {
      close(connection)
      @clients.retain(client => client.connection != connection)
    }
  }

  // Nobody else is disturbed.
  expect tasks.map(@clients, client => receive(client.connection)).all(heard => heard == "")
}

test "everyone can always sign in, and only ever replaces their own oldest connection" (
  left_over: LeftOver,
  events: Events,
) {
  with_places(left_over, () => {
    var crowd = Crowd { left_over }
    for event in events { crowd.play(event) }
    for holder in Holder.all { crowd.play(:sign_in(holder, 1)) }
  })
}

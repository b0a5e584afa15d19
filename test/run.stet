// Takes the built broker through a whole closing on real sockets, with the largest ranch that it
// allows, the longest names and the fewest open files that it will start with.
import exec
import io
import net
import settings
import streams

const telescope_count = 1000
const operator_token = "operator-0123456789abcdef"

unique type Client { socket: net.Conn, lines: streams.LineReader }

fn Client.new(port: net.Port, sign_in: Str) -> Client {
  client = Client {
    socket: net.connect("127.0.0.1", port),
    lines: streams.LineReader.new_fail_fast(64 << 10),
  }

  client.send(sign_in)
  client
}

fn Client.send(self, line: Str) { @socket.add("{line}\n".bytes) }

// Skips to the next line that begins with `prefix`, and returns the rest of it.
fn Client.wait_for(edit self, prefix: Str) -> Text {
  while @socket.next_line(edit @lines) {
    line = @lines.line().utf8_lossy()
    if line.strip_prefix(prefix) is some(rest) { return rest }
    if line.starts_with("clear ") { panic("an all clear came while waiting for {prefix}") }
  }

  panic("the connection closed before {prefix}")
}

fn name(index: Int) -> Text { "pier-{index.zero_pad(27)}" }

fn token(index: Int) -> Text { "token-{index.zero_pad(26)}" }

fn save_ranch() {
  mount = `{"type":"altaz","pivot_mm":1000,"tube":{"front_mm":800,"back_mm":400,"radius_mm":150}}`
  telescopes = List.filled_by(telescope_count, i => {
    "\{\"name\":\"{name(i)}\",\"park_seconds\":600,\"mount\":{mount}}"
  })

  roof = `"latitude":31.5,"roof_path_mm":1700,"max_position_age_seconds":60`
  io.save("ranch.json", "\{{roof},\"telescopes\":[{telescopes.join(",")}]}")
}

fn close_roof(port: net.Port) {
  var operator = Client(port, "operator {operator_token}"), controllers = List<Client>()
  for i in 0..telescope_count { controllers.push(Client(port, "telescope {token(i)}")) }
  for edit controller in controllers {
    controller.send("position {controller.wait_for("tick ")} altaz 75 180")
  }

  operator.send("close")
  id = operator.wait_for("closing ")
  operator.send("status")
  if operator.wait_for("status ").words().count() != telescope_count { panic("a tube is missing") }

  // All but the first park.
  for i, edit controller in controllers {
    _ = controller.wait_for("park {id} ")
    controller.send("position {controller.wait_for("tick ")} altaz 5 180")
    if i > 0 { controller.send("parked {id}") }
  }

  for edit controller in controllers[1..] { _ = controller.wait_for("accepted {id}") }
  operator.send("status")
  if operator.wait_for("status ") != "{name(0)}:unconfirmed" { panic("the wrong obstructions") }
  controllers[0].send("parked {id}")
  _ = operator.wait_for("clear {id}")

  _ = controllers.remove(0)
  if operator.wait_for("blocked {id} ") != "{name(0)}:disconnected" { panic("no withdrawal") }
}

// Returns none if the broker refuses to start with this limit on open files. Its soft limit is the
// usual 1024 at most, which it has to raise for itself.
fn start_broker(port: net.Port, max_files: Int) -> exec.Child? {
  program = Env.get("PROGRAM") else panic("PROGRAM isn't set")
  tokens = List.filled_by(telescope_count, i => "{name(i)}:{token(i)}").join(",")
  command = exec.any_program(program, ["--listen", "127.0.0.1:{port}", "--ranch", "ranch.json"])
  start = exec.Start {
    output: :pipe,
    error: :inherit,
    limits: [exec.ResourceLimit { resource: :files, soft: min(max_files, 1024), hard: max_files }],
    settings: [
      exec.any_env("TELESCOPE_TOKENS", tokens),
      exec.any_env("OPERATOR_TOKENS", "desk:{operator_token}"),
    ],
  }

  :started(server) = exec.start(command, start) else panic("the broker couldn't be run")
  if Exec.stream(server, :output)?.next() is not none { return server }
  if Exec.wait(server) is not :exited(2) { panic("the broker didn't refuse cleanly") }
  none
}

fn stop_broker(take server: exec.Child) {
  if exec.stop(server, :term, 10s) is not :exited(0) { panic("the broker didn't stop cleanly") }
}

// Finds the lowest limit on open files that the broker will start with.
fn fewest_files(port: net.Port) -> Int {
  var too_few = 1000, enough = 2048
  while enough - too_few > 1 {
    middle = (too_few + enough) / 2
    if start_broker(port, middle) is some(server) {
      stop_broker(server)
      enough = middle
    } else {
      too_few = middle
    }
  }

  enough
}

fn main() {
  port = settings.port("PORT") else panic("PORT isn't set")
  save_ranch()

  // If the broker starts at all, it has room for everyone.
  server = start_broker(port, fewest_files(port)) else panic("the broker didn't start")
  close_roof(port)
  stop_broker(server)
}

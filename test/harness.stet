// Helpers for the scripts, which run the built broker on real sockets.
import exec
import io
import net
import streams

const example_ranch: Str = embed "../ranch.example.json"

pub const max_telescopes = 1000

// The sign-in lines for the usual Setup.
pub const ann = "telescope ann-token-0123456789"
pub const bob = "telescope bob-token-0123456789"
pub const desk = "operator desk-token-0123456789"

pub data Setup {
  ranch: Text = example_ranch,
  telescope_tokens: Text = "ann:ann-token-0123456789,bob:bob-token-0123456789",
  operator_tokens: Text = "desk:desk-token-0123456789",
  max_files: Int = 256,  // That makes 160 places.
  memory: Text = "64M",  // README.md says that this is enough for the largest ranch.
}

// A ranch of like telescopes, with the longest names.
pub data Layout { telescopes: Size, operators: Size, max_files: Int, roof_path_mm: Int = 1700 }

pub fn name(index: Int) -> Text { "pier-{index.zero_pad(27)}" }

fn token(index: Int) -> Text { "token-{index.zero_pad(26)}" }

fn operator_token(index: Int) -> Text { "operator-{index.zero_pad(23)}" }

// The sign-in lines for a Layout.
pub fn nth_telescope(index: Int) -> Text { "telescope {token(index)}" }

pub fn nth_operator(index: Int) -> Text { "operator {operator_token(index)}" }

pub fn Layout.setup(self) -> Setup {
  mount = `{"type":"altaz","pivot_mm":1000,"tube":{"front_mm":800,"back_mm":400,"radius_mm":150}}`
  telescopes = List.filled_by(@telescopes, i => {
    "\{\"name\":\"{name(i)}\",\"park_seconds\":600,\"mount\":{mount}}"
  })

  roof = "\"latitude\":31.5,\"roof_path_mm\":{@roof_path_mm},\"max_position_age_seconds\":60"
  Setup {
    ranch: "\{{roof},\"telescopes\":[{telescopes.join(",")}]}",
    telescope_tokens: List.filled_by(@telescopes, i => "{name(i)}:{token(i)}").join(","),
    operator_tokens: List.filled_by(@operators, i => "desk-{i}:{operator_token(i)}").join(","),
    max_files: @max_files,
  }
}

pub unique type Client { socket: net.Conn, lines: streams.LineReader }

pub fn Client.new(port: net.Port, sign_in: Str) -> Client {
  client = Client {
    socket: net.connect("127.0.0.1", port),
    lines: streams.LineReader.new_fail_fast(64 << 10),
  }

  client.send(sign_in)
  client
}

pub fn Client.send(self, line: Str) { @socket.add("{line}\n".bytes) }

pub fn Client.hang_up(self) { Net.close(@socket) }

// Closes only the sending side, and returns the lines that are left to read, apart from ticks.
pub fn Client.finish(edit self) -> List<Text> {
  Net.shutdown(@socket)
  var rest = List<Text>()
  while @socket.next_line(edit @lines) { rest.push(@lines.line().utf8_lossy()) }
  rest.filter(line => not line.starts_with("tick "))
}

// Skips to the next line that begins with `prefix`, and returns the rest of it.
pub fn Client.wait_for(edit self, prefix: Str) -> Text {
  while @socket.next_line(edit @lines) {
    line = @lines.line().utf8_lossy()
    if line.strip_prefix(prefix) is some(rest) { return rest }
    if line.starts_with("clear ") { panic("an all clear came while waiting for {prefix}") }
  }

  panic("the connection closed before {prefix}")
}

// Panics unless this is the next line, apart from ticks.
pub fn Client.expect_line(edit self, expected: Str) {
  var line = @wait_for("")
  while line.starts_with("tick ") { line = @wait_for("") }
  if line != expected {
    panic("got {line.first_bytes(80)}, and not {expected.first_bytes(80)}")
  }
}

// The soft limit on open files is the usual 1024 at most, which the broker has to raise for itself.
fn prepare(port: net.Port, setup: Setup) -> (exec.Command, exec.Start) {
  io.save("ranch.json", setup.ranch)
  program = Env.get("PROGRAM") else panic("PROGRAM isn't set")
  command = exec.any_program(program, ["--listen", "127.0.0.1:{port}", "--ranch", "ranch.json"])
  files = setup.max_files
  start = exec.Start {
    limits: [exec.ResourceLimit { resource: :files, soft: min(files, 1024), hard: files }],
    settings: [
      exec.any_env("TELESCOPE_TOKENS", setup.telescope_tokens),
      exec.any_env("OPERATOR_TOKENS", setup.operator_tokens),
      exec.any_env("STET_MEMORY", setup.memory),
    ],
  }

  (command, start)
}

// Panics unless the broker exits with 2 before it listens, and its error has all of these.
pub fn expect_no_start(port: net.Port, setup: Setup, phrases: [Str]) {
  (command, start) = prepare(port, setup)
  run = exec.run(command, start, timeout: 10s)
  if run.status is not :exited(2) or not run.unchecked_output.is_empty() {
    panic("the broker started")
  }

  for phrase in phrases {
    if not run.error.contains(phrase) { panic("no {phrase} in {run.error.utf8_lossy()}") }
  }
}

// Returns none if the broker refuses to start.
fn start_broker(port: net.Port, setup: Setup) -> exec.Child? {
  (command, start) = prepare(port, setup)
  :started(server) = exec.start(command, exec.Start { ..start, output: :pipe, error: :inherit })
    else panic("the broker couldn't be run")
  if Exec.stream(server, :output)?.next() is not none { return server }
  if Exec.wait(server) is not :exited(2) { panic("the broker didn't refuse cleanly") }
  none
}

fn stop_broker(take server: exec.Child) {
  if exec.stop(server, :term, 10s) is not :exited(0) { panic("the broker didn't stop cleanly") }
}

pub fn with_broker<E>(port: net.Port, setup: Setup, play: fn() fails E) {
  server = start_broker(port, setup) else panic("the broker didn't start")
  play()
  stop_broker(server)
}

// Finds the layout that's nearest to being refused, between a number that the broker refuses and
// one that it starts with.
pub fn tightest(port: net.Port, refused: Int, accepted: Int, layout: fn(Int) -> Layout) -> Layout {
  var bad = refused, good = accepted
  while (good - bad).abs() > 1 {
    middle = (bad + good) / 2
    if start_broker(port, layout(middle).setup()) is some(server) {
      stop_broker(server)
      good = middle
    } else {
      bad = middle
    }
  }

  layout(good)
}

// Returns the largest ranch, with the fewest open files that the broker will start with.
pub fn largest_ranch(port: net.Port) -> Layout {
  tightest(port, 1000, 2048, max_files => Layout {
    telescopes: max_telescopes,
    operators: 1,
    max_files,
  })
}

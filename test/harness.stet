// Helpers for the scripts, which run the built broker on real sockets.
import exec
import io
import net
import streams

const example_ranch: Str = embed "../ranch.example.json"

pub data Setup {
  ranch: Text = example_ranch,
  telescope_tokens: Text = "ann:ann-token-0123456789,bob:bob-token-0123456789",
  operator_tokens: Text = "desk:desk-token-0123456789",
  max_files: Int = 256,  // That makes 160 places.
}

pub unique type Client { socket: net.Conn, lines: streams.LineReader }

pub fn Client.new(port: net.Port, sign_in: Str) -> Client {
  client = Client {
    socket: net.connect("127.0.0.1", port),
    lines: streams.LineReader.new_fail_fast(64 << 10),
  }

  client.send(sign_in)
  client
}

pub fn Client.send(self, line: Str) { @socket.add("{line}\n".bytes) }

pub fn Client.hang_up(self) { Net.close(@socket) }

// Skips to the next line that begins with `prefix`, and returns the rest of it.
pub fn Client.wait_for(edit self, prefix: Str) -> Text {
  while @socket.next_line(edit @lines) {
    line = @lines.line().utf8_lossy()
    if line.strip_prefix(prefix) is some(rest) { return rest }
    if line.starts_with("clear ") { panic("an all clear came while waiting for {prefix}") }
  }

  panic("the connection closed before {prefix}")
}

// Panics unless this is the next line, apart from ticks.
pub fn Client.expect_line(edit self, expected: Str) {
  var line = @wait_for("")
  while line.starts_with("tick ") { line = @wait_for("") }
  if line != expected {
    panic("got {line.first_bytes(80)}, and not {expected.first_bytes(80)}")
  }
}

// Returns none if the broker refuses to start. Its soft limit on open files is the usual 1024 at
// most, which it has to raise for itself.
pub fn start_broker(port: net.Port, setup: Setup) -> exec.Child? {
  io.save("ranch.json", setup.ranch)
  program = Env.get("PROGRAM") else panic("PROGRAM isn't set")
  command = exec.any_program(program, ["--listen", "127.0.0.1:{port}", "--ranch", "ranch.json"])
  files = setup.max_files
  start = exec.Start {
    output: :pipe,
    error: :inherit,
    limits: [exec.ResourceLimit { resource: :files, soft: min(files, 1024), hard: files }],
    settings: [
      exec.any_env("TELESCOPE_TOKENS", setup.telescope_tokens),
      exec.any_env("OPERATOR_TOKENS", setup.operator_tokens),
    ],
  }

  :started(server) = exec.start(command, start) else panic("the broker couldn't be run")
  if Exec.stream(server, :output)?.next() is not none { return server }
  if Exec.wait(server) is not :exited(2) { panic("the broker didn't refuse cleanly") }
  none
}

pub fn stop_broker(take server: exec.Child) {
  if exec.stop(server, :term, 10s) is not :exited(0) { panic("the broker didn't stop cleanly") }
}

pub fn with_broker<E>(port: net.Port, setup: Setup, play: fn() fails E) {
  server = start_broker(port, setup) else panic("the broker didn't start")
  play()
  stop_broker(server)
}

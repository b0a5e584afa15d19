// The lines that clients send and receive, which README.md describes.
part proofs/lines

import ./broker {
  Answer, ControllerView, Entry, OperatorView, Phase, Reason, Refusal, Tick, Verdict,
}
import ./mount { Azimuth, Elevation, HourAngle, PierSide, Pose }
import ./ranch { Name, Ranch }

pub const max_line_size = 256

pub type SignIn = telescope(token: Text) | operator(token: Text)
pub type ControllerCommand = position(tick: Tick, pose: Pose) | parked(id: Int)

pub type OperatorCommand =
  | status
  | close
  | reopen(id: Int)
  | secure(name: Name, tick: Tick)
  | release(name: Name)

// Why the broker is ending a connection, and the word for that in its `bye`.
pub table Goodbye | word: Literal {
  bad_line        | "bad-line"
  bad_token       | "bad-token"
  try_later       | "try-later"
  future_tick     | "future-tick"
  wrong_mount     | "wrong-mount"
  replaced        | "replaced"
  idle            | "idle"
  full            | "full"
  shutdown        | "shutdown"
}

pub fn parse_sign_in(line: [u8]) -> SignIn? {
  match (try line.utf8()).words().list() {
    ["telescope", token] => :telescope(token)
    ["operator", token] => :operator(token)
    else => none
  }
}

pub fn parse_controller_command(line: [u8]) -> ControllerCommand? {
  claim every command: ControllerCommand {
    (result == command) == (line.utf8() is some(text) and spells(text.words().list(), command))
  }

  // A position is refused for its angles just when one is outside README.md's ranges. Those are
  // written out, so that a change to the types can't change this too.
  claim if line.utf8() is some(text) {
    match text.words().list() {
      ["position", tick, "altaz", altitude, azimuth] => (result is not none)
        == (is_tick(tick) and is_within(altitude, -90.0, 90.0) and is_within(azimuth, 0.0, 360.0))
      ["position", tick, "equatorial", hours, declination, "east" | "west"] => (result is not none)
        == (is_tick(tick) and is_within(hours, -12.0, 12.0) and is_within(declination, -90.0, 90.0))
      else => true
    }
  }

  words = (try line.utf8()).words().list()
  match words {
    ["position", tick, ..] =>
      :position(try Tick.of(try tick.parse_digits(10)), try parse_pose(words[2..]))
    ["parked", id] => :parked(try id.parse_digits(10))
    else => none
  }
}

// What a controller's words mean, as README.md gives them.
spec fn spells(words: [Str], command: ControllerCommand) -> Bool {
  match command {
    :position(tick, :altaz(altitude, azimuth)) => words.size == 5
      and words[0] == "position"
      and words[1].parse_digits(10) == tick
      and words[2] == "altaz"
      and words[3].to_float() == altitude
      and words[4].to_float() == azimuth
    :position(tick, :equatorial(hour_angle, declination, side)) => words.size == 6
      and words[0] == "position"
      and words[1].parse_digits(10) == tick
      and words[2] == "equatorial"
      and words[3].to_float() == hour_angle
      and words[4].to_float() == declination
      and words[5] == if side is :east { "east" } else { "west" }
    :parked(id) => words.size == 2 and words[0] == "parked" and words[1].parse_digits(10) == id
  }
}

spec fn is_tick(word: Str) -> Bool { word.parse_digits(10) is not none }

spec fn is_within(word: Str, low: F64, high: F64) -> Bool {
  word.to_float() is some(angle) and low <= angle <= high
}

fn parse_pose(words: [Str]) -> Pose? {
  match words {
    ["altaz", altitude, azimuth] =>
      :altaz(try Elevation.of(try altitude.to_float()), try Azimuth.of(try azimuth.to_float()))
    ["equatorial", hour_angle, declination, side] => :equatorial(
      try HourAngle.of(try hour_angle.to_float()),
      try Elevation.of(try declination.to_float()),
      try PierSide.from_name(side),
    )
    else => none
  }
}

pub fn parse_operator_command(line: [u8]) -> OperatorCommand? {
  claim if result is some(:reopen(id)) {
    line.utf8() is some(text)
      and text.words().list() is [verb, number]
      and verb == "reopen"
      and number.parse_digits(10) == id
  }

  claim if result is some(:secure(name, tick)) {
    line.utf8() is some(text)
      and text.words().list() is [verb, pier, number]
      and verb == "secure"
      and pier == name
      and number.parse_digits(10) == tick
  }

  claim if result is some(:release(name)) {
    line.utf8() is some(text)
      and text.words().list() is [verb, pier]
      and verb == "release"
      and pier == name
  }

  match (try line.utf8()).words().list() {
    ["status"] => :status
    ["close"] => :close
    ["reopen", id] => :reopen(try id.parse_digits(10))
    ["secure", name, tick] => :secure(try Name.of(name), try Tick.of(try tick.parse_digits(10)))
    ["release", name] => :release(try Name.of(name))
    else => none
  }
}

// The lines of `text` that begin with `word`, without their line feeds.
pub spec fn lines_with(word: [u8], text: [u8]) -> [[u8]] {
  opaque
  text.parts('\n').filter(line => line.starts_with(word))
}

// Nothing in `text` can be taken for a tick, a `park`, or leave to move the roof or raise a tube.
pub spec fn is_reply(text: [u8]) -> Bool {
  lines_with("clear", text) == []
    and lines_with("vouched", text) == []
    and lines_with("tick", text) == []
    and lines_with("park", text) == []
    and lines_with("reopened", text) == []
}

// `text` begins by saying whether a tube may be raised.
pub spec fn tells_of_roof(text: [u8]) -> Bool {
  text.starts_with("hold ") or text.starts_with("closing ") or text.starts_with("reopened ")
}

// The view's verdict is `vouched`, and `line` says so of the view's closing.
pub spec fn is_vouching(line: [u8], view: OperatorView) -> Bool {
  view.verdict is some(:vouched(_))
    and view.phase is :closing(closing)
    and line.starts_with("vouched {closing.id}")
}

// Returns the lines that bring a controller up to date, given what it was last shown. The tick
// comes last, so that a controller that has seen it has seen the warning too.
pub fn controller_news(shown: ControllerView?, view: ControllerView) -> Text {
  // A closing that's new to the controller comes before anything else.
  claim if view.phase is :closing(closing) and shown?.phase != view.phase {
    result.starts_with("closing {closing.id}\n")
  }

  // Whatever the phase, it's never left to guess.
  claim if shown?.phase != view.phase { tells_of_roof(result) }

  // It's given its deadline, unless it has been shown that already.
  claim if view.phase is :closing(closing) and view.park_by is some(deadline) {
    shown?.phase == view.phase and shown?.park_by is not none
      or lines_with("park", result) == ["park {closing.id} {deadline}".bytes]
  }

  // It's only asked to park if it has a deadline.
  claim view.park_by is not none or lines_with("park", result) == []

  // It's only told that it may raise its tube when the roof is open.
  claim every line in lines_with("reopened", result) {
    view.phase is :reopened(id) and line == "reopened {id}".bytes
  }

  claim every line in lines_with("tick", result) { line == "tick {view.now}".bytes }
  claim lines_with("clear", result) == [] and lines_with("vouched", result) == []

  is_new_phase = shown?.phase != view.phase
  var news = if is_new_phase { phase_line(view.phase) } else { "" }
  spec phase = news.bytes
  if view.phase is :closing(closing) and view.park_by is some(deadline) {
    if is_new_phase or shown?.park_by is none { news.add("park {closing.id} {deadline}\n") }
  }

  spec park = news.bytes[phase.size..]
  if shown?.now != view.now { news.add("tick {view.now}\n") }
  spec tick = news.bytes[phase.size + park.size..]
  proof three_lines("park", phase, park, tick)
  proof three_lines("reopened", phase, park, tick)
  proof three_lines("tick", phase, park, tick)
  proof three_lines("clear", phase, park, tick)
  proof three_lines("vouched", phase, park, tick)
  news
}

// Returns the lines that bring an operator up to date, given what it was last shown. The tick comes
// last, so that it confirms the verdict before it. An operator that has just asked to close is
// told the phase and the verdict again, so a request that joins a closing is answered as a new one
// is.
pub fn operator_news(
  ranch: Ranch,
  shown: OperatorView?,
  view: OperatorView,
  has_asked: Bool,
) -> Text {
  // `clear` is only written for an all clear, and names the closing that it's for.
  claim every line in lines_with("clear", result) {
    view.verdict is some(:all_clear)
      and view.phase is :closing(closing)
      and line == "clear {closing.id}".bytes
  }

  claim every line in lines_with("vouched", result) { is_vouching(line, view) }
  claim lines_with("park", result) == []

  claim every line in lines_with("reopened", result) {
    view.phase is :reopened(id) and line == "reopened {id}".bytes
  }

  // An all clear also ends with its closing, so the operator hears of that before anything else.
  claim if has_asked or shown?.phase != view.phase {
    match view.phase {
      :hold(id) => result.starts_with("hold {id}\n")
      :closing(closing) => result.starts_with("closing {closing.id}\n")
      :reopened(id) => result.starts_with("reopened {id}\n")
    }
  }

  // A verdict that's new to the operator is never left out, and no tick comes before it.
  claim if view.phase is :closing(closing) and view.verdict is some(verdict) {
    start = match verdict {
      :all_clear => "clear {closing.id}\n"
      :vouched(_) => "vouched {closing.id}"
      :blocked(_) => "blocked {closing.id}"
    }

    if has_asked or shown?.phase != view.phase {
      result.bytes.starts_with("closing {closing.id}\n".bytes + start.bytes)
    } else {
      shown?.verdict == verdict or result.starts_with(start)
    }
  }

  is_new_phase = has_asked or shown?.phase != view.phase
  var news = if is_new_phase { phase_line(view.phase) } else { "" }
  spec phase = news.bytes
  if view.phase is :closing(closing) and view.verdict is some(verdict) {
    if is_new_phase or shown?.verdict != verdict {
      news.add(verdict_line(ranch, closing.id, verdict))
    }
  }

  spec told = news.bytes[phase.size..]
  if (shown?.secured else []) != view.secured { news.add("secured{named(ranch, view.secured)}\n") }
  spec secured = news.bytes[phase.size + told.size..]
  if shown?.now != view.now { news.add("tick {view.now}\n") }
  spec tick = news.bytes[phase.size + told.size + secured.size..]
  proof four_lines("clear", phase, told, secured, tick)
  proof four_lines("vouched", phase, told, secured, tick)
  proof four_lines("reopened", phase, told, secured, tick)
  proof four_lines("park", phase, told, secured, tick)
  news
}

fn verdict_line(ranch: Ranch, id: Int, verdict: Verdict) -> Text {
  claim is_one_line(result)

  match verdict {
    :all_clear => "clear {id}\n"
    :vouched(piers) => "vouched {id}{named(ranch, piers)}\n"
    :blocked(obstructions) => "blocked {id}{listed(ranch, obstructions)}\n"
  }
}

fn phase_line(phase: Phase) -> Text {
  claim is_one_line(result)

  match phase {
    :hold(id) => "hold {id}\n"
    :closing(closing) => "closing {closing.id}\n"
    :reopened(id) => "reopened {id}\n"
  }
}

pub fn welcome_line(name: Name) -> Text {
  claim is_reply(result) by { one_reply(result) }

  "welcome {name}\n"
}

pub fn goodbye_line(reason: Goodbye) -> Text {
  claim is_reply(result) by { one_reply(result) }

  "bye {reason.word}\n"
}

pub fn answer_line(id: Int, answer: Answer) -> Text {
  claim is_reply(result) by { one_reply(result) }

  match answer {
    :accepted => "accepted {id}\n"
    :not_current => "refused {id} not-current\n"
    :refused(reason) => "refused {id} {word(reason)}\n"
  }
}

pub fn pier_answer_line(name: Name, refusal: Refusal?) -> Text {
  claim is_reply(result) by { one_reply(result) }

  match refusal {
    none => "accepted {name}\n"
    some(reason) => "refused {name} {refusal_word(reason)}\n"
  }
}

pub fn status_line(ranch: Ranch, entries: [Entry]) -> Text {
  claim is_reply(result) by { one_reply(result) }

  "status{listed(ranch, entries)}\n"
}

fn listed(ranch: Ranch, entries: [Entry]) -> Text {
  // No telescope's name can start a line of its own.
  claim not result.bytes.has('\n')

  entries.map(each => " {ranch.telescopes[each.telescope].name}:{word(each.reason)}").join("")
}

fn named(ranch: Ranch, piers: [Size]) -> Text {
  claim not result.bytes.has('\n')

  piers.map(pier => " {ranch.telescopes[pier].name}").join("")
}

table word(reason: Reason) -> Str {
  :secured      => "secured"
  :disconnected => "disconnected"
  :stale        => "stale"
  :in_path      => "in-path"
  :unconfirmed  => "unconfirmed"
  :unheard      => "unheard"
}

table refusal_word(refusal: Refusal) -> Str {
  :unknown     => "unknown"
  :future_tick => "future-tick"
  :connected   => "connected"
  :stale       => "stale"
}

// Plays generated nights through the whole broker. After each event, what every client believes
// from the lines that it has heard must be what README.md says that it should.
import tasks
import server/scenarios { close, kill, main_host, start, write_bytes_until }
import ./clients {
  ann_up, bob_down, bob_up, exchange, ranch_file, sign_in_line, telescope_tokens, with_machine,
}

with scenarios

// Ann's `down` is below the horizon here, so that an altitude has a sign.
table Owner | park_seconds: Int | up: Str       | down: Str {
  ann       | 2                 | ann_up.angles | "altaz -5 180"
  bob       | 4                 | bob_up.angles | bob_down.angles
}

const max_age = 3

// The broker's clock is slowed so that a tick takes 20 s. This many events fit well inside one, so
// no tick begins in the middle of an event.
const events_per_tick = 20

type Lag = Int where 0 <= it <= max_age
type CheckAge = Int where -1 <= it <= 2

type Event =
  | second
  | sign_in(Owner)
  | hang_up(Owner)
  | report(Owner, lag: Lag, is_up: Bool)
  | reply(Owner, is_late: Bool)
  | behave(Owner)  // Signs in if need be, reports that it's down, and replies.
  | all_down       // A second passes, and everyone who's connected reports that it's down.
  | ask
  | open_roof
  | secure(Owner, age: CheckAge)
  | release(Owner)
  | restart

type Events = List<Event> where it.size <= 24

// What a client has made of its lines.
data Belief {
  tick: Int = -1,
  roof: Text = "",
  verdict: Text = "",
  park: Text = "",
  secured: Text = "",
}

fn Belief.hear(edit self, text: Str) {
  for line in text.lines() {
    match line.words().list() {
      ["tick", tick] => @tick = tick.to_int() else panic("a bad tick in {line}")
      ["hold" | "closing" | "reopened", _] => self = Belief {
        tick: @tick,
        roof: line,
        secured: @secured,
      }
      ["clear" | "vouched" | "blocked", ..] => @verdict = line
      ["secured", ..] => @secured = line.trim_prefix("secured")
      ["park", _, _] => @park = line
      ["accepted", _] => @park = ""
      ["welcome" | "refused" | "status", ..] => {}
      else => panic("an unknown line: {line}")
    }
  }
}

data Controller {
  is_connected: Bool = false,
  dates: List<Int> = [],  // when it signed in, and when each position since was measured
  measured: Int? = none,
  is_up: Bool = false,  // in the path
  must_reply: Bool = false,
  belief: Belief = Belief {},
}

fn Controller.danger(self, now: Int) -> Literal? {
  if not @is_connected { return "disconnected" }
  if not (@measured is some(at) and now < at + max_age) { return "stale" }
  if @is_up { "in-path" } else { none }
}

data Pier {
  is_secured: Bool = false,
  disturbed: List<Int> = [],  // the ticks in which it was connected or released
}

data Request { id: Text, tick: Int, is_answered: Bool = false }

// The desk gives the commands. The watcher only listens, so nothing but a change prompts its news.
data Night {
  short: Owner?,
  first_tick: Int = 0,
  now: Int = 0,
  events_in_tick: Int = 0,
  controllers: [Controller; 2] = [Controller {}, Controller {}],
  piers: [Pier; 2] = [Pier {}, Pier {}],
  desk: Belief = Belief {},
  watcher: Belief = Belief {},
  roof: Text = "",
  hold_id: Text? = none,
  request: Request? = none,
  earlier_id: Text = "0",
}

fn Night.begin(edit self) {
  main_host().set_clock_speed(5)
  @desk.hear(exchange("desk", sign_in_line("desk")))
  @watcher.hear(exchange("watcher", sign_in_line("desk")))
  @first_tick = @desk.tick
  @now = @desk.tick
  id = @desk.roof.strip_prefix("hold ") else panic("the run didn't begin with a hold")
  expect id != @earlier_id
  @hold_id = id
  @roof = @desk.roof
}

fn Night.connected(self) -> List<Owner> {
  Owner.all.filter(owner => @controllers[Int(owner)].is_connected)
}

fn Night.say(edit self, owner: Owner, line: Str) -> Text {
  heard = exchange(owner.name, "{line}\n")
  @controllers[Int(owner)].belief.hear(heard)
  heard
}

fn Night.play(edit self, event: Event) {
  match event {
    :second => {
      // The idle timeout isn't slowed, so each controller says something that changes nothing.
      for owner in @connected() { @reply(owner, true) }
      @now += 1
      @events_in_tick = 0
      news = write_bytes_until("watcher", "", 21s, reply => reply.contains("tick {@now}\n"))
      @watcher.hear(news.bytes().utf8_lossy())
    }
    :sign_in(owner) => {
      if @controllers[Int(owner)].is_connected { @play(:hang_up(owner)) }
      @controllers[Int(owner)] = Controller { is_connected: true, dates: [@now] }
      @piers[Int(owner)].is_secured = false
      _ = @say(owner, sign_in_line(owner.name).trim())
    }
    :hang_up(owner) => if @controllers[Int(owner)].is_connected {
      close(owner.name)
      @controllers[Int(owner)] = Controller {}
    }
    :report(owner, lag, is_up) => if @controllers[Int(owner)].is_connected and lag <= @now {
      _ = @say(owner, "position {@now - lag} {if is_up { owner.up } else { owner.down }}")
      edit controller = @controllers[Int(owner)]
      controller.dates.push(@now - lag)
      controller.measured = if controller.dates.max() == @now - lag { @now - lag } else { none }
      controller.is_up = is_up and @short != owner
    }
    :reply(owner, is_late) => if @controllers[Int(owner)].is_connected { @reply(owner, is_late) }
    :behave(owner) => {
      if not @controllers[Int(owner)].is_connected { @play(:sign_in(owner)) }
      @play(:report(owner, 0, false))
      return @play(:reply(owner, false))
    }
    :all_down => {
      @play(:second)
      for owner in Owner.all { @play(:report(owner, 0, false)) }
      return
    }
    :ask => {
      @desk.hear(exchange("desk", "close\n"))
      if @request is none {
        id = @desk.roof.strip_prefix("closing ") else panic("the request got no closing")
        expect id != @earlier_id and @hold_id != id
        @earlier_id = @hold_id.take() else @earlier_id
        @request = Request { id, tick: @now }
        @roof = @desk.roof
      }
    }
    :open_roof => {
      expect exchange("desk", "reopen {@earlier_id}\n") == "refused {@earlier_id} not-current\n"
      if (@request.take()?.id else @hold_id.take()) is some(id) {
        @desk.hear(exchange("desk", "reopen {id}\n"))
        @roof = "reopened {id}"
        @earlier_id = id
      }
    }
    :secure(owner, age) => @secure(owner, @now - age)
    :release(owner) => {
      @ask_about_pier("release {owner.name}", "accepted {owner.name}")
      @piers[Int(owner)].is_secured = false
      @piers[Int(owner)].disturbed.push(@now)
    }
    :restart => {
      kill()
      for name in ["desk", "watcher"] + @connected().map(owner => owner.name) { close(name) }
      start([])
      self = Night { short: @short, earlier_id: @request?.id else @hold_id else @earlier_id }
      @begin()
    }
  }

  @listen()
  @compare()
  @events_in_tick += 1
  if @events_in_tick == events_per_tick { @play(:second) }
}

fn Night.reply(edit self, owner: Owner, is_late: Bool) {
  if not is_late and copy @request is some(request) {
    heard = @say(owner, "parked {request.id}")
    edit controller = @controllers[Int(owner)]
    if controller.danger(@now) is some(reason) {
      expect heard == "refused {request.id} {reason}\n"
    } else {
      expect heard == "accepted {request.id}\n"
      controller.must_reply = false
    }
  } else {
    id = copy if is_late { @earlier_id } else { @hold_id else @earlier_id }
    expect @say(owner, "parked {id}") == "refused {id} not-current\n"
  }
}

fn Night.secure(edit self, owner: Owner, tick: Int) {
  answer = if tick > @now {
    "refused {owner.name} future-tick"
  } else if @controllers[Int(owner)].is_connected {
    "refused {owner.name} connected"
  } else if tick < @first_tick or @piers[Int(owner)].disturbed.any(at => at >= tick) {
    "refused {owner.name} stale"
  } else {
    "accepted {owner.name}"
  }

  @ask_about_pier("secure {owner.name} {tick}", answer)
  if answer.starts_with("accepted") { @piers[Int(owner)].is_secured = true }
}

fn Night.ask_about_pier(edit self, line: Str, answer: Str) {
  heard = exchange("desk", "{line}\n")
  expect heard.starts_with("{answer}\n")
  @desk.hear(heard)
}

fn Night.listen(edit self) {
  connected = @connected()
  names = ["desk", "watcher"] + connected.map(owner => owner.name)
  heard = tasks.map(names, name => exchange(name, ""))
  @desk.hear(heard[0])
  @watcher.hear(heard[1])
  for i, owner in connected { @controllers[Int(owner)].belief.hear(heard[2 + i]) }

  // Not even an all clear that's taken back at once may come while a telescope could be hit.
  if heard.any(text => text.contains("clear")) {
    expect @controllers.all(controller => controller.danger(@now) is none)
    expect @piers.all(pier => not pier.is_secured)
  }

  if heard.any(text => text.contains("vouched")) {
    for i, pier in @piers {
      expect pier.is_secured or @controllers[i].danger(@now) is none
    }
  }
}

fn Night.compare(edit self) {
  var status = "", listed = "", secured = ""
  for owner in Owner.all {
    if @piers[Int(owner)].is_secured {
      status.add(" {owner.name}:secured")
      secured.add(" {owner.name}")
      continue
    }

    edit controller = @controllers[Int(owner)]
    var reason = controller.danger(@now), park = ""
    if edit @request is some(request) {
      deadline = request.tick + 1 + owner.park_seconds
      if reason is not none and @short != owner { controller.must_reply = true }
      if controller.must_reply {
        park = "park {request.id} {deadline}"
        reason = reason else "unconfirmed"
      } else if (controller.measured else -1) <= request.tick {
        reason = reason else "unheard"
      }

      if reason is not none and @now >= deadline { request.is_answered = true }
    } else {
      controller.must_reply = false
    }

    if reason is some(word) {
      status.add(" {owner.name}:{word}")
      listed.add(" {owner.name}:{word}")
    }

    if controller.is_connected {
      @piers[Int(owner)].disturbed.push_unique(@now)
      expect controller.belief == Belief { tick: @now, roof: @roof, park }
    }
  }

  var verdict = ""
  if edit @request is some(request) and (listed == "" or request.is_answered) {
    request.is_answered = true
    verdict = if listed != "" {
      "blocked {request.id}{listed}"
    } else if secured != "" {
      "vouched {request.id}{secured}"
    } else {
      "clear {request.id}"
    }
  }

  for belief in [@desk, @watcher] {
    expect belief == Belief { tick: @now, roof: @roof, verdict, secured }
  }

  expect exchange("desk", "status\n") == "status{status}\n"
}

fn play_night(events: [Event], is_ann_short: Bool = false) {
  (before, after) = ranch_file.cut_text(`"pivot_mm": 1000`)  // Ann's comes first.
  pivot = if is_ann_short { 885 } else { 1000 }
  ranch = "{before}\"pivot_mm\": {pivot}{after else panic("no pivot")}"
    .replace(`"max_position_age_seconds": 5`, `"max_position_age_seconds": 3`)
    .replace(`"park_seconds": 20`, `"park_seconds": 2`)
    .replace(`"park_seconds": 45`, `"park_seconds": 4`)
  with_machine(ranch, telescope_tokens, true, () => {
    var night = Night { short: if is_ann_short { :ann } else { none } }
    night.begin()
    for event in events { night.play(event) }
  })
}

const to_all_clear: List<Event> = [:behave(:ann), :behave(:bob), :ask, :all_down]
const to_vouched: List<Event> = [:behave(:ann), :secure(:bob, 0), :ask, :all_down]

// Starting from an all clear as well reaches the states that take many events to set up.
test "every client believes what's true, whatever happens" (from_all_clear: Bool, events: Events) {
  play_night(if from_all_clear { to_all_clear + events } else { events })
}

test "every client believes what's true, whatever happens after `vouched`" (events: Events) {
  play_night(to_vouched + events)
}

test "every client believes what's true, whatever happens to a short telescope" (
  from_all_clear: Bool,
  events: Events,
) {
  play_night(if from_all_clear { to_all_clear + events } else { events }, is_ann_short: true)
}

test "every client believes what's true as a short telescope rises, drops out and is secured" {
  play_night(
    to_vouched
      + [:report(:ann, 0, true), :hang_up(:ann), :second, :secure(:ann, 0), :sign_in(:ann)]
      + [:reply(:ann, false), :report(:ann, 0, true), :second, :second, :second, :all_down]
      + [:restart, :sign_in(:ann), :ask, :behave(:bob), :report(:ann, 0, true), :all_down],
    is_ann_short: true,
  )
}

test "every client believes what's true through a missed deadline, a reopening and a restart" {
  play_night(
    to_all_clear
      + [:report(:bob, 0, true), :behave(:bob), :open_roof]
      + [:ask, :reply(:ann, true), :second, :second, :second, :all_down, :behave(:ann)]
      + [:restart, :ask, :sign_in(:ann), :reply(:ann, true), :hang_up(:ann)]
      + [:restart, :behave(:ann), :restart, :behave(:bob), :open_roof, :sign_in(:ann), :ask]
  )
}

test "every client believes what's true as piers are secured, released and taken back" {
  play_night(
    to_vouched
      + [:hang_up(:ann), :secure(:ann, 0), :second, :secure(:ann, 1), :secure(:ann, 0)]
      + [:open_roof, :ask, :release(:bob), :secure(:bob, 0), :second, :secure(:bob, 0)]
      + [:behave(:ann), :behave(:bob), :hang_up(:bob), :second, :secure(:bob, -1)]
      + [:secure(:bob, 0), :restart, :secure(:bob, 1), :secure(:bob, 0), :ask]
  )
}

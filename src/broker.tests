import ./mount { AltAz, Tube }
import ./ranch { Telescope }

// A bare rod that reaches 2000 mm upright, which just touches the path.
const rod = AltAz { pivot_mm: 1000, tube: Tube { front_mm: 1000, back_mm: 0, radius_mm: 0 } }
const upright: Pose = :altaz(90.0, 0.0)
const tilted: Pose = :altaz(87.0, 0.0)  // 1999 mm
const max_age = 3
const park_times = [2, 4]

// A short rod stands 2 mm lower.
fn two_rods(is_short: [Bool; 2] = [false, false]) -> Broker {
  telescopes = List.filled_by(2, i => {
    mount = if is_short[i] { AltAz { ..rod, pivot_mm: 998 } } else { rod }
    Telescope { name: "rod-{i}", park_seconds: park_times[i], mount: :altaz(mount) }
  })

  Broker(
    Ranch { latitude: 0.0, roof_path_mm: 2000, max_position_age_seconds: max_age, telescopes },
    first_id: 6,
    first_tick: 0,
  )
}

test "a tube that just touches the path is in it" {
  var broker = two_rods()
  for telescope, pose in [upright, tilted] { broker.publish(broker.connect(telescope), 0, pose) }
  expect broker.status() == [Entry { telescope: 0, reason: :in_path }]
}

test "a replaced connection can't speak for its telescope, or disconnect it" {
  var broker = two_rods()
  replaced = broker.connect(0)
  current = broker.connect(0)
  broker.close()
  expect broker.publish(replaced, 0, tilted) fails :replaced
  broker.publish(current, 0, tilted)
  expect broker.confirm(replaced, 7) fails :replaced
  broker.disconnect(replaced)
  expect broker.confirm(current, 7) == :accepted
}

type Which = Int where 0 <= it <= 1
type Seconds = Int where 0 <= it <= 3

type Step =
  | pass(Seconds)
  | sign_in(Which)
  | hang_up(Which)
  | report(Which, lag: Seconds, is_up: Bool)
  | reply(Which, is_late: Bool)
  | behave(Which)  // Signs in if need be, reports that it's down, and replies.
  | all_down       // A second passes, and everyone who's connected reports that it's down.
  | ask
  | open_roof
  | secure(Which, age: Seconds)
  | release(Which)

// The model keeps no debts. It remembers when things happened, counting in events.
data Seen {
  session: Session? = none,
  dates: List<Int> = [],  // when it signed in, and when each position since was measured
  measured: Int? = none,
  is_up: Bool = false,  // in the path
  last_in_way: Int = -1,
  last_reply: Int = -1,
}

data SeenPier {
  is_secured: Bool = false,
  disturbed: List<Int> = [],  // the seconds at which it was seen connected, or was released
}

data Request { id: Int, second: Int, event: Int, is_answered: Bool = false }

data Trial {
  broker: Broker,
  is_short: [Bool; 2],
  seen: [Seen; 2] = [Seen {}, Seen {}],
  piers: [SeenPier; 2] = [SeenPier {}, SeenPier {}],
  is_held: Bool = true,
  request: Request? = none,
  request_count: Int = 0,
  second: Int = 0,
  event: Int = 0,
}

fn Trial.new(is_short: [Bool; 2]) -> Trial { Trial { broker: two_rods(is_short), is_short } }

fn Seen.is_in_way(self, second: Int) -> Bool {
  @session is none or @is_up or not (@measured is some(at) and second < at + max_age)
}

fn Trial.run(edit self, step: Step) {
  match step {
    :pass(seconds) => {
      @second += seconds
      @broker.advance(@second)
    }
    :sign_in(i) => {
      @seen[i] = Seen { session: @broker.connect(i), dates: [@second] }
      @piers[i].is_secured = false
    }
    :hang_up(i) => if @seen[i].session.take() is some(session) { @broker.disconnect(session) }
    :report(i, lag, is_up) => if @seen[i].session is some(session) and lag <= @second {
      @broker.publish(session, @second - lag, if is_up { upright } else { tilted })
      @seen[i].dates.push(@second - lag)
      @seen[i].measured = if @seen[i].dates.max() == @second - lag { @second - lag } else { none }
      @seen[i].is_up = is_up and not @is_short[i]
    }
    :reply(i, is_late) => if @seen[i].session is some(session) {
      answer = @broker.confirm(session, 6 + @request_count - if is_late { 1 } else { 0 })
      counts = @request is not none and not is_late and not @seen[i].is_in_way(@second)
      expect (answer is :accepted) == counts
      if counts { @seen[i].last_reply = @event }
    }
    :behave(i) => {
      if @seen[i].session is none { @run(:sign_in(i)) }
      @run(:report(i, 0, false))
      @run(:reply(i, false))
    }
    :all_down => {
      @run(:pass(1))
      for i in 0..2 { @run(:report(i, 0, false)) }
    }
    :ask => {
      @broker.close()
      @is_held = false
      if @request is none {
        @request = Request { id: 7 + @request_count, second: @second, event: @event }
        @request_count += 1
      }
    }
    :open_roof => {
      expect not @broker.reopen(5 + @request_count)
      expect @broker.reopen(6 + @request_count) == (@request.take() is not none or @is_held)
      @is_held = false
    }
    :secure(i, age) => if age <= @second {
      counts = @piers[i].disturbed.all(at => at < @second - age)
      expect (@broker.secure("rod-{i}", @second - age) is none) == counts
      if counts { @piers[i].is_secured = true }
    }
    :release(i) => {
      expect @broker.release("rod-{i}") is none
      @piers[i].is_secured = false
      @piers[i].disturbed.push(@second)
    }
  }

  for i, edit seen in @seen {
    if seen.session is not none { @piers[i].disturbed.push_unique(@second) }
    if seen.is_in_way(@second) { seen.last_in_way = @event }
  }

  @event += 1
  @compare()
}

fn Trial.compare(edit self) {
  view = @broker.operator_view()
  secured = [0, 1].filter(i => @piers[i].is_secured)
  expect view.secured.map(pier => Int(pier)) == secured
  edit request = @request else {
    expect view.verdict is none
    expect view.phase == if @is_held { :hold(6) } else { :reopened(6 + @request_count) }
    return
  }

  expect view.phase is :closing(closing) and closing.id == request.id
  var remaining = List<Int>()
  for i, seen in @seen {
    if secured.has(i) { continue }
    deadline = request.second + 1 + park_times[i]
    must_reply = not @is_short[i] and seen.last_in_way >= max(request.event, seen.last_reply)
    is_warned = seen.measured is some(at) and at > request.second
    if must_reply or seen.is_in_way(@second) or not is_warned {
      remaining.push(i)
      if @second >= deadline { request.is_answered = true }
    }

    if seen.session is some(session) {
      expect @broker.controller_view(session)?.park_by
        == if must_reply { some(deadline) } else { none }
    }
  }

  if remaining.is_empty() {
    request.is_answered = true
    expect view.verdict
      == if secured.is_empty() { Verdict.all_clear } else { :vouched(view.secured) }
  } else if request.is_answered {
    expect view.verdict is some(:blocked(found))
      and found.map(each => Int(each.telescope)) == remaining
  } else {
    expect view.verdict is none
  }
}

fn run_trials(is_short: [Bool; 2], steps: [Step]) {
  // Starting from a verdict as well reaches the states that take many steps to set up.
  var from_start = Trial(is_short), from_all_clear = Trial(is_short), from_vouched = Trial(is_short)
  for step in [Step.behave(0), :behave(1), :ask, :all_down] { from_all_clear.run(step) }
  expect from_all_clear.broker.verdict() is some(:all_clear)
  for step in [Step.secure(0, 0), :behave(1), :ask, :all_down] { from_vouched.run(step) }
  expect from_vouched.broker.verdict() is some(:vouched(_))
  for step in steps {
    from_start.run(step)
    from_all_clear.run(step)
    from_vouched.run(step)
  }
}

test "the broker agrees with a model of what has happened" (steps: List<Step>) {
  run_trials([false, false], steps)
}

test "the broker agrees with that model when telescopes are short" (steps: List<Step>) {
  for is_short in [[true, false], [false, true], [true, true]] { run_trials(is_short, steps) }
}

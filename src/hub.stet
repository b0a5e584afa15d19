// Shares one Broker and the places among the connections, keeps the time, and wakes the connections
// when anything changes.
import shared_state { SharedState, Tx }
import tasks
import ./broker { Answer, Broker, Refusal, Session, Tick }
import ./mount { Pose }
import ./places { Place, Places }
import ./ranch { Ranch }

pub shared port Hub = SharedState<State>

pub type State {
  broker: Broker,
  // Each change works on a copy of the state. Frozen spares every position from copying the places,
  // which only change as operators come and go.
  places: Frozen<Places>,
  started: MonotonicTime,
  first_tick: Tick,
}

// A connection waits on its role's wake-up, and then looks for itself to see what has changed.
pub const controller_wake_up = tasks.Notify.new()
pub const operator_wake_up = tasks.Notify.new()

// Whom a change wakes. Any change to the broker may change the verdict or the secured piers, so it
// wakes the operators. There may be 1000 controllers, so they're only woken for what they're told
// of: a tick, a closing, a reopening or being replaced. A position or a reply can only be news to
// the controller that sent it, which is awake already.
type Audience = nobody | operators | everyone

fn wake(edit tx: Tx, audience: Audience) {
  if audience is :everyone { tx.wake_all(controller_wake_up) }
  if audience is not :nobody { tx.wake_all(operator_wake_up) }
}

pub fn new(take ranch: Ranch, take places: Places) -> SharedState<State> {
  first_tick = random_start()
  broker = Broker(ranch, first_id: random_start(), first_tick)
  shared_state.new(State {
    broker,
    places: Frozen.of(places),
    started: Clock.monotonic(),
    first_tick,
  })
}

// Ids and ticks count up from random numbers, so that a reply or a position from before a restart
// matches nothing in this run. The date wouldn't do, since it can be set back. With 52 bits, they
// stay exact in a client that keeps its numbers as floats.
fn random_start() -> Int {
  random = Random.bytes(8).be64(0) else panic("there are 8 bytes")
  Int(random >> 12)
}

// Brings the broker up to the present first, so that no rule relies on `keep_time` being punctual.
fn change<R: Owned, E>(wakes: Audience, f: pure fn(edit Broker) -> R fails E) -> R fails E {
  shared_state.change(Hub, (state, tx) => {
    now = Tick(state.first_tick + (Clock.monotonic() - state.started).seconds())
    if now > state.broker.now {
      state.broker.advance(now)
      wake(edit tx, :everyone)
    }

    wake(edit tx, wakes)
    f(edit state.broker)
  })
}

// Reads the broker as it is at this moment. Whatever a client is told comes from here.
pub fn read_now<R: Owned>(f: pure fn(Broker) -> R) -> R {
  change(wakes: :nobody, broker => f(broker))
}

// Reads the broker as its last change left it, which is enough to see whether there's news.
pub fn peek<R: Owned>(f: pure fn(Broker) -> R) -> R {
  shared_state.read(Hub, state => f(state.broker))
}

// Starts each tick on time, even if no client is saying anything.
pub fn keep_time() {
  (started, first_tick) = shared_state.read(Hub, state => (state.started, state.first_tick))
  loop {
    next_tick = started + Duration.from_seconds(read_now(broker => broker.now) + 1 - first_tick)
    if tasks.sleep(next_tick - Clock.monotonic()) is not :woke { return }
  }
}

// However a controller's connection ends, even in a panic, this is dropped and it's disconnected.
pub unique type Link { pub readonly session: Session } cleanup disconnect(session)

pub fn connect(telescope: Size) -> Link {
  claim result.session.telescope == telescope

  // The connection that this one replaces has to end.
  Link { session: change(wakes: :everyone, broker => broker.connect(telescope)) }
}

fn disconnect(session: Session) {
  change(wakes: :operators, broker => broker.disconnect(session))
}

pub fn Link.publish(self, tick: Tick, pose: Pose) {
  change(wakes: :operators, broker => broker.publish(@session, tick, pose))
}

pub fn Link.confirm(self, id: Int) -> Answer {
  change(wakes: :operators, broker => broker.confirm(@session, id))
}

// Waits until another connection has replaced this one, or this task is canceled.
pub fn Link.wait_until_replaced(self) {
  _ = controller_wake_up.wait_until(test: () => not peek(broker => broker.is_current(@session)))
}

// However an operator's connection ends, this is dropped and its place is free again.
pub unique type Admission { pub readonly place: Place } cleanup give_up(place)

// This and `give_up` don't go through `change`, since the places are no part of the broker, and
// don't depend on its time.
pub fn admit(operator: Size) -> Admission {
  place = shared_state.change(Hub, (state, tx) => {
    wake(edit tx, :operators)  // A connection that this one replaces has to end.
    state.places.edit_value(places => places.admit(operator))
  })

  Admission { place }
}

// Nobody waits for a place, so this wakes nobody.
fn give_up(place: Place) {
  shared_state.change(Hub, (state, _) => state.places.edit_value(places => places.give_up(place)))
}

pub fn is_replaced(place: Place) -> Bool {
  shared_state.read(Hub, state => not state.places.holds(place))
}

pub fn close() { change(wakes: :everyone, broker => broker.close()) }

pub fn reopen(id: Int) -> Bool { change(wakes: :everyone, broker => broker.reopen(id)) }

pub fn secure(name: Str, tick: Tick) -> Refusal? {
  change(wakes: :operators, broker => broker.secure(name, tick))
}

pub fn release(name: Str) -> Refusal? { change(wakes: :operators, broker => broker.release(name)) }

// What the broker knows of each telescope, and the rules for closing the roof. Nothing here waits,
// reads a clock or touches a socket.
import ./mount { Pose }
import ./ranch { Ranch }

// The whole seconds since the broker started. Each is announced to the clients as it begins.
pub type Tick = Int where it >= 0

// One connection of a telescope's controller.
pub data Session { telescope: Size, number: Int }

// A position is dated by the last tick that its controller had seen when it was measured, and not
// by its arrival. So one that was held up on the way can't pass for a new one.
data Reading { tick: Tick, top_mm: Int }

// What's known of one telescope.
type Status { session_number: Int? = none, reading: Reading? = none }

// Why the roof can't close over a telescope.
pub type Reason = disconnected | stale | in_path

pub data Obstruction { telescope: Size, reason: Reason }

// A controller's message that ends its connection, since its position can't be trusted after it.
pub type Fault = replaced | future_tick | wrong_mount

pub type Broker {
  pub readonly ranch: Frozen<Ranch>,
  pub readonly now: Tick = 0,
  statuses: List<Status>,  // in the order of the ranch's telescopes
  session_count: Int = 0,
}

pub fn Broker.new(take ranch: Ranch) -> Broker {
  statuses = List.filled(ranch.telescopes.size, Status {})
  Broker { ranch: Frozen.of(ranch), statuses }
}

pub fn Broker.advance(edit self, now: Tick) {
  require now >= @now

  @now = now
}

// A new connection replaces the telescope's old one, which may have died without a word.
pub fn Broker.connect(edit self, telescope: Size) -> Session {
  @session_count += 1
  @statuses[telescope] = Status { session_number: @session_count }
  Session { telescope, number: @session_count }
}

pub fn Broker.is_current(self, session: Session) -> Bool {
  @statuses[session.telescope].session_number == session.number
}

pub fn Broker.disconnect(edit self, session: Session) {
  if @is_current(session) { @statuses[session.telescope] = Status {} }
}

pub fn Broker.publish(edit self, session: Session, tick: Tick, pose: Pose) {
  if not @is_current(session) { fail Fault.replaced }
  if tick > @now { fail Fault.future_tick }
  top_mm = @ranch.telescopes[session.telescope].mount.top_mm(@ranch.latitude, pose)
    else fail Fault.wrong_mount
  @statuses[session.telescope].reading = Reading { tick, top_mm }
}

// Says why the telescope may be in the roof's way, or returns none if it's known not to be.
fn Status.hazard(self, ranch: Ranch, now: Tick) -> Reason? {
  if @session_number is none { return :disconnected }
  reading = @reading else return :stale
  if now - reading.tick >= ranch.max_position_age_seconds { return :stale }
  if reading.top_mm >= ranch.roof_path_mm { :in_path } else { none }
}

pub fn Broker.obstructions(self) -> List<Obstruction> {
  var found = List<Obstruction>()
  for telescope, status in @statuses {
    if status.hazard(@ranch, @now) is some(reason) { found.push(Obstruction { telescope, reason }) }
  }

  found
}

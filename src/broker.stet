// What the broker knows of each telescope, and the rules for closing the roof. Nothing here waits,
// reads a clock or touches a socket.
import ./mount { Pose }
import ./ranch { Ranch }

// The whole seconds since the broker started. Each is announced to the clients as it begins.
pub type Tick = Int where it >= 0

// One connection of a telescope's controller.
pub data Session { telescope: Size, number: Int }

// A position is dated by the last tick that its controller had seen when it was measured, and not
// by its arrival. So one that was held up on the way can't pass for a new one.
data Reading { tick: Tick, top_mm: Int }

// What's known of one telescope.
type Status {
  session_number: Int? = none,
  reading: Reading? = none,
  owes_clearance: Bool = false,  // It has been in this closing's way, and hasn't replied since.
}

// A closing lasts from the operator's request until the operator says that the roof is open again.
pub data Closing { id: Int, began: Tick }

// The operator's last word on the roof. After a restart there's none, and the roof may be shut.
pub type Phase = unknown | closing(Closing) | reopened(id: Int)

// Why the roof can't close over a telescope.
pub type Reason =
  | disconnected
  | stale
  | in_path
  | unconfirmed  // It's out of the way now, but may only be passing through.
  | unheard      // It hasn't shown that it has the warning.

pub type Verdict = all_clear | blocked(List<Obstruction>)
pub type Answer = accepted | not_current | refused(Reason)

// All that a controller has to be told.
pub data ControllerView { now: Tick, phase: Phase, park_by: Tick? }

// All that an operator has to be told.
pub data OperatorView { now: Tick, phase: Phase, verdict: Verdict? }

pub data Obstruction { telescope: Size, reason: Reason }

// A controller's message that ends its connection, since its position can't be trusted after it.
pub type Fault = replaced | future_tick | wrong_mount

pub type Broker {
  pub readonly ranch: Frozen<Ranch>,
  pub readonly now: Tick = 0,
  statuses: List<Status>,  // in the order of the ranch's telescopes
  session_count: Int = 0,
  phase: Phase = :unknown,
  has_verdict: Bool = false,  // From then on, the closing's verdict follows every change.
  next_id: Int,
}

pub fn Broker.new(take ranch: Ranch, first_id: Int) -> Broker {
  statuses = List.filled(ranch.telescopes.size, Status {})
  Broker { ranch: Frozen.of(ranch), statuses, next_id: first_id }
}

pub fn Broker.advance(edit self, now: Tick) {
  require now >= @now

  @now = now
  @demand_clearances()
  @decide()
}

// A new connection replaces the telescope's old one, which may have died without a word.
pub fn Broker.connect(edit self, telescope: Size) -> Session {
  @session_count += 1
  @update(telescope, @session_count, none)
  Session { telescope, number: @session_count }
}

pub fn Broker.is_current(self, session: Session) -> Bool {
  @statuses[session.telescope].session_number == session.number
}

pub fn Broker.disconnect(edit self, session: Session) {
  if @is_current(session) { @update(session.telescope, none, none) }
}

pub fn Broker.publish(edit self, session: Session, tick: Tick, pose: Pose) {
  if not @is_current(session) { fail Fault.replaced }
  if tick > @now { fail Fault.future_tick }
  top_mm = @ranch.telescopes[session.telescope].mount.top_mm(@ranch.latitude, pose)
    else fail Fault.wrong_mount
  @update(session.telescope, session.number, Reading { tick, top_mm })
}

fn Broker.update(edit self, telescope: Size, session_number: Int?, reading: Reading?) {
  edit status = @statuses[telescope]
  status.session_number = session_number
  status.reading = reading
  if @phase is :closing(_) { status.demand_clearance(@ranch, @now) }
  @decide()
}

// A second request joins the closing that's under way, so that repeats can't put off a deadline.
pub fn Broker.close(edit self) {
  if @phase is :closing(_) { return }
  @phase = :closing(Closing { id: @next_id, began: @now })
  @next_id += 1
  @demand_clearances()
}

// Returns false if `id` isn't the closing that's under way.
pub fn Broker.reopen(edit self, id: Int) -> Bool {
  if not @is_closing(id) { return false }
  @phase = :reopened(id)
  @has_verdict = false
  for edit status in @statuses { status.owes_clearance = false }
  true
}

// Takes a controller's word that its telescope has parked for closing `id`, and will stay there.
pub fn Broker.confirm(edit self, session: Session, id: Int) -> Answer {
  if not @is_current(session) { fail Fault.replaced }
  if not @is_closing(id) { return :not_current }
  edit status = @statuses[session.telescope]
  if status.hazard(@ranch, @now) is some(reason) { return :refused(reason) }
  status.owes_clearance = false
  @decide()
  :accepted
}

fn Broker.is_closing(self, id: Int) -> Bool { @phase is :closing(closing) and closing.id == id }

fn Broker.demand_clearances(edit self) {
  if @phase is not :closing(_) { return }
  for edit status in @statuses { status.demand_clearance(@ranch, @now) }
}

fn Status.demand_clearance(edit self, ranch: Ranch, now: Tick) {
  if @hazard(ranch, now) is not none { @owes_clearance = true }
}

// Says why the telescope may be in the roof's way, or returns none if it's known not to be.
fn Status.hazard(self, ranch: Ranch, now: Tick) -> Reason? {
  if @session_number is none { return :disconnected }
  reading = @reading else return :stale
  if now - reading.tick >= ranch.max_position_age_seconds { return :stale }
  if reading.top_mm >= ranch.roof_path_mm { :in_path } else { none }
}

fn Broker.reason(self, status: Status) -> Reason? {
  if status.hazard(@ranch, @now) is some(reason) { return reason }
  :closing(closing) = @phase else return none
  if status.owes_clearance { return :unconfirmed }

  // Every tick after `began` follows the warning down the connection.
  if status.reading is some(reading) and reading.tick > closing.began { none } else { :unheard }
}

pub fn Broker.obstructions(self) -> List<Obstruction> {
  var found = List<Obstruction>()
  for telescope, status in @statuses {
    if @reason(status) is some(reason) { found.push(Obstruction { telescope, reason }) }
  }

  found
}

// The request came partway through a tick, so the telescope's time is counted from the next one.
fn Broker.deadline(self, closing: Closing, telescope: Size) -> Tick {
  closing.began + 1 + @ranch.telescopes[telescope].park_seconds
}

// The operator is answered as soon as nothing is in the way, or anything in the way is overdue.
fn Broker.decide(edit self) {
  :closing(closing) = @phase else return
  if @has_verdict { return }
  remaining = @obstructions()
  @has_verdict =
    remaining.is_empty() or remaining.any(each => @now >= @deadline(closing, each.telescope))
}

// Returns none if there's no closing, or if everything in its way still has time to park.
pub fn Broker.verdict(self) -> Verdict? {
  if not @has_verdict { return none }
  remaining = @obstructions()
  if remaining.is_empty() { :all_clear } else { :blocked(remaining) }
}

// Returns none if another connection has replaced this one.
pub fn Broker.controller_view(self, session: Session) -> ControllerView? {
  if not @is_current(session) { return none }
  var park_by: Tick? = none
  if @phase is :closing(closing) and @statuses[session.telescope].owes_clearance {
    park_by = @deadline(closing, session.telescope)
  }

  ControllerView { now: @now, phase: @phase, park_by }
}

pub fn Broker.operator_view(self) -> OperatorView {
  OperatorView { now: @now, phase: @phase, verdict: @verdict() }
}

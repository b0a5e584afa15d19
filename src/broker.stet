// What the broker knows of each telescope, and the rules for closing the roof. Nothing here waits,
// reads a clock or touches a socket.
import ./mount { Pose }
import ./ranch { Ranch }

// The broker's clock, in whole seconds. Each is announced to the clients as it begins.
pub type Tick = Int where it >= 0

// One connection of a telescope's controller.
pub data Session { telescope: Size, number: Int }

// A position is dated by the last tick that its controller had seen when it was measured, and not
// by its arrival. So one that was held up on the way can't pass for a new one.
data Reading { tick: Tick, top_mm: Int }

// What's known of one telescope.
type Status {
  session_number: Int? = none,
  reading: Reading? = none,
  newest_tick: Tick = 0,         // the latest of its sign-ins and of its positions' dates
  owes_clearance: Bool = false,  // It has been in this closing's way, and hasn't replied since.
  is_secured: Bool = false,      // An operator says that it's empty, or fixed below the path.
  earliest_check: Tick,          // The tube may have moved since a check that's dated before this.
}

// A closing lasts from the operator's request until the operator says that the roof is open again.
pub data Closing { id: Int, began: Tick }

// The operator's last word on the roof. After a restart there's none, and the roof may be shut, so
// every run begins with a hold.
pub type Phase = hold(id: Int) | closing(Closing) | reopened(id: Int)

// Why a telescope doesn't allow the all clear.
pub type Reason =
  | secured  // Only an operator's word says that it's out of the way.
  | disconnected
  | stale
  | in_path
  | unconfirmed  // It's out of the way now, but may only be passing through.
  | unheard      // It hasn't shown that it has the warning.

pub type Verdict =
  | all_clear
  | vouched(secured: List<Size>)  // Nothing else is in the way.
  | blocked(List<Obstruction>)

pub type Answer = accepted | not_current | refused(Reason)

// Why an operator can't secure or release a pier.
pub type Refusal = unknown | future_tick | connected | stale

// All that a controller has to be told.
pub data ControllerView { now: Tick, phase: Phase, park_by: Tick? }

// All that an operator has to be told.
pub data OperatorView { now: Tick, phase: Phase, verdict: Verdict?, secured: List<Size> }

pub data Obstruction { telescope: Size, reason: Reason }

// A controller's message that ends its connection, since its position can't be trusted after it.
pub type Fault = replaced | future_tick | wrong_mount

pub type Broker {
  pub readonly ranch: Frozen<Ranch>,
  pub readonly now: Tick,
  statuses: List<Status>,    // in the order of the ranch's telescopes
  secured: List<Size> = [],  // kept, so that operators needn't search `statuses` at each position
  session_count: Int = 0,
  phase: Phase,
  had_verdict: Bool = false,  // This closing had a verdict before the latest change.
  next_id: Int,
}
  claim @statuses.size == @ranch.telescopes.size
  claim if @had_verdict { @phase is :closing(_) }

  // No position is dated in the future, where it would stay fresh for too long.
  claim every status in @statuses {
    status.newest_tick <= @now and if status.reading is some(reading) { reading.tick <= @now }
  }

  // The position that counts is never older than another that the telescope has sent, on any
  // connection, or than its sign-in. `connect` and `publish` claim that `newest_tick` covers those.
  claim every status in @statuses {
    if status.reading is some(reading) { reading.tick >= status.newest_tick }
  }

  claim every pub method {
    every i, status in @statuses { status.newest_tick >= (old @statuses)[i].newest_tick }
  }

  // Nothing else moves it, so no position is doubted without cause.
  claim every pub method except [connect, publish] {
    every i, status in @statuses { status.newest_tick == (old @statuses)[i].newest_tick }
  }

  // During a closing, every telescope that may be in the way owes a reply, unless it's short.
  claim if @phase is :closing(_) {
    every i, status in @statuses {
      status.owes_clearance or is_known_low(status, @ranch, @now) or @ranch.is_short(i)
    }
  }

  // A short one never does.
  claim every i, status in @statuses { not (status.owes_clearance and @ranch.is_short(i)) }

  // Nobody else is made to owe one, and no debt is carried into the next closing.
  claim every pub method {
    every i, status in @statuses {
      if status.owes_clearance and not (old @statuses)[i].owes_clearance {
        not is_known_low(status, @ranch, @now)
      }
    }
  }

  claim @phase is :closing(_) or every status in @statuses { not status.owes_clearance }

  // Only a reply or the end of the closing settles that debt.
  claim every pub method except [confirm, reopen] {
    every i, status in old @statuses {
      if status.owes_clearance { @statuses[i].owes_clearance }
    }
  }

  // A disconnected controller stays so until it signs in again.
  claim every pub method except [connect] {
    every i, status in @statuses {
      status.session_number is none or status.session_number == (old @statuses)[i].session_number
    }
  }

  // Only a controller's report can give a telescope a position, or make one newer.
  claim every pub method except [publish] {
    every i, status in @statuses {
      status.reading is none or status.reading == (old @statuses)[i].reading
    }
  }

  // `secured` has just the secured piers, in the ranch file's order.
  claim every pier in @secured { pier < @statuses.size and @statuses[pier].is_secured }
  claim every i, status in @statuses {
    not status.is_secured or any pier in @secured { pier == i }
  }
  claim every i in 1..@secured.size { @secured[i - 1] < @secured[i] }

  // A pier is never secured while its controller is connected.
  claim every status in @statuses { status.session_number is none or not status.is_secured }

  // Only an operator's word secures a pier, and only a sign-in or a release ends that.
  claim every pub method except [secure] {
    every i, status in @statuses { not status.is_secured or (old @statuses)[i].is_secured }
  }

  claim every pub method except [connect, release] {
    every i, status in @statuses { status.is_secured or not (old @statuses)[i].is_secured }
  }

  // However a controller goes, no check that's dated up to then can count. Nothing else spoils a
  // check, apart from a release.
  claim every pub method except [release] {
    every i, status in @statuses {
      has_gone = (old @statuses)[i].session_number is not none and status.session_number is none
      status.earliest_check == if has_gone { @now + 1 } else { (old @statuses)[i].earliest_check }
    }
  }

  // A check that's spoiled stays so, and one that's dated from the next tick isn't spoiled yet.
  claim every pub method {
    every i, status in @statuses { status.earliest_check >= (old @statuses)[i].earliest_check }
  }

  claim every status in @statuses { status.earliest_check <= @now + 1 }

  // A closing keeps its id and its deadlines, and once it has a verdict it always has one.
  claim every pub method except [reopen] {
    if old @phase is :closing(_) {
      @phase == old @phase
        and (not (old self).is_verdict_due() or @had_verdict or identical(self, old self))
    }
  }

  // No verdict is remembered that wasn't given, so `blocked` can't come before its time.
  claim every pub method {
    if @had_verdict { (old self).is_verdict_due() }
  }

  // With `close`'s claim, these say that no id is used twice.
  claim if @phase is :hold(id) { id < @next_id }
  claim if @phase is :closing(closing) { closing.id < @next_id }
  claim every pub method { @next_id >= old @next_id }
  claim every pub method except [close, reopen] { @phase == old @phase }

  // With `connect`'s claim, this says that no session's number is used twice.
  claim every pub method { @session_count >= old @session_count }

  claim every pub method { @now >= old @now and identical(@ranch, old @ranch) }

  // Only the clock moves time on.
  claim every pub method except [advance] { @now == old @now }

// The controller is connected, and has a position that's up to date and below the roof's path.
spec fn is_known_low(status: Status, ranch: Ranch, now: Int) -> Bool {
  status.session_number is not none
    and status.reading is some(reading)
    and now < reading.tick + ranch.max_position_age_seconds
    and reading.top_mm < ranch.roof_path_mm
}

// The telescope gives no reason to keep the roof open.
spec fn Broker.is_cleared(self, status: Status) -> Bool {
  is_known_low(status, @ranch, @now)
    and if @phase is :closing(closing) {
      not status.owes_clearance and status.reading is some(reading) and reading.tick > closing.began
    }
}

// Neither the telescope's controller nor an operator has shown that it's out of the way.
spec fn Broker.is_in_way(self, status: Status) -> Bool {
  not status.is_secured and not @is_cleared(status)
}

// The closing has had a verdict, or nothing is in its way, or something is past its deadline.
spec fn Broker.is_verdict_due(self) -> Bool {
  :closing(closing) = @phase else return false
  is_way_free = every status in @statuses { not @is_in_way(status) }
  is_overdue = any i, status in @statuses {
    @now > closing.began + @ranch.telescopes[i].park_seconds and @is_in_way(status)
  }

  @had_verdict or is_way_free or is_overdue
}

// The reason is true of the telescope, and is the first of those in README.md's table that is.
spec fn Broker.is_reason(self, status: Status, reason: Reason) -> Bool {
  is_connected = status.session_number is not none
  is_fresh =
    status.reading is some(reading) and @now < reading.tick + @ranch.max_position_age_seconds
  is_low = is_known_low(status, @ranch, @now)
  match reason {
    :secured => status.is_secured
    :disconnected => not is_connected and not status.is_secured
    :stale => is_connected and not is_fresh
    :in_path => is_connected and is_fresh and not is_low
    :unconfirmed => is_low and status.owes_clearance
    :unheard => is_low and not status.owes_clearance and not @is_cleared(status)
  }
}

pub fn Broker.new(take ranch: Ranch, first_id: Int, first_tick: Tick) -> Broker {
  claim result.phase == :hold(first_id) and result.now == first_tick
  claim result.statuses.all(status => status == Status { earliest_check: first_tick })

  statuses = List.filled(ranch.telescopes.size, Status { earliest_check: first_tick })
  Broker {
    ranch: Frozen.of(ranch),
    now: first_tick,
    statuses,
    phase: :hold(first_id),
    next_id: first_id + 1,
  }
}

pub fn Broker.advance(edit self, now: Tick) {
  require now >= @now
  claim @now == now

  @remember_verdict()
  @now = now
  if @phase is :closing(_) { demand_clearances(edit @statuses, @ranch, now) }
}

// A new connection replaces the telescope's old one, which may have died without a word. The
// controller can move the tube, so its pier is no longer secured.
pub fn Broker.connect(edit self, telescope: Size) -> Session {
  claim result.telescope == telescope and @is_current(result)
  claim old @session_count < result.number <= @session_count
  claim @statuses[telescope].reading is none and @statuses[telescope].newest_tick == @now
  claim every i, status in @statuses { i == telescope or status == (old @statuses)[i] }

  @session_count += 1
  @update(telescope, @session_count, none)
  @statuses[telescope].newest_tick = @now
  Session { telescope, number: @session_count }
}

pub fn Broker.is_current(self, session: Session) -> Bool {
  claim result
    == (@statuses[session.telescope].session_number is some(number) and number == session.number)

  @statuses[session.telescope].session_number == session.number
}

pub fn Broker.disconnect(edit self, session: Session) {
  claim if (old self).is_current(session) {
    @statuses[session.telescope].session_number is none
  } else {
    identical(self, old self)
  }

  claim every i, status in @statuses { i == session.telescope or status == (old @statuses)[i] }

  if not @is_current(session) { return }
  @update(session.telescope, none, none)
  @statuses[session.telescope].earliest_check = @now + 1
}

// A position that's dated before an earlier one, or before the sign-in, leaves its telescope with
// none. It isn't just ignored, since it may show a raised tube that nobody had reported.
pub fn Broker.publish(edit self, session: Session, tick: Tick, pose: Pose) {
  claim succeeds
    == ((old self).is_current(session)
      and tick <= @now
      and (@ranch.telescopes[session.telescope].mount is :altaz(_)) == (pose is :altaz(_, _)))
  claim if fails { identical(self, old self) }
  claim if succeeds {
    status = @statuses[session.telescope]
    @is_current(session)
      and status.newest_tick == max(tick, (old @statuses)[session.telescope].newest_tick)
      and (status.reading is not none) == (tick == status.newest_tick)
  }

  claim if succeeds and @statuses[session.telescope].reading is some(reading) {
    reading.tick == tick
      and @ranch.telescopes[session.telescope].mount.top_mm(@ranch.latitude, pose) == reading.top_mm
  }

  claim every i, status in @statuses { i == session.telescope or status == (old @statuses)[i] }

  if not @is_current(session) { fail Fault.replaced }
  if tick > @now { fail Fault.future_tick }
  top_mm = @ranch.telescopes[session.telescope].mount.top_mm(@ranch.latitude, pose)
    else fail Fault.wrong_mount
  if tick < @statuses[session.telescope].newest_tick {
    @update(session.telescope, session.number, none)
  } else {
    @update(session.telescope, session.number, Reading { tick, top_mm })
    @statuses[session.telescope].newest_tick = tick
  }
}

fn Broker.update(edit self, telescope: Size, session_number: Int?, reading: Reading?) {
  proved require if reading is some(given) {
    @statuses[telescope].newest_tick <= given.tick <= @now
  }

  @remember_verdict()
  @set_secured(telescope, false)
  edit status = @statuses[telescope]
  status.session_number = session_number
  status.reading = reading
  if @phase is :closing(_) { status.demand_clearance(@ranch, telescope, @now) }
}

// A closing replaces the hold. A second request joins the closing that's under way, so that repeats
// can't put off a deadline.
pub fn Broker.close(edit self) {
  claim old @phase is :closing(_) or @phase == :closing(Closing { id: old @next_id, began: @now })

  if @phase is :closing(_) { return }
  @phase = :closing(Closing { id: @next_id, began: @now })
  @next_id += 1
  demand_clearances(edit @statuses, @ranch, @now)
}

// Returns false if `id` isn't the closing or the hold that's under way.
pub fn Broker.reopen(edit self, id: Int) -> Bool {
  claim result == (old @phase == :hold(id) or old @phase is :closing(closing) and closing.id == id)
  claim if result { @phase == :reopened(id) } else { identical(self, old self) }

  if @phase != :hold(id) and not @is_closing(id) { return false }
  @phase = :reopened(id)
  @had_verdict = false
  for edit status in @statuses { status.owes_clearance = false }
  true
}

// Takes a controller's word that its telescope has parked for closing `id`, and will stay there.
pub fn Broker.confirm(edit self, session: Session, id: Int) -> Answer {
  claim (succeeds and result is :accepted)
    == ((old self).is_current(session)
      and old @phase is :closing(closing)
      and closing.id == id
      and is_known_low((old @statuses)[session.telescope], @ranch, @now))
  claim if succeeds and result is :accepted {
    not @statuses[session.telescope].owes_clearance
  } else {
    identical(self, old self)
  }

  claim if succeeds and result is :refused(reason) {
    @is_reason(@statuses[session.telescope], reason)
  }

  claim every i, status in @statuses { i == session.telescope or status == (old @statuses)[i] }

  if not @is_current(session) { fail Fault.replaced }
  if not @is_closing(id) { return :not_current }
  if @statuses[session.telescope].hazard(@ranch, @now) is some(reason) { return :refused(reason) }
  @remember_verdict()
  @statuses[session.telescope].owes_clearance = false
  :accepted
}

// Takes an operator's word that a pier is empty, or that its tube is fixed below the path. `tick`
// is the last that the operator had seen before the check began. Returns none if it's accepted.
pub fn Broker.secure(edit self, name: Str, tick: Tick) -> Refusal? {
  claim if @ranch.find(name) is some(pier) {
    was = (old @statuses)[pier]
    is_connected = was.session_number is not none
    match result {
      some(:unknown) => false
      some(:future_tick) => tick > @now
      some(:connected) => tick <= @now and is_connected
      some(:stale) => tick <= @now and not is_connected and tick < was.earliest_check
      none => not is_connected and was.earliest_check <= tick <= @now and @statuses[pier].is_secured
    }
  } else {
    result is some(:unknown)
  }

  claim result is none or identical(self, old self)
  claim every i, status in @statuses { @ranch.find(name) == i or status == (old @statuses)[i] }

  pier = @ranch.find(name) else return :unknown
  if tick > @now { return :future_tick }
  if @statuses[pier].session_number is not none { return :connected }
  if tick < @statuses[pier].earliest_check { return :stale }
  @remember_verdict()
  @set_secured(pier, true)
  none
}

// Withdraws that word. It counts even if the pier isn't secured, since a `secure` may be on its
// way.
pub fn Broker.release(edit self, name: Str) -> Refusal? {
  claim if @ranch.find(name) is some(pier) {
    result is none and not @statuses[pier].is_secured and @statuses[pier].earliest_check == @now + 1
  } else {
    result is some(:unknown) and identical(self, old self)
  }

  claim every i, status in @statuses { @ranch.find(name) == i or status == (old @statuses)[i] }

  pier = @ranch.find(name) else return :unknown
  @remember_verdict()
  @set_secured(pier, false)
  @statuses[pier].earliest_check = @now + 1
  none
}

fn Broker.set_secured(edit self, pier: Size, is_secured: Bool) {
  proved require not is_secured or pier < @statuses.size and @statuses[pier].session_number is none

  if @statuses[pier].is_secured == is_secured { return }
  @statuses[pier].is_secured = is_secured
  @secured = secured_piers(@statuses)
}

fn secured_piers(statuses: [Status]) -> List<Size> {
  claim every pier in result { pier < statuses.size and statuses[pier].is_secured }
  claim every i, status in statuses {
    not status.is_secured or any pier in result { pier == i }
  }

  claim every i in 1..result.size { result[i - 1] < result[i] }

  var found = List<Size>()
  for pier, status in statuses {
    if status.is_secured { found.push(pier) }
  }

  found
}

fn Broker.is_closing(self, id: Int) -> Bool { @phase is :closing(closing) and closing.id == id }

// Called before a change, so that an all clear that the change spoils is withdrawn at once, and not
// only at a deadline.
fn Broker.remember_verdict(edit self) { @had_verdict = @had_verdict or @verdict() is not none }

fn demand_clearances(edit statuses: List<Status>, ranch: Ranch, now: Tick) {
  for telescope, edit status in statuses { status.demand_clearance(ranch, telescope, now) }
}

// A short telescope is only let off the reply. It still has to be connected and to publish.
fn Status.demand_clearance(edit self, ranch: Ranch, telescope: Size, now: Tick) {
  if @hazard(ranch, now) is not none and not ranch.is_short(telescope) { @owes_clearance = true }
}

// Says why the telescope may be in the roof's way, or returns none if it's known not to be.
fn Status.hazard(self, ranch: Ranch, now: Tick) -> Reason? {
  if @session_number is none { return :disconnected }
  reading = @reading else return :stale
  if now - reading.tick >= ranch.max_position_age_seconds { return :stale }
  if reading.top_mm >= ranch.roof_path_mm { :in_path } else { none }
}

fn Broker.reason(self, status: Status) -> Reason? {
  if status.is_secured { return :secured }
  if status.hazard(@ranch, @now) is some(reason) { return reason }
  :closing(closing) = @phase else return none
  if status.owes_clearance { return :unconfirmed }

  // Every tick after `began` follows the warning down the connection.
  if status.reading is some(reading) and reading.tick > closing.began { none } else { :unheard }
}

pub fn Broker.obstructions(self) -> List<Obstruction> {
  claim every each in result {
    each.telescope < @statuses.size and not @is_cleared(@statuses[each.telescope])
  }

  claim every each in result { @is_reason(@statuses[each.telescope], each.reason) }

  // Nobody waits for a short telescope's reply.
  claim every each in result {
    not (each.reason is :unconfirmed and @ranch.is_short(each.telescope))
  }

  claim every i, status in @statuses {
    @is_cleared(status) or any each in result { each.telescope == i }
  }

  var found = List<Obstruction>()
  for telescope, status in @statuses {
    if @reason(status) is some(reason) { found.push(Obstruction { telescope, reason }) }
  }

  found
}

// The request came partway through a tick, so the telescope's time is counted from the next one.
fn Broker.deadline(self, closing: Closing, telescope: Size) -> Tick {
  closing.began + 1 + @ranch.telescopes[telescope].park_seconds
}

// Returns none if there's no closing, or if it has had no verdict and everything in its way still
// has time to park.
pub fn Broker.verdict(self) -> Verdict? {
  claim (result is some(:all_clear))
    == (@phase is :closing(_) and every status in @statuses { @is_cleared(status) })
  claim (result is some(:vouched(_)))
    == (@phase is :closing(_)
      and (any status in @statuses { status.is_secured })
      and every status in @statuses { status.is_secured or @is_cleared(status) })
  claim if result is some(:vouched(piers)) { piers == @secured }
  claim if result is some(:blocked(listed)) {
    listed == @obstructions().filter(each => each.reason is not :secured)
  }

  claim (result is not none) == @is_verdict_due()

  // Nobody waits past the deadline of a telescope that's still in the way.
  claim if @phase is :closing(closing) {
    every i, status in @statuses {
      if @now > closing.began + @ranch.telescopes[i].park_seconds and @is_in_way(status) {
        result is some(:blocked(_))
      }
    }
  }

  :closing(closing) = @phase else return none
  var remaining = @obstructions()
  if remaining.is_empty() { return :all_clear }
  if not @secured.is_empty() {
    remaining.retain(each => each.reason is not :secured)
    if remaining.is_empty() { return :vouched(@secured) }
  }

  is_overdue = remaining.any(each => @now >= @deadline(closing, each.telescope))
  if @had_verdict or is_overdue { :blocked(remaining) } else { none }
}

// Returns none if another connection has replaced this one.
pub fn Broker.controller_view(self, session: Session) -> ControllerView? {
  claim (result is not none) == @is_current(session)
  claim if result is some(view) { view.now == @now and view.phase == @phase }
  claim if result is some(view) {
    if @phase is :closing(closing) and @statuses[session.telescope].owes_clearance {
      view.park_by == closing.began + 1 + @ranch.telescopes[session.telescope].park_seconds
    } else {
      view.park_by is none
    }
  }

  // A short telescope is never asked to park.
  claim if result is some(view) and @ranch.is_short(session.telescope) { view.park_by is none }

  if not @is_current(session) { return none }
  var park_by: Tick? = none
  if @phase is :closing(closing) and @statuses[session.telescope].owes_clearance {
    park_by = @deadline(closing, session.telescope)
  }

  ControllerView { now: @now, phase: @phase, park_by }
}

pub fn Broker.operator_view(self) -> OperatorView {
  // The operator is never told to close the roof on a telescope that it may hit.
  claim if result.verdict is some(:all_clear) {
    every i in 0..@ranch.telescopes.size { is_known_low(@statuses[i], @ranch, @now) }
  }

  // The all clear never rests on anyone's word, and `vouched` names all that does.
  claim if result.verdict is some(:all_clear) { result.secured.is_empty() }
  claim if result.verdict is some(:vouched(piers)) {
    every i, status in @statuses {
      if piers.has(i) {
        status.is_secured and status.session_number is none
      } else {
        is_known_low(status, @ranch, @now) and not status.owes_clearance
      }
    }
  }

  // A hold only keeps tubes from rising. It asks nobody to park, so it can vouch for nothing.
  claim if result.phase is :hold(_) { result.verdict is none }

  claim result.now == @now and result.phase == @phase and result.verdict == @verdict()
  claim result.secured == @secured

  OperatorView { now: @now, phase: @phase, verdict: @verdict(), secured: @secured }
}

// What the broker knows of each telescope, and the rules for closing the roof. Nothing here waits,
// reads a clock or touches a socket.
import ./mount { Pose }
import ./ranch { Ranch }

// The broker's clock, in whole seconds. Each is announced to the clients as it begins.
pub type Tick = Int where it >= 0

// One connection of a telescope's controller.
pub data Session { telescope: Size, number: Int }

// A position is dated by the last tick that its controller had seen when it was measured, and not
// by its arrival. So one that was held up on the way can't pass for a new one.
data Position { tick: Tick, top_mm: Int }

// What's known of one pier, its telescope and its controller.
type Pier {
  session_number: Int? = none,
  position: Position? = none,
  newest_tick: Tick = 0,     // the latest of its sign-ins and of its positions' dates
  owes_reply: Bool = false,  // It has been in this closing's way, and hasn't replied since.
  is_secured: Bool = false,  // An operator says that it's empty, or fixed below the path.
  earliest_check: Tick,      // The tube may have moved since a check that's dated before this.
}

// A closing lasts from the operator's request until the operator says that the roof is open again.
pub data Closing { id: Int, began: Tick }

// The operator's last word on the roof. After a restart there's none, and the roof may be shut, so
// every run begins with a hold.
pub type Phase = hold(id: Int) | closing(Closing) | reopened(id: Int)

// Why a telescope doesn't allow the all clear.
pub type Reason =
  | secured  // Only an operator's word says that it's out of the way.
  | disconnected
  | stale
  | in_path
  | unconfirmed  // It's out of the way now, but may only be passing through.
  | unheard      // It hasn't shown that it has the warning.

// One NAME:REASON in the list that `status` or `blocked` gives.
pub data Entry { telescope: Size, reason: Reason }

pub type Verdict =
  | all_clear
  | vouched(secured: List<Size>)  // Nothing else is in the way.
  | blocked(obstructions: List<Entry>)

pub type Answer = accepted | not_current | refused(Reason)

// Why an operator can't secure or release a pier.
pub type Refusal = unknown | future_tick | connected | stale

// All that a controller has to be told.
pub data ControllerView { now: Tick, phase: Phase, park_by: Tick? }

// All that an operator has to be told.
pub data OperatorView { now: Tick, phase: Phase, verdict: Verdict?, secured: List<Size> }

// A controller's message that ends its connection, since its position can't be trusted after it.
pub type Fault = replaced | future_tick | wrong_mount

pub type Broker {
  pub readonly ranch: Frozen<Ranch>,
  pub readonly now: Tick,
  piers: List<Pier>,         // in the order of the ranch's telescopes
  secured: List<Size> = [],  // kept, so that operators needn't search `piers` at each position
  session_count: Int = 0,
  phase: Phase,
  had_verdict: Bool = false,  // This closing had a verdict before the latest change.
  next_id: Int,
}
  claim @piers.size == @ranch.telescopes.size

  // ---- Time ----

  // Time never runs backward, and the ranch never changes.
  claim every pub method { @now >= old @now and identical(@ranch, old @ranch) }

  // Only the clock moves time on.
  claim every pub method except [advance] { @now == old @now }

  // ---- Connections ----

  // A disconnected controller stays so until it signs in again.
  claim every pub method except [connect] {
    every i, pier in @piers {
      pier.session_number is none or pier.session_number == (old @piers)[i].session_number
    }
  }

  // With `connect`'s claim, this says that no session's number is used twice.
  claim every pub method { @session_count >= old @session_count }

  // ---- Positions ----

  // Only a controller's report can give a telescope a position, or make one newer.
  claim every pub method except [publish] {
    every i, pier in @piers {
      pier.position is none or pier.position == (old @piers)[i].position
    }
  }

  // No position is dated in the future, where it would stay fresh for too long.
  claim every pier in @piers {
    pier.newest_tick <= @now and if pier.position is some(position) { position.tick <= @now }
  }

  // The position that counts is never older than another that the telescope has sent, on any
  // connection, or than its sign-in. `connect` and `publish` claim that `newest_tick` covers those.
  claim every pier in @piers {
    if pier.position is some(position) { position.tick >= pier.newest_tick }
  }

  claim every pub method {
    every i, pier in @piers { pier.newest_tick >= (old @piers)[i].newest_tick }
  }

  // Nothing else moves it, so no position is doubted without cause.
  claim every pub method except [connect, publish] {
    every i, pier in @piers { pier.newest_tick == (old @piers)[i].newest_tick }
  }

  // ---- Closings and their ids ----

  // With `close`'s claim, these say that no id is used twice.
  claim if @phase is :hold(id) { id < @next_id }
  claim if @phase is :closing(closing) { closing.id < @next_id }
  claim every pub method { @next_id >= old @next_id }
  claim every pub method except [close, reopen] { @phase == old @phase }

  // A closing keeps its id and its deadlines, and once it has a verdict it always has one.
  claim every pub method except [reopen] {
    if old @phase is :closing(_) {
      @phase == old @phase
        and (not (old self).is_verdict_due() or @had_verdict or identical(self, old self))
    }
  }

  // ---- Replies ----

  // During a closing, every telescope that may be in the way owes a reply, unless it's short.
  claim if @phase is :closing(_) {
    every i, pier in @piers {
      pier.owes_reply or is_known_low(pier, @ranch, @now) or @ranch.is_short(i)
    }
  }

  // A short one never does.
  claim every i, pier in @piers { not (pier.owes_reply and @ranch.is_short(i)) }

  // Nobody else is made to owe one, and no debt is carried into the next closing.
  claim every pub method {
    every i, pier in @piers {
      if pier.owes_reply and not (old @piers)[i].owes_reply { not is_known_low(pier, @ranch, @now) }
    }
  }

  claim @phase is :closing(_) or every pier in @piers { not pier.owes_reply }

  // Only a reply or the end of the closing settles that debt.
  claim every pub method except [confirm, reopen] {
    every i, pier in old @piers {
      if pier.owes_reply { @piers[i].owes_reply }
    }
  }

  // ---- Securing ----

  // `secured` has just the secured piers, in the ranch file's order.
  claim every telescope in @secured { telescope < @piers.size and @piers[telescope].is_secured }
  claim every i, pier in @piers {
    not pier.is_secured or any telescope in @secured { telescope == i }
  }
  claim every i in 1..@secured.size { @secured[i - 1] < @secured[i] }

  // A pier is never secured while its controller is connected.
  claim every pier in @piers { pier.session_number is none or not pier.is_secured }

  // Only an operator's word secures a pier, and only a sign-in or a release ends that.
  claim every pub method except [secure] {
    every i, pier in @piers { not pier.is_secured or (old @piers)[i].is_secured }
  }

  claim every pub method except [connect, release] {
    every i, pier in @piers { pier.is_secured or not (old @piers)[i].is_secured }
  }

  // However a controller goes, no check that's dated up to then can count. Nothing else spoils a
  // check, apart from a release.
  claim every pub method except [release] {
    every i, pier in @piers {
      has_gone = (old @piers)[i].session_number is not none and pier.session_number is none
      pier.earliest_check == if has_gone { @now + 1 } else { (old @piers)[i].earliest_check }
    }
  }

  // A check that's spoiled stays so, and one that's dated from the next tick isn't spoiled yet.
  claim every pub method {
    every i, pier in @piers { pier.earliest_check >= (old @piers)[i].earliest_check }
  }

  claim every pier in @piers { pier.earliest_check <= @now + 1 }

  // ---- Verdicts ----

  // A verdict ends with its closing.
  claim if @had_verdict { @phase is :closing(_) }

  // No verdict is remembered that wasn't given, so `blocked` can't come before its time.
  claim every pub method {
    if @had_verdict { (old self).is_verdict_due() }
  }

// The controller is connected, and has a position that's up to date and below the roof's path.
spec fn is_known_low(pier: Pier, ranch: Ranch, now: Int) -> Bool {
  pier.session_number is not none
    and pier.position is some(position)
    and now < position.tick + ranch.max_position_age_seconds
    and position.top_mm < ranch.roof_path_mm
}

// The telescope gives no reason to keep the roof open.
spec fn Broker.is_cleared(self, pier: Pier) -> Bool {
  is_known_low(pier, @ranch, @now)
    and if @phase is :closing(closing) {
      not pier.owes_reply and pier.position is some(position) and position.tick > closing.began
    }
}

// Neither the telescope's controller nor an operator has shown that it's out of the way.
spec fn Broker.is_in_way(self, pier: Pier) -> Bool { not pier.is_secured and not @is_cleared(pier) }

// The closing has had a verdict, or nothing is in its way, or something is past its deadline.
spec fn Broker.is_verdict_due(self) -> Bool {
  :closing(closing) = @phase else return false
  is_way_free = every pier in @piers { not @is_in_way(pier) }
  is_overdue = any i, pier in @piers {
    @now > closing.began + @ranch.telescopes[i].park_seconds and @is_in_way(pier)
  }

  @had_verdict or is_way_free or is_overdue
}

// The reason is true of the telescope, and is the first of those in README.md's table that is.
spec fn Broker.is_reason(self, pier: Pier, reason: Reason) -> Bool {
  is_connected = pier.session_number is not none
  is_fresh =
    pier.position is some(position) and @now < position.tick + @ranch.max_position_age_seconds
  is_low = is_known_low(pier, @ranch, @now)
  match reason {
    :secured => pier.is_secured
    :disconnected => not is_connected and not pier.is_secured
    :stale => is_connected and not is_fresh
    :in_path => is_connected and is_fresh and not is_low
    :unconfirmed => is_low and pier.owes_reply
    :unheard => is_low and not pier.owes_reply and not @is_cleared(pier)
  }
}

spec fn is_in_ranch_order(entries: [Entry]) -> Bool {
  every i in 1..entries.size { entries[i - 1].telescope < entries[i].telescope }
}

pub fn Broker.new(take ranch: Ranch, first_id: Int, first_tick: Tick) -> Broker {
  claim result.phase == :hold(first_id) and result.now == first_tick
  claim result.piers.all(pier => pier == Pier { earliest_check: first_tick })

  piers = List.filled(ranch.telescopes.size, Pier { earliest_check: first_tick })
  Broker {
    ranch: Frozen.of(ranch),
    now: first_tick,
    piers,
    phase: :hold(first_id),
    next_id: first_id + 1,
  }
}

pub fn Broker.advance(edit self, now: Tick) {
  require now >= @now
  claim @now == now

  @remember_verdict()
  @now = now
  if @phase is :closing(_) { demand_replies(edit @piers, @ranch, now) }
}

// A new connection replaces the telescope's old one, which may have died without a word. The
// controller can move the tube, so its pier is no longer secured.
pub fn Broker.connect(edit self, telescope: Size) -> Session {
  claim result.telescope == telescope and @is_current(result)
  claim old @session_count < result.number <= @session_count
  claim @piers[telescope].position is none and @piers[telescope].newest_tick == @now
  claim every i, pier in @piers { i == telescope or pier == (old @piers)[i] }

  @remember_verdict()
  @set_secured(telescope, false)
  @set_position(telescope, none)
  @session_count += 1
  @piers[telescope].session_number = @session_count
  @piers[telescope].newest_tick = @now
  Session { telescope, number: @session_count }
}

pub fn Broker.is_current(self, session: Session) -> Bool {
  claim result
    == (@piers[session.telescope].session_number is some(number) and number == session.number)

  @piers[session.telescope].session_number == session.number
}

pub fn Broker.disconnect(edit self, session: Session) {
  claim if (old self).is_current(session) {
    @piers[session.telescope].session_number is none
  } else {
    identical(self, old self)
  }

  claim every i, pier in @piers { i == session.telescope or pier == (old @piers)[i] }

  if not @is_current(session) { return }
  @remember_verdict()
  @set_position(session.telescope, none)
  @piers[session.telescope].session_number = none
  @piers[session.telescope].earliest_check = @now + 1
}

// A position that's dated before an earlier one, or before the sign-in, leaves its telescope with
// none. It isn't just ignored, since it may show a raised tube that nobody had reported.
pub fn Broker.publish(edit self, session: Session, tick: Tick, pose: Pose) {
  claim succeeds
    == ((old self).is_current(session)
      and tick <= @now
      and (@ranch.telescopes[session.telescope].mount is :altaz(_)) == (pose is :altaz(_, _)))
  claim if fails { identical(self, old self) }
  claim if succeeds {
    pier = @piers[session.telescope]
    @is_current(session)
      and pier.newest_tick == max(tick, (old @piers)[session.telescope].newest_tick)
      and (pier.position is not none) == (tick == pier.newest_tick)
  }

  claim if succeeds and @piers[session.telescope].position is some(position) {
    position.tick == tick
      and @ranch.telescopes[session.telescope].mount.top_mm(@ranch.latitude, pose)
        == position.top_mm
  }

  claim every i, pier in @piers { i == session.telescope or pier == (old @piers)[i] }

  if not @is_current(session) { fail Fault.replaced }
  if tick > @now { fail Fault.future_tick }
  top_mm = @ranch.telescopes[session.telescope].mount.top_mm(@ranch.latitude, pose)
    else fail Fault.wrong_mount
  @remember_verdict()
  if tick < @piers[session.telescope].newest_tick {
    @set_position(session.telescope, none)
  } else {
    @set_position(session.telescope, Position { tick, top_mm })
    @piers[session.telescope].newest_tick = tick
  }
}

// During a closing, a telescope that this may leave in the way owes a reply.
fn Broker.set_position(edit self, telescope: Size, position: Position?) {
  proved require if position is some(given) { @piers[telescope].newest_tick <= given.tick <= @now }

  edit pier = @piers[telescope]
  pier.position = position
  if @phase is :closing(_) { pier.demand_reply(@ranch, telescope, @now) }
}

// A closing replaces the hold. A second request joins the closing that's under way, so that repeats
// can't put off a deadline.
pub fn Broker.close(edit self) {
  claim old @phase is :closing(_) or @phase == :closing(Closing { id: old @next_id, began: @now })

  if @phase is :closing(_) { return }
  @phase = :closing(Closing { id: @next_id, began: @now })
  @next_id += 1
  demand_replies(edit @piers, @ranch, @now)
}

// Returns false if `id` isn't the closing or the hold that's under way.
pub fn Broker.reopen(edit self, id: Int) -> Bool {
  claim result == (old @phase == :hold(id) or old @phase is :closing(closing) and closing.id == id)
  claim if result { @phase == :reopened(id) } else { identical(self, old self) }

  if @phase != :hold(id) and not @is_closing(id) { return false }
  @phase = :reopened(id)
  @had_verdict = false
  for edit pier in @piers { pier.owes_reply = false }
  true
}

// Takes a controller's word that its telescope has parked for closing `id`, and will stay there.
pub fn Broker.confirm(edit self, session: Session, id: Int) -> Answer {
  claim (succeeds and result is :accepted)
    == ((old self).is_current(session)
      and old @phase is :closing(closing)
      and closing.id == id
      and is_known_low((old @piers)[session.telescope], @ranch, @now))
  claim if succeeds and result is :accepted {
    not @piers[session.telescope].owes_reply
  } else {
    identical(self, old self)
  }

  claim if succeeds and result is :refused(reason) { @is_reason(@piers[session.telescope], reason) }

  claim every i, pier in @piers { i == session.telescope or pier == (old @piers)[i] }

  if not @is_current(session) { fail Fault.replaced }
  if not @is_closing(id) { return :not_current }
  if @piers[session.telescope].hazard(@ranch, @now) is some(reason) { return :refused(reason) }
  @remember_verdict()
  @piers[session.telescope].owes_reply = false
  :accepted
}

// Takes an operator's word that a pier is empty, or that its tube is fixed below the path. `tick`
// is the last that the operator had seen before the check began. Returns none if it's accepted.
pub fn Broker.secure(edit self, name: Str, tick: Tick) -> Refusal? {
  claim if @ranch.find(name) is some(telescope) {
    was = (old @piers)[telescope]
    is_connected = was.session_number is not none
    match result {
      some(:unknown) => false
      some(:future_tick) => tick > @now
      some(:connected) => tick <= @now and is_connected
      some(:stale) => tick <= @now and not is_connected and tick < was.earliest_check
      none =>
        not is_connected and was.earliest_check <= tick <= @now and @piers[telescope].is_secured
    }
  } else {
    result is some(:unknown)
  }

  claim result is none or identical(self, old self)
  claim every i, pier in @piers { @ranch.find(name) == i or pier == (old @piers)[i] }

  telescope = @ranch.find(name) else return :unknown
  if tick > @now { return :future_tick }
  if @piers[telescope].session_number is not none { return :connected }
  if tick < @piers[telescope].earliest_check { return :stale }
  @remember_verdict()
  @set_secured(telescope, true)
  none
}

// Withdraws that word. It counts even if the pier isn't secured, since a `secure` may be on its
// way.
pub fn Broker.release(edit self, name: Str) -> Refusal? {
  claim if @ranch.find(name) is some(telescope) {
    result is none
      and not @piers[telescope].is_secured
      and @piers[telescope].earliest_check == @now + 1
  } else {
    result is some(:unknown) and identical(self, old self)
  }

  claim every i, pier in @piers { @ranch.find(name) == i or pier == (old @piers)[i] }

  telescope = @ranch.find(name) else return :unknown
  @remember_verdict()
  @set_secured(telescope, false)
  @piers[telescope].earliest_check = @now + 1
  none
}

fn Broker.set_secured(edit self, telescope: Size, is_secured: Bool) {
  proved require not is_secured
    or telescope < @piers.size and @piers[telescope].session_number is none

  if @piers[telescope].is_secured == is_secured { return }
  @piers[telescope].is_secured = is_secured
  @secured = secured_piers(@piers)
}

fn secured_piers(piers: [Pier]) -> List<Size> {
  claim every telescope in result { telescope < piers.size and piers[telescope].is_secured }
  claim every i, pier in piers {
    not pier.is_secured or any telescope in result { telescope == i }
  }

  claim every i in 1..result.size { result[i - 1] < result[i] }

  var found = List<Size>()
  for telescope, pier in piers {
    if pier.is_secured { found.push(telescope) }
  }

  found
}

fn Broker.is_closing(self, id: Int) -> Bool { @phase is :closing(closing) and closing.id == id }

// Called before a change, so that an all clear that the change spoils is withdrawn at once, and not
// only at a deadline.
fn Broker.remember_verdict(edit self) { @had_verdict = @had_verdict or @verdict() is not none }

fn demand_replies(edit piers: List<Pier>, ranch: Ranch, now: Tick) {
  for telescope, edit pier in piers { pier.demand_reply(ranch, telescope, now) }
}

// A short telescope is only let off the reply. It still has to be connected and to publish.
fn Pier.demand_reply(edit self, ranch: Ranch, telescope: Size, now: Tick) {
  if @hazard(ranch, now) is not none and not ranch.is_short(telescope) { @owes_reply = true }
}

// Says why the telescope may be in the roof's way, or returns none if it's known not to be.
fn Pier.hazard(self, ranch: Ranch, now: Tick) -> Reason? {
  if @session_number is none { return :disconnected }
  position = @position else return :stale
  if now - position.tick >= ranch.max_position_age_seconds { return :stale }
  if position.top_mm >= ranch.roof_path_mm { :in_path } else { none }
}

fn Broker.reason(self, pier: Pier) -> Reason? {
  if pier.is_secured { return :secured }
  if pier.hazard(@ranch, @now) is some(reason) { return reason }
  :closing(closing) = @phase else return none
  if pier.owes_reply { return :unconfirmed }

  // Every tick after `began` follows the warning down the connection.
  if pier.position is some(position) and position.tick > closing.began { none } else { :unheard }
}

// Lists the obstructions and the secured piers.
pub fn Broker.status(self) -> List<Entry> {
  claim every each in result {
    each.telescope < @piers.size and not @is_cleared(@piers[each.telescope])
  }

  claim every each in result { @is_reason(@piers[each.telescope], each.reason) }

  // Nobody waits for a short telescope's reply.
  claim every each in result {
    not (each.reason is :unconfirmed and @ranch.is_short(each.telescope))
  }

  claim every i, pier in @piers {
    @is_cleared(pier) or any each in result { each.telescope == i }
  }

  claim is_in_ranch_order(result)

  var found = List<Entry>()
  for telescope, pier in @piers {
    if @reason(pier) is some(reason) { found.push(Entry { telescope, reason }) }
  }

  found
}

// Lists the telescopes that are in the way. A secured pier isn't one of them.
fn Broker.obstructions(self) -> List<Entry> {
  claim every each in result {
    each.telescope < @piers.size
      and @is_in_way(@piers[each.telescope])
      and @is_reason(@piers[each.telescope], each.reason)
  }

  claim every i, pier in @piers {
    not @is_in_way(pier) or any each in result { each.telescope == i }
  }

  claim is_in_ranch_order(result)

  // Nobody waits for a short telescope's reply.
  claim every each in result {
    not (each.reason is :unconfirmed and @ranch.is_short(each.telescope))
  }

  var found = List<Entry>()
  for telescope, pier in @piers {
    if not pier.is_secured and @reason(pier) is some(reason) {
      found.push(Entry { telescope, reason })
    }
  }

  found
}

// The request came partway through a tick, so the telescope's time is counted from the next one.
fn Broker.deadline(self, closing: Closing, telescope: Size) -> Tick {
  closing.began + 1 + @ranch.telescopes[telescope].park_seconds
}

// Returns none if there's no closing, or if it has had no verdict and everything in its way still
// has time to park.
pub fn Broker.verdict(self) -> Verdict? {
  claim (result is some(:all_clear))
    == (@phase is :closing(_) and every pier in @piers { @is_cleared(pier) })
  claim (result is some(:vouched(_)))
    == (@phase is :closing(_)
      and (any pier in @piers { pier.is_secured })
      and every pier in @piers { pier.is_secured or @is_cleared(pier) })
  claim if result is some(:vouched(named)) { named == @secured }
  claim if result is some(:blocked(listed)) { listed == @obstructions() }
  claim (result is not none) == @is_verdict_due()

  // Nobody waits past the deadline of a telescope that's still in the way.
  claim if @phase is :closing(closing) {
    every i, pier in @piers {
      if @now > closing.began + @ranch.telescopes[i].park_seconds and @is_in_way(pier) {
        result is some(:blocked(_))
      }
    }
  }

  :closing(closing) = @phase else return none
  remaining = @obstructions()
  if remaining.is_empty() {
    return if @secured.is_empty() { :all_clear } else { :vouched(@secured) }
  }

  is_overdue = remaining.any(each => @now >= @deadline(closing, each.telescope))
  if @had_verdict or is_overdue { :blocked(remaining) } else { none }
}

// Returns none if another connection has replaced this one.
pub fn Broker.controller_view(self, session: Session) -> ControllerView? {
  claim (result is not none) == @is_current(session)
  claim if result is some(view) { view.now == @now and view.phase == @phase }
  claim if result is some(view) {
    if @phase is :closing(closing) and @piers[session.telescope].owes_reply {
      view.park_by == closing.began + 1 + @ranch.telescopes[session.telescope].park_seconds
    } else {
      view.park_by is none
    }
  }

  // A short telescope is never asked to park.
  claim if result is some(view) and @ranch.is_short(session.telescope) { view.park_by is none }

  if not @is_current(session) { return none }
  var park_by: Tick? = none
  if @phase is :closing(closing) and @piers[session.telescope].owes_reply {
    park_by = @deadline(closing, session.telescope)
  }

  ControllerView { now: @now, phase: @phase, park_by }
}

pub fn Broker.operator_view(self) -> OperatorView {
  // The operator is never told to close the roof on a telescope that it may hit.
  claim if result.verdict is some(:all_clear) {
    every i in 0..@ranch.telescopes.size { is_known_low(@piers[i], @ranch, @now) }
  }

  // The all clear never rests on anyone's word, and `vouched` names all that does.
  claim if result.verdict is some(:all_clear) { result.secured.is_empty() }
  claim if result.verdict is some(:vouched(named)) {
    every i, pier in @piers {
      if named.has(i) {
        pier.is_secured and pier.session_number is none
      } else {
        is_known_low(pier, @ranch, @now) and not pier.owes_reply
      }
    }
  }

  // A hold only keeps tubes from rising. It asks nobody to park, so it can vouch for nothing.
  claim if result.phase is :hold(_) { result.verdict is none }

  claim result.now == @now and result.phase == @phase and result.verdict == @verdict()
  claim result.secured == @secured

  OperatorView { now: @now, phase: @phase, verdict: @verdict(), secured: @secured }
}

// Controllers come and go, and say where their telescopes point.
part of broker

// A new connection replaces the telescope's old one, which may have died without a word. The
// controller can move the tube, so its pier is no longer secured.
pub fn Broker.connect(edit self, telescope: Size) -> Session {
  claim result.telescope == telescope and @is_current(result)
  claim old @session_count < result.number <= @session_count
  claim @piers[telescope].position is none and @piers[telescope].newest_tick == @now
  claim every i, pier in @piers { i == telescope or pier == (old @piers)[i] }

  @remember_verdict()
  @set_secured(telescope, false)
  @set_position(telescope, none)
  @session_count += 1
  @piers[telescope].session_number = @session_count
  @piers[telescope].newest_tick = @now
  Session { telescope, number: @session_count }
}

pub fn Broker.is_current(self, session: Session) -> Bool {
  claim result
    == (@piers[session.telescope].session_number is some(number) and number == session.number)

  @piers[session.telescope].session_number == session.number
}

pub fn Broker.disconnect(edit self, session: Session) {
  claim if (old self).is_current(session) {
    @piers[session.telescope].session_number is none
  } else {
    identical(self, old self)
  }

  claim every i, pier in @piers { i == session.telescope or pier == (old @piers)[i] }

  if not @is_current(session) { return }
  @remember_verdict()
  @set_position(session.telescope, none)
  @piers[session.telescope].session_number = none
  @piers[session.telescope].earliest_check = @now + 1
}

// A position that's dated before an earlier one, or before the sign-in, leaves its telescope with
// none. It isn't just ignored, since it may show a raised tube that nobody had reported.
pub fn Broker.publish(edit self, session: Session, tick: Tick, pose: Pose) {
  claim succeeds
    == ((old self).is_current(session)
      and tick <= @now
      and (@ranch.telescopes[session.telescope].mount is :altaz(_)) == (pose is :altaz(_, _)))
  claim if fails { identical(self, old self) }
  claim if succeeds {
    pier = @piers[session.telescope]
    @is_current(session)
      and pier.newest_tick == max(tick, (old @piers)[session.telescope].newest_tick)
      and (pier.position is not none) == (tick == pier.newest_tick)
  }

  claim if succeeds and @piers[session.telescope].position is some(position) {
    position.tick == tick
      and @ranch.telescopes[session.telescope].mount.top_mm(@ranch.latitude, pose)
        == position.top_mm
  }

  claim every i, pier in @piers { i == session.telescope or pier == (old @piers)[i] }

  if not @is_current(session) { fail Fault.replaced }
  if tick > @now { fail Fault.future_tick }
  top_mm = @ranch.telescopes[session.telescope].mount.top_mm(@ranch.latitude, pose)
    else fail Fault.wrong_mount
  @remember_verdict()
  if tick < @piers[session.telescope].newest_tick {
    @set_position(session.telescope, none)
  } else {
    @set_position(session.telescope, Position { tick, top_mm })
    @piers[session.telescope].newest_tick = tick
  }
}

// During a closing, a telescope that this may leave in the way owes a reply.
fn Broker.set_position(edit self, telescope: Size, position: Position?) {
  proved require if position is some(given) { @piers[telescope].newest_tick <= given.tick <= @now }

  edit pier = @piers[telescope]
  pier.position = position
  if @phase is :closing(_) { pier.demand_reply(@ranch, telescope, @now) }
}

// Says why the telescope may be in the roof's way, or returns none if it's known not to be.
fn Pier.hazard(self, ranch: Ranch, now: Tick) -> Reason? {
  if @session_number is none { return :disconnected }
  position = @position else return :stale
  if now - position.tick >= ranch.max_position_age_seconds { return :stale }
  if position.top_mm >= ranch.roof_path_mm { :in_path } else { none }
}

// The controller is connected, and has a position that's up to date and below the roof's path.
spec fn is_known_low(pier: Pier, ranch: Ranch, now: Int) -> Bool {
  pier.session_number is not none
    and pier.position is some(position)
    and now < position.tick + ranch.max_position_age_seconds
    and position.top_mm < ranch.roof_path_mm
}

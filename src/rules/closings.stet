// A closing begins and ends, and the telescopes in its way owe a reply by their deadlines.
part of broker

// A closing replaces the hold. A second request joins the closing that's under way, so that repeats
// can't put off a deadline.
pub fn Broker.close(edit self) {
  claim old @phase is :closing(_) or @phase == :closing(Closing { id: old @next_id, began: @now })

  if @phase is :closing(_) { return }
  @phase = :closing(Closing { id: @next_id, began: @now })
  @next_id += 1
  demand_replies(edit @piers, @ranch, @now)
}

// Returns false if `id` isn't the closing or the hold that's under way.
pub fn Broker.reopen(edit self, id: Int) -> Bool {
  claim result == (old @phase == :hold(id) or old @phase is :closing(closing) and closing.id == id)
  claim if result { @phase == :reopened(id) } else { identical(self, old self) }

  if @phase != :hold(id) and not @is_closing(id) { return false }
  @phase = :reopened(id)
  @had_verdict = false
  for edit pier in @piers { pier.owes_reply = false }
  true
}

fn Broker.is_closing(self, id: Int) -> Bool { @phase is :closing(closing) and closing.id == id }

// Takes a controller's word that its telescope has parked for closing `id`, and will stay there.
pub fn Broker.confirm(edit self, session: Session, id: Int) -> Answer {
  claim (succeeds and result is :accepted)
    == ((old self).is_current(session)
      and old @phase is :closing(closing)
      and closing.id == id
      and is_known_low((old @piers)[session.telescope], @ranch, @now))
  claim if succeeds and result is :accepted {
    not @piers[session.telescope].owes_reply
  } else {
    identical(self, old self)
  }

  claim if succeeds and result is :refused(reason) { @is_reason(@piers[session.telescope], reason) }

  claim every i, pier in @piers { i == session.telescope or pier == (old @piers)[i] }

  if not @is_current(session) { fail Fault.replaced }
  if not @is_closing(id) { return :not_current }
  if @piers[session.telescope].hazard(@ranch, @now) is some(reason) { return :refused(reason) }
  @remember_verdict()
  @piers[session.telescope].owes_reply = false
  :accepted
}

fn demand_replies(edit piers: List<Pier>, ranch: Ranch, now: Tick) {
  for telescope, edit pier in piers { pier.demand_reply(ranch, telescope, now) }
}

// A short telescope is only let off the reply. It still has to be connected and to publish.
fn Pier.demand_reply(edit self, ranch: Ranch, telescope: Size, now: Tick) {
  if @hazard(ranch, now) is not none and not ranch.is_short(telescope) { @owes_reply = true }
}

// The request came partway through a tick, so the telescope's time is counted from the next one.
fn Broker.deadline(self, closing: Closing, telescope: Size) -> Tick {
  closing.began + 1 + @ranch.telescopes[telescope].park_seconds
}

// Returns none if another connection has replaced this one.
pub fn Broker.controller_view(self, session: Session) -> ControllerView? {
  claim (result is not none) == @is_current(session)
  claim if result is some(view) { view.now == @now and view.phase == @phase }
  claim if result is some(view) {
    if @phase is :closing(closing) and @piers[session.telescope].owes_reply {
      view.park_by == closing.began + 1 + @ranch.telescopes[session.telescope].park_seconds
    } else {
      view.park_by is none
    }
  }

  // A short telescope is never asked to park.
  claim if result is some(view) and @ranch.is_short(session.telescope) { view.park_by is none }

  if not @is_current(session) { return none }
  var park_by: Tick? = none
  if @phase is :closing(closing) and @piers[session.telescope].owes_reply {
    park_by = @deadline(closing, session.telescope)
  }

  ControllerView { now: @now, phase: @phase, park_by }
}

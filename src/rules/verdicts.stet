// What's in the roof's way and why, and the verdict that follows.
part of broker

// Returns none if there's no closing, or if it has had no verdict and everything in its way still
// has time to park.
pub fn Broker.verdict(self) -> Verdict? {
  claim (result is some(:all_clear))
    == (@phase is :closing(_) and every pier in @piers { @is_cleared(pier) })
  claim (result is some(:vouched(_)))
    == (@phase is :closing(_)
      and (any pier in @piers { pier.is_secured })
      and every pier in @piers { pier.is_secured or @is_cleared(pier) })
  claim if result is some(:vouched(named)) { named == @secured }
  claim if result is some(:blocked(listed)) { listed == @obstructions() }
  claim (result is not none) == @is_verdict_due()

  // Nobody waits past the deadline of a telescope that's still in the way.
  claim if @phase is :closing(closing) {
    every i, pier in @piers {
      if @now > closing.began + @ranch.telescopes[i].park_seconds and @is_in_way(pier) {
        result is some(:blocked(_))
      }
    }
  }

  :closing(closing) = @phase else return none
  remaining = @obstructions()
  if remaining.is_empty() {
    return if @secured.is_empty() { :all_clear } else { :vouched(@secured) }
  }

  is_overdue = remaining.any(each => @now >= @deadline(closing, each.telescope))
  if @had_verdict or is_overdue { :blocked(remaining) } else { none }
}

// Called before a change, so that an all clear that the change spoils is withdrawn at once, and not
// only at a deadline.
fn Broker.remember_verdict(edit self) { @had_verdict = @had_verdict or @verdict() is not none }

// Lists the telescopes that are in the way. A secured pier isn't one of them.
fn Broker.obstructions(self) -> List<Entry> {
  claim every each in result {
    each.telescope < @piers.size
      and @is_in_way(@piers[each.telescope])
      and @is_reason(@piers[each.telescope], each.reason)
  }

  claim every i, pier in @piers {
    not @is_in_way(pier) or any each in result { each.telescope == i }
  }

  claim is_in_ranch_order(result)

  // Nobody waits for a short telescope's reply.
  claim every each in result {
    not (each.reason is :unconfirmed and @ranch.is_short(each.telescope))
  }

  var found = List<Entry>()
  for telescope, pier in @piers {
    if not pier.is_secured and @reason(pier) is some(reason) {
      found.push(Entry { telescope, reason })
    }
  }

  found
}

// Lists the obstructions and the secured piers.
pub fn Broker.status(self) -> List<Entry> {
  claim every each in result {
    each.telescope < @piers.size and not @is_cleared(@piers[each.telescope])
  }

  claim every each in result { @is_reason(@piers[each.telescope], each.reason) }

  // Nobody waits for a short telescope's reply.
  claim every each in result {
    not (each.reason is :unconfirmed and @ranch.is_short(each.telescope))
  }

  claim every i, pier in @piers {
    @is_cleared(pier) or any each in result { each.telescope == i }
  }

  claim is_in_ranch_order(result)

  var found = List<Entry>()
  for telescope, pier in @piers {
    if @reason(pier) is some(reason) { found.push(Entry { telescope, reason }) }
  }

  found
}

fn Broker.reason(self, pier: Pier) -> Reason? {
  if pier.is_secured { return :secured }
  if pier.hazard(@ranch, @now) is some(reason) { return reason }
  :closing(closing) = @phase else return none
  if pier.owes_reply { return :unconfirmed }

  // Every tick after `began` follows the warning down the connection.
  if pier.position is some(position) and position.tick > closing.began { none } else { :unheard }
}

pub fn Broker.operator_view(self) -> OperatorView {
  // The operator is never told to close the roof on a telescope that it may hit.
  claim if result.verdict is some(:all_clear) {
    every i in 0..@ranch.telescopes.size { is_known_low(@piers[i], @ranch, @now) }
  }

  // The all clear never rests on anyone's word, and `vouched` names all that does.
  claim if result.verdict is some(:all_clear) { result.secured.is_empty() }
  claim if result.verdict is some(:vouched(named)) {
    every i, pier in @piers {
      if named.has(i) {
        pier.is_secured and pier.session_number is none
      } else {
        is_known_low(pier, @ranch, @now) and not pier.owes_reply
      }
    }
  }

  // A hold only keeps tubes from rising. It asks nobody to park, so it can vouch for nothing.
  claim if result.phase is :hold(_) { result.verdict is none }

  claim result.now == @now and result.phase == @phase and result.verdict == @verdict()
  claim result.secured == @secured

  OperatorView { now: @now, phase: @phase, verdict: @verdict(), secured: @secured }
}

// The telescope gives no reason to keep the roof open.
spec fn Broker.is_cleared(self, pier: Pier) -> Bool {
  is_known_low(pier, @ranch, @now)
    and if @phase is :closing(closing) {
      not pier.owes_reply and pier.position is some(position) and position.tick > closing.began
    }
}

// Neither the telescope's controller nor an operator has shown that it's out of the way.
spec fn Broker.is_in_way(self, pier: Pier) -> Bool { not pier.is_secured and not @is_cleared(pier) }

// The closing has had a verdict, or nothing is in its way, or something is past its deadline.
spec fn Broker.is_verdict_due(self) -> Bool {
  :closing(closing) = @phase else return false
  is_way_free = every pier in @piers { not @is_in_way(pier) }
  is_overdue = any i, pier in @piers {
    @now > closing.began + @ranch.telescopes[i].park_seconds and @is_in_way(pier)
  }

  @had_verdict or is_way_free or is_overdue
}

// The reason is true of the telescope, and is the first of those in README.md's table that is.
spec fn Broker.is_reason(self, pier: Pier, reason: Reason) -> Bool {
  is_connected = pier.session_number is not none
  is_fresh =
    pier.position is some(position) and @now < position.tick + @ranch.max_position_age_seconds
  is_low = is_known_low(pier, @ranch, @now)
  match reason {
    :secured => pier.is_secured
    :disconnected => not is_connected and not pier.is_secured
    :stale => is_connected and not is_fresh
    :in_path => is_connected and is_fresh and not is_low
    :unconfirmed => is_low and pier.owes_reply
    :unheard => is_low and not pier.owes_reply and not @is_cleared(pier)
  }
}

spec fn is_in_ranch_order(entries: [Entry]) -> Bool {
  every i in 1..entries.size { entries[i - 1].telescope < entries[i].telescope }
}

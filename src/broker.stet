// What the broker knows of each telescope, and the rules for closing the roof. Nothing here waits,
// reads a clock or touches a socket.
//
// This file has the broker's record, and the claims that every change to it keeps. The changes
// themselves are in rules/, by subject, each with its own claims.
part rules/positions, rules/closings, rules/securing, rules/verdicts

import ./mount { Pose }
import ./ranch { Ranch }

// The broker's clock, in whole seconds. Each is announced to the clients as it begins.
pub type Tick = Int where it >= 0

// One connection of a telescope's controller.
pub data Session { telescope: Size, number: Int }

// A position is dated by the last tick that its controller had seen when it was measured, and not
// by its arrival. So one that was held up on the way can't pass for a new one.
data Position { tick: Tick, top_mm: Int }

// What's known of one pier, its telescope and its controller.
type Pier {
  session_number: Int? = none,
  position: Position? = none,
  newest_tick: Tick = 0,     // the latest of its sign-ins and of its positions' dates
  owes_reply: Bool = false,  // It has been in this closing's way, and hasn't replied since.
  is_secured: Bool = false,  // An operator says that it's empty, or fixed below the path.
  earliest_check: Tick,      // The tube may have moved since a check that's dated before this.
}

// A closing lasts from the operator's request until the operator says that the roof is open again.
pub data Closing { id: Int, began: Tick }

// The operator's last word on the roof. After a restart there's none, and the roof may be shut, so
// every run begins with a hold.
pub type Phase = hold(id: Int) | closing(Closing) | reopened(id: Int)

// Why a telescope doesn't allow the all clear.
pub type Reason =
  | secured  // Only an operator's word says that it's out of the way.
  | disconnected
  | stale
  | in_path
  | unconfirmed  // It's out of the way now, but may only be passing through.
  | unheard      // It hasn't shown that it has the warning.

// One NAME:REASON in the list that `status` or `blocked` gives.
pub data Entry { telescope: Size, reason: Reason }

pub type Verdict =
  | all_clear
  | vouched(secured: List<Size>)  // Nothing else is in the way.
  | blocked(obstructions: List<Entry>)

pub type Answer = accepted | not_current | refused(Reason)

// Why an operator can't secure or release a pier.
pub type Refusal = unknown | future_tick | connected | stale

// All that a controller has to be told.
pub data ControllerView { now: Tick, phase: Phase, park_by: Tick? }

// All that an operator has to be told.
pub data OperatorView { now: Tick, phase: Phase, verdict: Verdict?, secured: List<Size> }

// A controller's message that ends its connection, since its position can't be trusted after it.
pub type Fault = replaced | future_tick | wrong_mount

pub type Broker {
  pub readonly ranch: Frozen<Ranch>,
  pub readonly now: Tick,
  piers: List<Pier>,         // in the order of the ranch's telescopes
  secured: List<Size> = [],  // kept, so that operators needn't search `piers` at each position
  session_count: Int = 0,
  phase: Phase,
  had_verdict: Bool = false,  // This closing had a verdict before the latest change.
  next_id: Int,
}
  claim @piers.size == @ranch.telescopes.size

  // ---- Time ----

  // Time never runs backward, and the ranch never changes.
  claim every pub method { @now >= old @now and identical(@ranch, old @ranch) }

  // Only the clock moves time on.
  claim every pub method except [advance] { @now == old @now }

  // ---- Connections ----

  // A disconnected controller stays so until it signs in again.
  claim every pub method except [connect] {
    every i, pier in @piers {
      pier.session_number is none or pier.session_number == (old @piers)[i].session_number
    }
  }

  // With `connect`'s claim, this says that no session's number is used twice.
  claim every pub method { @session_count >= old @session_count }

  // ---- Positions ----

  // Only a controller's report can give a telescope a position, or make one newer.
  claim every pub method except [publish] {
    every i, pier in @piers {
      pier.position is none or pier.position == (old @piers)[i].position
    }
  }

  // No position is dated in the future, where it would stay fresh for too long.
  claim every pier in @piers {
    pier.newest_tick <= @now and if pier.position is some(position) { position.tick <= @now }
  }

  // The position that counts is never older than another that the telescope has sent, on any
  // connection, or than its sign-in. `connect` and `publish` claim that `newest_tick` covers those.
  claim every pier in @piers {
    if pier.position is some(position) { position.tick >= pier.newest_tick }
  }

  claim every pub method {
    every i, pier in @piers { pier.newest_tick >= (old @piers)[i].newest_tick }
  }

  // Nothing else moves it, so no position is doubted without cause.
  claim every pub method except [connect, publish] {
    every i, pier in @piers { pier.newest_tick == (old @piers)[i].newest_tick }
  }

  // ---- Closings and their ids ----

  // With `close`'s claim, these say that no id is used twice.
  claim if @phase is :hold(id) { id < @next_id }
  claim if @phase is :closing(closing) { closing.id < @next_id }
  claim every pub method { @next_id >= old @next_id }
  claim every pub method except [close, reopen] { @phase == old @phase }

  // A closing keeps its id and its deadlines, and once it has a verdict it always has one.
  claim every pub method except [reopen] {
    if old @phase is :closing(_) {
      @phase == old @phase
        and (not (old self).is_verdict_due() or @had_verdict or identical(self, old self))
    }
  }

  // ---- Replies ----

  // During a closing, every telescope that may be in the way owes a reply, unless it's short.
  claim if @phase is :closing(_) {
    every i, pier in @piers {
      pier.owes_reply or is_known_low(pier, @ranch, @now) or @ranch.is_short(i)
    }
  }

  // A short one never does.
  claim every i, pier in @piers { not (pier.owes_reply and @ranch.is_short(i)) }

  // Nobody else is made to owe one, and no debt is carried into the next closing.
  claim every pub method {
    every i, pier in @piers {
      if pier.owes_reply and not (old @piers)[i].owes_reply { not is_known_low(pier, @ranch, @now) }
    }
  }

  claim @phase is :closing(_) or every pier in @piers { not pier.owes_reply }

  // Only a reply or the end of the closing settles that debt.
  claim every pub method except [confirm, reopen] {
    every i, pier in old @piers {
      if pier.owes_reply { @piers[i].owes_reply }
    }
  }

  // ---- Securing ----

  // `secured` has just the secured piers, in the ranch file's order.
  claim every telescope in @secured { telescope < @piers.size and @piers[telescope].is_secured }
  claim every i, pier in @piers {
    not pier.is_secured or any telescope in @secured { telescope == i }
  }
  claim every i in 1..@secured.size { @secured[i - 1] < @secured[i] }

  // A pier is never secured while its controller is connected.
  claim every pier in @piers { pier.session_number is none or not pier.is_secured }

  // Only an operator's word secures a pier, and only a sign-in or a release ends that.
  claim every pub method except [secure] {
    every i, pier in @piers { not pier.is_secured or (old @piers)[i].is_secured }
  }

  claim every pub method except [connect, release] {
    every i, pier in @piers { pier.is_secured or not (old @piers)[i].is_secured }
  }

  // However a controller goes, no check that's dated up to then can count. Nothing else spoils a
  // check, apart from a release.
  claim every pub method except [release] {
    every i, pier in @piers {
      has_gone = (old @piers)[i].session_number is not none and pier.session_number is none
      pier.earliest_check == if has_gone { @now + 1 } else { (old @piers)[i].earliest_check }
    }
  }

  // A check that's spoiled stays so, and one that's dated from the next tick isn't spoiled yet.
  claim every pub method {
    every i, pier in @piers { pier.earliest_check >= (old @piers)[i].earliest_check }
  }

  claim every pier in @piers { pier.earliest_check <= @now + 1 }

  // ---- Verdicts ----

  // A verdict ends with its closing.
  claim if @had_verdict { @phase is :closing(_) }

  // No verdict is remembered that wasn't given, so `blocked` can't come before its time.
  claim every pub method {
    if @had_verdict { (old self).is_verdict_due() }
  }

pub fn Broker.new(take ranch: Ranch, first_id: Int, first_tick: Tick) -> Broker {
  claim result.phase == :hold(first_id) and result.now == first_tick
  claim result.piers.all(pier => pier == Pier { earliest_check: first_tick })

  piers = List.filled(ranch.telescopes.size, Pier { earliest_check: first_tick })
  Broker {
    ranch: Frozen.of(ranch),
    now: first_tick,
    piers,
    phase: :hold(first_id),
    next_id: first_id + 1,
  }
}

pub fn Broker.advance(edit self, now: Tick) {
  require now >= @now
  claim @now == now

  @remember_verdict()
  @now = now
  if @phase is :closing(_) { demand_replies(edit @piers, @ranch, now) }
}

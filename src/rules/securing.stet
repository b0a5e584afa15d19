// An operator secures a pier that's out of service, and releases it.
part of broker

// Takes an operator's word that a pier is empty, or that its tube is fixed below the path. `tick`
// is the last that the operator had seen before the check began. Returns none if it's accepted.
pub fn Broker.secure(edit self, name: Str, tick: Tick) -> Refusal? {
  claim if @ranch.find(name) is some(telescope) {
    was = (old @piers)[telescope]
    is_connected = was.session_number is not none
    match result {
      some(:unknown) => false
      some(:future_tick) => tick > @now
      some(:connected) => tick <= @now and is_connected
      some(:stale) => tick <= @now and not is_connected and tick < was.earliest_check
      none =>
        not is_connected and was.earliest_check <= tick <= @now and @piers[telescope].is_secured
    }
  } else {
    result is some(:unknown)
  }

  claim result is none or identical(self, old self)
  claim every i, pier in @piers { @ranch.find(name) == i or pier == (old @piers)[i] }

  telescope = @ranch.find(name) else return :unknown
  if tick > @now { return :future_tick }
  if @piers[telescope].session_number is not none { return :connected }
  if tick < @piers[telescope].earliest_check { return :stale }
  @remember_verdict()
  @set_secured(telescope, true)
  none
}

// Withdraws that word. It counts even if the pier isn't secured, since a `secure` may be on its
// way.
pub fn Broker.release(edit self, name: Str) -> Refusal? {
  claim if @ranch.find(name) is some(telescope) {
    result is none
      and not @piers[telescope].is_secured
      and @piers[telescope].earliest_check == @now + 1
  } else {
    result is some(:unknown) and identical(self, old self)
  }

  claim every i, pier in @piers { @ranch.find(name) == i or pier == (old @piers)[i] }

  telescope = @ranch.find(name) else return :unknown
  @remember_verdict()
  @set_secured(telescope, false)
  @piers[telescope].earliest_check = @now + 1
  none
}

fn Broker.set_secured(edit self, telescope: Size, is_secured: Bool) {
  proved require not is_secured
    or telescope < @piers.size and @piers[telescope].session_number is none

  if @piers[telescope].is_secured == is_secured { return }
  @piers[telescope].is_secured = is_secured
  @secured = secured_piers(@piers)
}

fn secured_piers(piers: [Pier]) -> List<Size> {
  claim every telescope in result { telescope < piers.size and piers[telescope].is_secured }
  claim every i, pier in piers {
    not pier.is_secured or any telescope in result { telescope == i }
  }

  claim every i in 1..result.size { result[i - 1] < result[i] }

  var found = List<Size>()
  for telescope, pier in piers {
    if pier.is_secured { found.push(telescope) }
  }

  found
}

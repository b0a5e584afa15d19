// What the broker knows of each telescope, and the rules for closing the roof. Nothing here waits,
// reads a clock or touches a socket.
import ./ranch { Ranch }

// One connection of a telescope's controller.
pub data Session { telescope: Size, number: Int }

// What's known of one telescope.
type Status { session_number: Int? = none }

// Why the roof can't close over a telescope.
pub type Reason = disconnected | stale

pub data Obstruction { telescope: Size, reason: Reason }

pub type Broker {
  pub readonly ranch: Frozen<Ranch>,
  statuses: List<Status>,  // in the order of the ranch's telescopes
  session_count: Int = 0,
}

pub fn Broker.new(take ranch: Ranch) -> Broker {
  statuses = List.filled(ranch.telescopes.size, Status {})
  Broker { ranch: Frozen.of(ranch), statuses }
}

// A new connection replaces the telescope's old one, which may have died without a word.
pub fn Broker.connect(edit self, telescope: Size) -> Session {
  @session_count += 1
  @statuses[telescope] = Status { session_number: @session_count }
  Session { telescope, number: @session_count }
}

pub fn Broker.is_current(self, session: Session) -> Bool {
  @statuses[session.telescope].session_number == session.number
}

pub fn Broker.disconnect(edit self, session: Session) {
  if @is_current(session) { @statuses[session.telescope] = Status {} }
}

pub fn Broker.obstructions(self) -> List<Obstruction> {
  var found = List<Obstruction>()
  for telescope, status in @statuses {
    reason: Reason = if status.session_number is none { :disconnected } else { :stale }
    found.push(Obstruction { telescope, reason })
  }

  found
}

# Notes

## Open questions
- **Can the operator override a dead controller?** Not here. The spec says that a disconnected controller never counts as parked, so it blocks the all clear until it comes back, or until its telescope is taken out of the ranch file and the broker is restarted. In rain, closing anyway is the operator's own decision.
- **Must a telescope that's already out of the way reply?** The spec only gathers clearance from those in the way, so it needn't. It does have to publish one position after the warning, which shows that the warning reached it.
- **Is the roof's path level?** It's taken to be everything at or above one height, over the whole floor. For a sloping roof, give its lowest point.
- **Should a closing outlive a restart?** It doesn't, since nothing is saved. Every client loses its connection, which withdraws any all clear, and the operator asks again.

## Rules that must always hold
1. I never get the all clear while a telescope is in the roof's path.
2. I never get the all clear while a telescope's position is out of date.
3. A disconnected controller never counts as parked.
4. A reply to an earlier closing never clears the current one.
5. My telescope is warned before any all clear, and if it has been in the way, the all clear waits until I say that it's parked.
6. When I ask to close, I'm not left waiting: once a deadline has passed, I have the all clear or the list of what's in the way, and I'm told when that changes.

## Other rules
- A `close` during a closing joins it. The id and the deadlines stay, and that operator is told the id and any verdict again.
- A deadline is the telescope's `park_seconds` after the first tick that follows the request. A telescope that gets in the way later has the same deadline, even if that has passed.
- A late `parked` still counts, and can turn `blocked` into `clear`.
- A controller's new connection replaces its old one, and starts with no position.
- Of two positions with the same tick, the one that was sent last counts.
- A line that's malformed or out of range ends the connection, so a garbled position leaves its telescope disconnected.
- A controller that's silent for 60 seconds is dropped. An operator may stay silent.
- A closing carries on if its operator disconnects, and any operator may end it.
- A client that reads slowly is told how things stand, and may miss ticks and verdicts in between.
- After a restart, nobody is sent `reopened` until an operator has asked for a closing and ended it, since the roof may be shut.
- The broker exits with 2 if the ranch file is invalid, if it and TELESCOPE_TOKENS name different telescopes, if a telescope shares a token with an operator, or if it hasn't room for a connection from each telescope and each operator.

# Notes

## Open questions
- **Can the operator override a dead controller?** Not here. The spec says that a disconnected controller never counts as parked, so it blocks the all clear until it comes back, or until its telescope is taken out of the ranch file and the broker is restarted. In rain, closing anyway is the operator's own decision.
- **Must a telescope that's already out of the way reply?** The spec only gathers clearance from those in the way, so it needn't. It does have to publish one position after the warning, which shows that the warning reached it. So a tube that's still low but slewing upward can get the all clear, until its next position withdraws it. The alternative is to have every telescope reply.
- **Is the roof's path level?** It's taken to be everything at or above one height, over the whole floor. For a sloping roof, give its lowest point.
- **Should a closing outlive a restart?** It doesn't, since nothing is saved. Every client loses its connection, which withdraws any all clear, and the operator asks again. Until then, a controller that starts up under a shut roof isn't told that it's shut. The alternative is to save the closing, or to start as if one were under way.
- **May any operator call a closing off while another moves the roof?** Yes, and the telescopes are told at once that they may rise. The one at the roof gets `reopened`, and has to stop it. The alternative is that only whoever asked may end a closing.
- **How long may a dead controller count as parked?** If it loses power or its cable, nothing tells the broker, so it counts until its position runs out. That's `max_position_age_seconds`, so keep it short. The alternative is to allow less than the present 60.
- **Should ticks be unique across restarts?** They start again at 0. A position that's resent from an earlier run still counts if its tick happens to be one that the new connection has been sent, and can give a false all clear. Controllers are told to read the mount afresh. Starting at a random tick, as ids do, would close this, but would change what clients see.
- **Should `clear` say when it runs out?** It doesn't, so an operator that has stopped reading later finds an old `clear`, ahead of the line that ended it. The alternative is a time in the line, which needs clocks that agree.
- **Should a short token be refused?** One under 16 bytes only gets a warning, and wrong guesses from a private network aren't slowed. Whoever guesses one can speak for that telescope or operator.

## Rules that must always hold
1. I never get the all clear while a telescope is in the roof's path.
2. I never get the all clear while a telescope's position is out of date.
3. A disconnected controller never counts as parked.
4. A reply to an earlier closing never clears the current one.
5. My telescope is warned before any all clear, and if it has been in the way, the all clear waits until I say that it's parked.
6. When I ask to close, I'm not left waiting: once a deadline has passed, I have the all clear or the list of what's in the way, and I'm told when that changes.

## Other rules
- A `close` during a closing joins it. The id and the deadlines stay, and that operator is told the id and any verdict again.
- A deadline is the telescope's `park_seconds` after the first tick that follows the request. A telescope that gets in the way later has the same deadline, even if that has passed.
- A late `parked` still counts, and can turn `blocked` into `clear`.
- A controller's new connection replaces its old one, and starts with no position.
- A connection that's ending is reset without its `bye` if it has stopped reading and there's no room to write one.
- Of two positions with the same tick, the one that was sent last counts.
- A line that's malformed or out of range ends the connection, so a garbled position leaves its telescope disconnected.
- A controller that's silent for 60 seconds is dropped. An operator may stay silent.
- A closing carries on if its operator disconnects, and any operator may end it.
- A client that reads slowly first gets what the network has held for it. If that filled up, it misses the ticks and verdicts in between, and is then told how things stand.
- After a restart, nobody is sent `reopened` until an operator has asked for a closing and ended it, since the roof may be shut.
- The broker exits with 2 if the ranch file is invalid, if it and TELESCOPE_TOKENS name different telescopes, if a telescope shares a token with an operator, or if it hasn't room for a connection from each telescope and each operator.

# Notes

## Open questions
- **Should rule 16 also hold for clients that share a public address?** It doesn't. Once three quarters of the places are taken, the listener gives `bye full` to a public address (or IPv6 /48) that holds half of them. It decides that before a client signs in, and the ticket leaves such clients as they were. Private addresses have no such limit. `behind_proxy: true` in src/talk.stet would lift it, but one stranger on the Internet could then take every place.

## Rules that must always hold
1. I never get the all clear while a telescope is in the roof's path.
2. I never get the all clear while a telescope's position is out of date.
3. A disconnected controller never counts as parked.
4. A reply to an earlier closing never clears the current one.
5. My telescope is warned before any all clear, and if it isn't short and has been in the way, the all clear waits until I say that it's parked.
6. When I ask to close, I'm not left waiting: once the deadline of a pier that isn't secured has passed, I have the all clear, `vouched` or the list of what's in the way, and I'm told when that changes.
7. A position from before a restart never helps to give me the all clear or `vouched`.
8. Before its first tick, my controller is always told `hold`, `closing` or `reopened`, and it's only told `reopened` once an operator has said so in this run.
9. A hold never gives an all clear or `vouched`.
10. A pier only counts as secured on an operator's word that's dated in this run, after its controller was last connected and after its last release.
11. I only get `vouched` while every pier that it names is secured and every other would allow the all clear.
12. I never get `clear` while any pier is secured.
13. My short telescope is never asked to park, and nobody waits for its `parked`.
14. A telescope that can reach the roof's path in some pose never counts as short.
15. My `close` or `release` that has reached the broker is never lost just because I hung up.
16. Clients that stay signed in never keep my controller or another operator from signing in.
17. A position is never refused for an angle that's within README.md's ranges.

## Other rules
- A disconnected controller blocks the all clear until it comes back. An operator may secure its pier, which allows `vouched` instead.
- A closing that has had a verdict always has one. So securing the only pier that's overdue brings `blocked` with the telescopes that are left, even if they still have time.
- A pier that's released during a closing has its usual deadline, even if that has passed.
- A telescope that's already low needn't reply, though it has to publish one position after the warning. Its controller has to stop any upward slew on `closing`.
- The roof's path is level: it's everything at or above one height, over the whole floor. For a sloping roof, give its lowest point.
- A closing doesn't outlive a restart. Every client loses its connection, which withdraws any all clear or `vouched`, and the operator asks again.
- Any operator may call a closing off, even while another moves the roof. The telescopes are told at once that they may rise.
- A position may be set to last up to 60 seconds. A controller that loses power or its cable counts as parked until its position runs out.
- `clear` and `vouched` carry no expiry time, so an operator that has stopped reading later finds an old one, ahead of the line that ended it.
- A `close` during a closing joins it. The id and the deadlines stay, and that operator is told the id and any verdict again.
- A deadline is the telescope's `park_seconds` after the first tick that follows the request. A telescope that gets in the way later has the same deadline, even if that has passed.
- A late `parked` still counts, and can turn `blocked` into `clear` or `vouched`.
- A controller's new connection replaces its old one, and starts with no position.
- An operator's connection that's replaced first finishes the lines that the broker had already taken in, or all of them if the operator has hung up. It's cut off sooner if there's no room for an answer.
- A connection that's ending is reset without its `bye` if it has stopped reading and there's no room to write one.
- A position from an earlier run gets `bye future-tick` if its tick is ahead of this run's, and otherwise leaves the telescope `stale`.
- Of two positions with the same tick, the one that was sent last counts.
- A line that's malformed or out of range ends the connection, so a garbled position leaves its telescope disconnected.
- A controller that's silent for 60 seconds is dropped. An operator may stay silent.
- An operator's lines wait while the network has no room for their answers. If it hangs up, they count. If it reads nothing for 60 seconds, the broker ends the connection, and they don't.
- A closing carries on if its operator disconnects.
- A client that reads slowly first gets what the network has held for it. If that filled up, it misses the ticks, verdicts and `secured` lists in between, and is then told how things stand.
- The hold doesn't come back when the closing that replaced it is called off. That `reopen` frees the tubes, as any other does.
- The error for a bad token gives its variable and its place in the list, and neither the token nor its name.
- The broker exits with 2 if the ranch file is invalid, if it and TELESCOPE_TOKENS name different telescopes, or if a telescope shares a token with an operator.

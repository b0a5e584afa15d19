# Notes

## Rules that must always hold
1. I never get the all clear while a telescope is in the roof's path, or while its position is out of date.
2. A disconnected controller never counts as parked.
3. A reply to an earlier closing never clears the current one, and a position from before a restart never helps to give me the all clear or `vouched`.
4. My telescope is warned before any all clear, and if it isn't short and has been in the way, the all clear waits until I say that it's parked.
5. When I ask to close, I'm not left waiting: once the deadline of a pier that isn't secured has passed, I have the all clear, `vouched` or the list of what's in the way, and I'm told when that changes.
6. I only get `clear` or `vouched` during a closing, and never from a hold. I only get `clear` while no pier is secured, and `vouched` while every pier that it names is secured and every other would allow the all clear.
7. A pier only counts as secured on an operator's word that's dated in this run, after its controller was last connected and after its last release.
8. Before its first tick, my controller is always told `hold`, `closing` or `reopened`, and it's only told `reopened` once an operator has said so in this run.
9. My short telescope is never asked to park, and nobody waits for its `parked`. One that can reach the roof's path in some pose never counts as short.
10. A position is never refused for an angle that's within README.md's ranges.
11. My `close` or `release` that has reached the broker is never lost just because I hung up.
12. On the ranch's own network or a VPN, where addresses are private, clients that stay signed in never keep my controller or another operator from signing in.

## Other rules

### Closings
- A `close` during a closing joins it. The id and the deadlines stay, and that operator is told the id and any verdict again.
- A deadline is the telescope's `park_seconds` after the first tick that follows the request. It's the same for a telescope that gets in the way later, or a pier that's released later, even if it has passed.
- A late `parked` still counts, and can turn `blocked` into `clear` or `vouched`.
- A closing that has had a verdict always has one. So securing the only pier that's overdue brings `blocked` with the telescopes that are left, even if they still have time.
- The hold doesn't come back when the closing that replaced it is called off. That `reopen` frees the tubes, as any other does.

### Positions
- Of two positions with the same tick, the one that was sent last counts.
- A position from an earlier run gets `bye future-tick` if its tick is ahead of this run's, and otherwise leaves the telescope `stale`.

### Connections
- A controller's new connection replaces its old one, and starts with no position.
- An operator's connection that's replaced first finishes the lines that the broker had already taken in, or all of them if the operator has hung up. It's cut off sooner if there's no room for an answer.
- A controller that's silent for 60 seconds is dropped. An operator may stay silent.
- An operator's lines wait while the network has no room for their answers. If it reads nothing for 60 seconds, the broker ends the connection, and they don't count.
- A client that reads slowly first gets what the network has held for it. If that filled up, it misses the ticks, verdicts and `secured` lists in between, and is then told how things stand.
- A connection that's ending is reset without its `bye` if it has stopped reading and there's no room to write one.
- Once three quarters of the places are taken, a public address (or IPv6 /48) that holds half of them gets `bye full`, even for a client with a good token.

### Starting
- The broker exits with 2 if the ranch file is invalid, if it and TELESCOPE_TOKENS name different telescopes, or if a telescope shares a token with an operator.
- The error for a bad token gives its variable and its place in the list, and neither the token nor its name.

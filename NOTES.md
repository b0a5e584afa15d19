# Notes

## Open questions
- **Can the operator override a dead controller?** Not here. The spec says that a disconnected controller never counts as parked, so it blocks the all clear until it comes back, or until its telescope is taken out of the ranch file and the broker is restarted. In rain, closing anyway is the operator's own decision.
- **Must a telescope that's already out of the way reply?** The spec only gathers clearance from those in the way, so it needn't. It does have to publish one position after the warning, which shows that the warning reached it.
- **Is the roof's path level?** It's taken to be everything at or above one height, over the whole floor. For a sloping roof, give its lowest point.
- **Should a closing outlive a restart?** It doesn't, since nothing is saved. Every client loses its connection, which withdraws any all clear, and the operator asks again.

## Rules that must always hold
1. I never get the all clear while a telescope is in the roof's path.
2. I never get the all clear while a telescope's position is out of date.
3. A disconnected controller never counts as parked.
4. A reply to an earlier closing never clears the current one.
5. My telescope is warned before any all clear, and if it has been in the way, the all clear waits until I say that it's parked.
6. When I ask to close, I'm not left waiting: once a deadline has passed, I have the all clear or the list of what's in the way, and I'm told when that changes.

# Reviews

## 2027-01-07, of 5066ac4

**No bug found.**

### What I tried
All of it was against the built broker, on real sockets.

- The six cases in the ticket on short telescopes, and a short one that reconnects, leaves and is secured after the all clear.
- 21,600 equatorial poses at six latitudes, including both poles and the equator, against a separate model that turns the rims in three dimensions. All agreed.
- Numbers at and past their limits, a line that's cut short or too long, the wrong role's token and commands, about 40 odd token lists, and 18 odd or broken ranch files.
- A raised position in the same write as `parked`, 300 races of `reopen` against `close`, a broker that's paused for 12 seconds, and old ticks and ids after a kill and a restart.
- An operator that stops reading, and 300 strangers at a broker with 160 places. Silent or dribbling strangers kept nobody out. Those that dribbled after a bad token brought `bye full` for 8 seconds, and didn't disturb anyone who was signed in.
- A closing of 1000 telescopes with up to 50 operators, which took about 1 second of processor time in 15, and 18 MB. Then 50,000 `secure` and `release` lines and 300,000 positions, with no growth in memory.

### For the owner to decide
I saw each of these. None is counted as a bug. The ranch is ranch.example.json unless it says otherwise.

1. **A short telescope that's offline still holds the roof open.** This is the open question in NOTES.md. Take the ticket's case 1, but let cat disconnect at T + 2 and stay away. Ann parks at T + 4, and the operator hears nothing until `blocked C cat:disconnected` at T + 31. That's the same wait in the rain that the ticket complains of, though SPEC.md's rules call for it.
   - If cat goes silent without closing its connection, as in a power cut, the verdict is `blocked C cat:stale`. `secure` is then refused as `connected` for 60 seconds, so the operator has no way to get `vouched` in that time.
   - If cat reconnects after `clear C`, the operator gets `blocked C cat:stale` and then `clear C`. By README.md, that stops the moving roof for a telescope that it can't hit.
2. **A ranch that exactly fills the broker leaves no place to reconnect.** With 256 open files, 159 telescopes and one operator, the broker starts. A controller whose old connection had gone silent then got `bye full` for 61 seconds, and couldn't replace it. That would block a closing. One operator's token can also take every free place. Should the check at startup ask for spare places?
3. **A hold can be lifted by way of a closing.** After a restart, `close` and then `reopen` tell every controller `reopened`. If the roof was shut all along, an operator who only meant to take back the `close` has freed the tubes under it. NOTES.md gives this rule.
4. **The azimuth has to be from 0 to 360, though it has no effect on the height.** `position T altaz 5 -10` gets `bye bad-line`, so a controller that counts from -180 to 180 would be disconnected, and block closings, over half of the sky. README.md didn't give the range, and the commit after this one adds it.
5. **The broker starts with no operator.** With `OPERATOR_TOKENS={}`, every controller is told `hold`, and nobody can end that or ask to close.

These gaps are already rules in NOTES.md or README.md, and behave as they say. Each could let the roof hit a tube:

- A low tube that goes on slewing up after `closing` gets `clear` with no reply, until its next position brings `blocked`.
- With positions that last 60 seconds, a controller that fell silent kept the all clear for 60 seconds.
- An operator that wasn't reading found `clear` ahead of a `blocked` that was 3 seconds old.
- A second operator's `reopen` frees the tubes at once, and the one that has `clear` gets no `blocked`.
- `secure` is accepted, and gives `vouched`, for a pier whose last position was in the path.

### What's called proved
I made these slips in a scratch copy, one at a time, and all 129 claims were still proved. The next commit has README.md say so.

| The slip | Do the tests catch it? |
|-|-|
| Each position is applied to a copy of the broker, and lost. | Yes |
| `close` forgets a telescope's position. | Yes |
| The telescopes' tokens are used as the operators' list. | Yes |
| An azimuth over 180 is refused. | **No.** All 101 tests pass. I didn't run test/run.stet on it, but that sends none over 180. |

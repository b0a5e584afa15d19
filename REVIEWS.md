# Reviews

## 2027-01-07, of 5066ac4

**No bug found.**

### What I tried
All of it was against the built broker, on real sockets.

- The six cases in the ticket on short telescopes, and a short one that reconnects, leaves and is secured after the all clear.
- 21,600 equatorial poses at six latitudes, including both poles and the equator, against a separate model that turns the rims in three dimensions. All agreed.
- Numbers at and past their limits, a line that's cut short or too long, the wrong role's token and commands, about 40 odd token lists, and 18 odd or broken ranch files.
- A raised position in the same write as `parked`, 300 races of `reopen` against `close`, a broker that's paused for 12 seconds, and old ticks and ids after a kill and a restart.
- An operator that stops reading, and 300 strangers at a broker with 160 places. Silent or dribbling strangers kept nobody out. Those that dribbled after a bad token brought `bye full` for 8 seconds, and didn't disturb anyone who was signed in.
- A closing of 1000 telescopes with up to 50 operators, which took about 1 second of processor time in 15, and 18 MB. Then 50,000 `secure` and `release` lines and 300,000 positions, with no growth in memory.

### For the owner to decide
I saw each of these. None is counted as a bug. The ranch is ranch.example.json unless it says otherwise.

1. **A short telescope that's offline still holds the roof open.** This is the open question in NOTES.md. Take the ticket's case 1, but let cat disconnect at T + 2 and stay away. Ann parks at T + 4, and the operator hears nothing until `blocked C cat:disconnected` at T + 31. That's the same wait in the rain that the ticket complains of, though SPEC.md's rules call for it.
   - If cat goes silent without closing its connection, as in a power cut, the verdict is `blocked C cat:stale`. `secure` is then refused as `connected` for 60 seconds, so the operator has no way to get `vouched` in that time.
   - If cat reconnects after `clear C`, the operator gets `blocked C cat:stale` and then `clear C`. By README.md, that stops the moving roof for a telescope that it can't hit.
2. **A ranch that exactly fills the broker leaves no place to reconnect.** With 256 open files, 159 telescopes and one operator, the broker starts. A controller whose old connection had gone silent then got `bye full` for 61 seconds, and couldn't replace it. That would block a closing. One operator's token can also take every free place. Should the check at startup ask for spare places?
3. **A hold can be lifted by way of a closing.** After a restart, `close` and then `reopen` tell every controller `reopened`. If the roof was shut all along, an operator who only meant to take back the `close` has freed the tubes under it. NOTES.md gives this rule.
4. **The azimuth has to be from 0 to 360, though it has no effect on the height.** `position T altaz 5 -10` gets `bye bad-line`, so a controller that counts from -180 to 180 would be disconnected, and block closings, over half of the sky. README.md didn't give the range, and the commit after this one adds it.
5. **The broker starts with no operator.** With `OPERATOR_TOKENS={}`, every controller is told `hold`, and nobody can end that or ask to close.

These gaps are already rules in NOTES.md or README.md, and behave as they say. Each could let the roof hit a tube:

- A low tube that goes on slewing up after `closing` gets `clear` with no reply, until its next position brings `blocked`.
- With positions that last 60 seconds, a controller that fell silent kept the all clear for 60 seconds.
- An operator that wasn't reading found `clear` ahead of a `blocked` that was 3 seconds old.
- A second operator's `reopen` frees the tubes at once, and the one that has `clear` gets no `blocked`.
- `secure` is accepted, and gives `vouched`, for a pier whose last position was in the path.

### What's called proved
I made these slips in a scratch copy, one at a time, and all 129 claims were still proved. The next commit has README.md say so.

| The slip | Do the tests catch it? |
|-|-|
| Each position is applied to a copy of the broker, and lost. | Yes |
| `close` forgets a telescope's position. | Yes |
| The telescopes' tokens are used as the operators' list. | Yes |
| An azimuth over 180 is refused. | **No.** All 101 tests pass. I didn't run test/run.stet on it, but that sends none over 180. |

## 2027-01-07, of 2ba2b33

**No bug found.** The code is the same as in the review above, so I looked where that one didn't.

### What I tried
All of it was against the built broker, on real sockets.

- 40 random nights, with 112,000 events in all, against a separate model of README.md and NOTES.md. They mixed sign-ins, seven ways to drop out, old positions, replies, closings, securing and a short telescope, with deadlines of 1 to 4 seconds. Apart from ticks, I compared every line that each client got, in order. All agreed.
- 1000 telescopes whose positions last just 2 seconds, through 12 closings in 12 minutes. No all clear was withdrawn, no tick was skipped, and memory stayed at 17 MB.
- That ranch with a client that floods it with positions, `parked`, `status` or `close`, with up to 50 controllers that fight over one token, and with 20,000 wrong tokens. A raised tube was still reported within 3 ms, and nobody else went stale.
- Five signals after `clear`, a shutdown with half-sent lines and one with 1000 controllers, a second broker on the same port, IPv6, a ranch file that's broken and then removed while in use, a full log pipe, and memory limits from 16 to 64 MB.
- Clients that hang up or half-close right after a command, a line that's sent a byte at a time with a tab and CRLF, a tube that rises and parks in one write, and 2,001 altaz poses with azimuths up to 360.

I couldn't try clients at public addresses, which the listener limits differently, or a machine that's suspended.

### For the owner to decide
I saw each of these. None is counted as a bug. The ranch is ranch.example.json unless it says otherwise.

1. **A `close` or a `release` can be lost if its operator hangs up without reading.** A rain sensor's script might run `printf 'operator TOKEN\nclose\n' > /dev/tcp/HOST/PORT` in bash. That exited with 0, but started no closing in 100 tries, and nothing was logged.
   - With `release bob` in place of `close`, bob stayed secured in all 10 tries, and the next closing gave `vouched C bob`.
   - An operator that had signed in, sent `status`, `status` and `close` in one write, and hung up, lost the `close` in 93 of 100 tries.
   - A lone `close` always counted if the client had first waited for `welcome`, or closed only its sending side.

   These clients never read an answer, and nothing promises that an unanswered command counts. But NOTES.md's "A closing carries on if its operator disconnects" could lead someone to write such a script. Should these commands count, or should README.md say to wait for `closing` or `accepted`?
2. **A broker that was held up can give `clear` before it has read the line that spoils it.** During a closing, bob is ready, and ann is low but owes a reply. Pause the broker with SIGSTOP. Bob sends `equatorial -3 0 east` and then `equatorial -3 0 west`, which is in the path. 100 ms later, ann sends `parked C`. When the broker resumes, the operator gets `clear C` and then `blocked C bob:in-path`, though the two were never ready at the same time. The same happens if bob sends four low positions and disconnects. The `blocked` followed within a millisecond, I never saw it without the pause, and a slow network could do the same. An operator's program that stops reading at `clear`, as demo.sh does, would miss it.
3. **A controller that talks but never publishes can't be secured.** Bob sent only `parked 1`, once a second. After 70 seconds he was still `stale`, and `secure` got `refused bob connected`. That follows the rules, but no command drops a controller, so there's no `clear` or `vouched` until it's mended or cut off.
4. **Too little memory is reported as too few files.** With 1000 telescopes and `STET_MEMORY=32M`, the broker exits with 2 and says "only 819 of 1001 clients can connect, so raise `ulimit -Hn`", though that's already 20,000. With 40 MB it starts and completes a closing.
5. **Heights are rounded up to a millimeter, which neither README.md nor NOTES.md says.** Ann at altitude 48.6 reaches 1699.3 mm, and is `in-path` under a path at 1700. That errs on the safe side, and was the only difference in the 2,001 poses.

# Shared Roof Closing Notices

At a remote telescope ranch, many telescopes share one rolling roof, and a raised tube can stick up into its path. This program is a TCP broker that tells the roof's operator when it's safe to close.

Each telescope has a *controller*, a program that tells the broker every second where its tube points. When the operator asks to close, the broker warns every controller, and asks those in the way to park by a deadline. The operator then gets a *verdict*: the all clear, or a list of the remaining obstructions. The broker never moves the roof or a telescope itself.

## Try it

    stet build
    ./demo.sh tmp/main

The demo starts the broker, and plays an operator and the controllers of two telescopes. Ann's tube is up, and Bob's is already low. It prints what each of them hears, apart from the broker's clock ticks. Your numbers will differ, and the three may take their turns in another order.

    bob: welcome bob
    bob: hold 2801050564394818
    ann: welcome ann
    ann: hold 2801050564394818
    operator: welcome operator
    operator: hold 2801050564394818
    operator: status ann:in-path
    operator: closing 2801050564394819
    bob: closing 2801050564394819
    ann: closing 2801050564394819
    ann: park 2801050564394819 2751927165539819
    ann: accepted 2801050564394819
    operator: clear 2801050564394819

Everyone first hears `hold`, because a broker that has just started doesn't know whether the roof is open. The operator sends `status` and then `close`, and everyone is warned. Only Ann is asked to park. She lowers her tube and replies `parked`, and once that's accepted, the operator gets `clear`. The demo stops there, but a real operator has to keep reading.

## Running a closing

Describe your telescopes in a [ranch file](#the-ranch-file), give each telescope and each operator a token, and start the broker. These commands are for bash:

    export TELESCOPE_TOKENS=ann:$(openssl rand -hex 16),bob:$(openssl rand -hex 16)
    export OPERATOR_TOKENS=desk:$(openssl rand -hex 16)
    tmp/main --listen 127.0.0.1:7624 --ranch ranch.example.json &

When it says that it's listening, sign in as the operator and ask to close:

    exec 3<>/dev/tcp/127.0.0.1/7624
    printf 'operator %s\nclose\n' "${OPERATOR_TOKENS#desk:}" >&3
    sed '/^tick/d; /^blocked/q' <&3

No controller is connected yet, so the last of these lines comes when Ann's 20 seconds are up:

    welcome operator
    hold 1794307122630551
    closing 1794307122630552
    blocked 1794307122630552 ann:disconnected bob:disconnected

Stop the broker with `kill $!`. On a real night, the operator does this:

1. Send `close`, and wait for a verdict.
2. On `blocked`, leave the roof open and see to the telescopes that it lists. A new verdict comes whenever the list changes. If a controller is offline, you can check its pier by hand and [secure it](#securing-a-pier).
3. On `clear`, close the roof. You get `vouched` instead if a pier is secured. Either can be withdrawn, so [keep reading while the roof moves](#an-operator).
4. Once the roof is fully open again, send `reopen` with the closing's id, which lets the tubes rise. The hold is ended in the same way.

## The protocol

Each message is a line of words. A client may separate its words with any number of spaces or tabs, and end its line with LF or CR LF. A line that's empty, malformed, out of range or over 256 bytes gets `bye bad-line`, which ends the connection.

A client first sends `telescope TOKEN` or `operator TOKEN`, and gets `welcome NAME` or `welcome operator`. Then every client gets these, starting with `hold`, `closing` or `reopened` to say how things stand:

| Line | Meaning |
|-|-|
| `tick N` | The broker's clock, which rises by one each second. |
| `hold ID` | The broker has started, and the roof may be shut. Don't raise a tube until you hear `reopened`, even if you lose the connection. One that's already up needn't park. |
| `closing ID` | The roof is about to close. Stop any upward slew at once, since a tube that's still low can get the all clear without a reply. Don't raise a tube until you hear `reopened`, even if you lose the connection. |
| `reopened ID` | That closing or hold is over, and the roof is open. It frees you whichever id you last heard. |
| `bye REASON` | The connection is ending: `bad-line`, `bad-token`, `try-later`, `future-tick`, `wrong-mount`, `replaced`, `idle`, `full` or `shutdown`. |

Each run's ticks and ids count up from random numbers below 2^52, so they can have 16 digits. They're never negative, and stay below 2^53 (9,007,199,254,740,992). Keep them in 64-bit integers or double-precision floats, and send them back as plain digits. After a restart the tick may be lower than before, so always use the last one received.

### A controller

At each tick, it reads its mount and sends one of these, which get no reply:

    position TICK altaz ALTITUDE AZIMUTH
    position TICK equatorial HOUR_ANGLE DECLINATION SIDE

- TICK is the last tick that it had received when it read the mount. A position's age counts from that tick, so one that was held up on the way isn't taken for new. A controller that loses its power or its cable counts as parked until its position runs out.
- Send positions in order, and read the mount afresh after signing in. One that's dated before an earlier one, or before the sign-in, leaves the telescope `stale` until the next.
- The hour angle is in **hours**, from -12 to 12 and positive to the west. The other angles are in degrees: the altitude and the declination from -90 to 90, and the azimuth from 0 to 360. A number outside its range gets `bye bad-line`.
- At the pole, send the hour angle that the mount's axis is at, since it decides how high the tube sits. With the counterweights straight down, that's 6 with `east`, or -6 with `west`.
- SIDE is `east` or `west`: the side of the pier that the tube would be on if it were turned back to hour angle 0, without a flip. With the counterweights down, a tube that looks west is `east`.

If a telescope that isn't [short](#short-telescopes) may be in the way at any time during a closing, its controller gets `park ID DEADLINE`, where the deadline is a tick. It parks, publishes its position and sends `parked ID`. The answer is `accepted ID`, or `refused ID REASON` with `not-current`, `stale` or `in-path`. After a refusal it has to send `parked` again. If the telescope later rises, goes stale or disconnects, it gets another `park`.

### An operator

| Send | Get |
|-|-|
| `status` | `status NAME:REASON …`, which lists the obstructions and the secured piers now. An empty list isn't an all clear. |
| `close` | `closing ID`, and later a verdict. |
| `reopen ID` | `reopened ID`, or `refused ID not-current`. It ends a closing or the hold. Send it once the roof is fully open, or to call a closing off while the roof is open. |
| `secure NAME TICK` | `accepted NAME`, or `refused NAME REASON`. See [Securing a pier](#securing-a-pier). |
| `release NAME` | `accepted NAME`, or `refused NAME unknown`. It withdraws a `secure`. |

Each whole line that reaches the broker counts, once and in order, even if the operator has hung up. So a script can send its sign-in and `close` in one write, and leave, and the closing carries on. An unfinished line doesn't count, and nothing does once the broker has ended the connection, as it does at a bad line. **The network can still lose a line, so only the answer shows that it counted.**

The broker saves nothing, so after a restart the operator has to ask for a closing again. Every run begins with a hold, which lasts until an operator sends `reopen` with its id, or `close`. It isn't a closing: there's no `park` and no verdict, `status` answers as it does between closings, and `parked` gets `not-current`. `close` replaces it with an ordinary closing, with a new id and full deadlines.

| Verdict | When it's given |
|-|-|
| `clear ID` | As soon as nothing is in the way, and no pier is secured. |
| `vouched ID NAME …` | As soon as nothing is in the way, and these piers are secured. They rest on an operator's word alone. |
| `blocked ID NAME:REASON …` | As soon as any obstruction is past its deadline, or spoils a `clear` or a `vouched`. It leaves out secured piers, whose deadlines don't count. |

From the first verdict until `reopen`, every operator gets a new one when it changes. Every list is in the ranch file's order.

A verdict goes by the lines that the broker has read. So after the broker or the network has been held up, `clear` can be followed at once by `blocked`.

**Keep reading while the roof moves, after `vouched` just as after `clear`. Stop it on `blocked`, on `reopened` or a `closing` with another id, on a lost connection, or if the ticks stop.** Another operator may call the closing off, and the tubes are then free to rise with no `blocked`. Keep reading between closings too, since unread lines wait in the network, an old `clear` or `vouched` among them.

| Reason | The telescope |
|-|-|
| `secured` | is secured. Only `status` gives this reason. |
| `disconnected` | has no controller connected. |
| `stale` | has no position, or one that's out of date. |
| `in-path` | reaches into the roof's path. |
| `unconfirmed` | was asked to park and is now low enough, but has no accepted `parked`. |
| `unheard` | has published no position since the warning. |

### Securing a pier

A pier whose controller is offline blocks every closing. `secure NAME TICK` gives an operator's word that it's empty, or that its tube is fixed below the path. The broker can't check that, and ignores the controller's last position. So before you send it:

1. Wait until `status` lists the pier as `disconnected`. A controller that has lost its power or its cable counts as connected for up to 60 seconds.
2. Wait for the next tick, and note it. That's TICK, however long the check then takes.
3. Go and see that the pier is empty, or that the tube, the counterweights and all that rides on them are below the roof's path.
4. See that nothing can move them: lock the mount and cut its power. A controller that's only off the network can still slew.

Send `release NAME` before anyone works on the pier again. It also spoils any check that's under way, even if the pier wasn't secured.

A refusal changes nothing, and gives the first of these reasons that applies. A NAME that no telescope could have gets `bye bad-line`.

| Reason | Meaning |
|-|-|
| `unknown` | The ranch has no such telescope. |
| `future-tick` | TICK hasn't begun. |
| `connected` | The pier's controller is connected. |
| `stale` | TICK is before this run's first tick, or the controller was connected or the pier was released at some time since TICK began. |

**After a refusal or a restart, check the pier again. Don't just send a newer tick,** since the tube may have moved.

A pier stays secured through the hold, closings and reopenings, even if the operator disconnects. Only `release`, a restart or its controller's sign-in ends that. After a sign-in it's an ordinary telescope with no position, which owes a reply during a closing unless it's short, and it isn't secured again when it disconnects.

Every operator gets `secured NAME …`, the whole list, whenever it changes, and on signing in unless it's empty. When it becomes empty, the line is just `secured`. It comes after any `accepted`, news of the roof and verdict, and before the tick. Controllers aren't told.

## The ranch file

[ranch.example.json](ranch.example.json) shows both kinds of mount. The file is only read at startup, and every field is required. Lengths are whole millimeters, and heights are from the floor.

The broker works out how high each telescope reaches, and rounds that up to a millimeter. So a tube that reaches 1699.3 mm is in a path that starts at 1700.

| Field | Meaning |
|-|-|
| `latitude` | In degrees, negative in the south. |
| `roof_path_mm` | The height of the roof's lowest moving part, less your safety margin. Whatever reaches it, anywhere on the floor, is in the path. For a sloping roof, give its lowest point. |
| `max_position_age_seconds` | How long a position lasts, from 2 to 60. |
| `telescopes` | From 1 to 1000, each with a `name`, `park_seconds` and `mount`. |
| `name` | Up to 32 lower-case letters, digits and hyphens. |
| `park_seconds` | The time that this telescope gets to park, from 1 to 3600. |
| `type` | The kind of mount: `altaz` or `equatorial`. |
| `pivot_mm` | The height at which the mount's two axes cross. |
| `tube` | A cylinder around the tube and all that rides on it: how far it extends in front of and behind its axis, and its radius. |
| `tube_offset_mm` | Equatorial only: from the pivot to the tube's center line. It's 0 on a fork. |
| `counterweight` | Equatorial only: a cylinder from the pivot around the shaft and weights. Both sizes are 0 on a fork. |

### Short telescopes

A telescope is short if `pivot_mm` plus its reach, unrounded, is more than 1 mm below `roof_path_mm`. The latitude plays no part. Its reach is the distance from its pivot to its farthest part, which is the larger of these:

- The tube's is √(L² + W²). L is the larger of `front_mm` and `back_mm`. W is `radius_mm`, plus `tube_offset_mm` on an equatorial mount.
- A counterweight's is √(`length_mm`² + `radius_mm`²).

For example, an altaz tube with front 400, back 100 and radius 300 has a reach of 500. Under a path at 1700, it's short with its pivot at 1198, but not at 1199.

A short telescope's controller is never sent `park` and never owes a reply, so it's never `unconfirmed`. It gets every other line, and if it sends `parked` anyway, that's answered as usual.

**Its controller still has to stay connected and publish.** While it's `disconnected`, `stale` or `unheard`, it keeps back `clear` and `vouched` as any telescope does, and brings `blocked` once its `park_seconds` are up. One position that's up to date and dated after the request ends that. If it's offline, [secure its pier](#securing-a-pier).

## Tokens and places

Each telescope in the ranch file needs a token, and there has to be at least one operator. Make the tokens random, as above, since guesses aren't slowed on a private network. The broker exits with 2 unless every token in both lists has from 16 to 246 bytes and no space. Connections aren't encrypted, so use the ranch's own network or a VPN.

Each connection takes a place, and the limits on open files and memory decide how many there are. The broker keeps one for each telescope, one for each name in OPERATOR_TOKENS, and four spare for clients that are signing in. With fewer than that, it exits with 2. For 1000 telescopes, allow 2048 open files (`ulimit -Hn`) and 64 MB of memory (as in `STET_MEMORY=64M`). More files make more places, so allow more memory with them: on such a ranch, each of an operator's connections can use 100 KB.

An operator may have several connections, but those beyond its first come out of the places that are left over, which all operators share. If none is free, its new connection replaces its own oldest, which gets `bye replaced`. That changes no closing, hold or secured pier.

A crowd of clients that haven't signed in can still bring `bye full`. So can many connections from one public address, but only to clients at that address.

## What's proved, and what's only tested

`stet prove` checks the proofs, and `stet test --scripts` runs the tests.

### Proved

These hold for any order of events. They cover the broker's rules, and what each connection tells those rules and passes on from them.

- **The all clear.** The verdict is `clear` exactly when a closing is under way and every telescope is ready. A ready telescope is connected, owes no `parked`, and has a position that's up to date, dated after the request and below the path. The verdict is `vouched` exactly when a closing has some secured piers and every other telescope is ready. Nobody is sent either one unless the rules have just given it.
- **Obstructions.** The verdict is `blocked` once an obstruction is past its deadline, or spoils a `clear` or a `vouched`. It has just the obstructions, each with a true reason. Whenever an operator's connection checks for news, it sends any new verdict before the next tick.
- **Warnings.** A controller is sent `hold`, `closing` or `reopened` before its first tick, and `closing` before any tick of that closing. Nobody is sent `reopened` unless an operator has asked for it.
- **Replies.** A telescope that's disconnected, stale or in the path at any point in a closing owes a `parked`, unless it's short. No other is sent `park`. A `parked` is accepted exactly when it names the current closing, and comes from the telescope's current connection while its position is up to date and below the path. No id is used twice in one run.
- **Positions.** A controller's line is understood exactly when it has one of the forms and ranges above, and no position that's read is skipped. One that's dated in the future, before the sign-in or before an earlier position never counts.
- **Securing.** Only an operator's `secure` secures a pier, and it's accepted exactly when none of the reasons for a refusal applies. The pier then stays secured until it's released or its controller signs in.
- **Short telescopes.** A telescope is short exactly when the formula above says so, and then no point of it, in whole millimeters, is as far from its pivot as the path is.
- **Signing in.** Signing in takes a token from that role's list. A controller only speaks for its own telescope, and only an operator starts a closing.
- **Places.** The broker's count always leaves a place for each telescope and each operator, and four spare.

The proofs say nothing about how long anything takes, and don't rule out a panic. They trust the libraries that use the network, check tokens and read numbers.

### Only tested

These are only tested, and the proofs rest on the first three.

- The broker works out how high a tube reaches, and never finds a short telescope in the path. The tests compare heights with a model that turns the mount in three dimensions.
- It keeps time, even if it's held up or the date changes.
- It stores every change in the one record that all connections share, and never forgets a good position or a live connection.
- It reads the ranch file, the token lists, sign-ins and operators' lines correctly, and acts on `close`, `reopen`, `secure`, `release` and `parked`.
- It writes the rest of each line correctly, such as the deadline in `park` and the names and reasons in a list, and what's meant for an operator reaches the network unchanged.
- It tells each client of a change at once, and notices one that's lost or silent. A stalled client holds up nobody else.
- The count of places matches the open connections, and a replaced connection soon gives up its place.
- An operator's lines count though it hangs up. That relies on the system keeping the input of a connection that has been reset, as Linux does.
- A reply, a position or a `secure` from before a restart doesn't count. That relies on ids and ticks starting at random numbers, and two runs of a year each share a tick about once in 70 million times.
- No token is logged, or given away by a refusal.

Most tests run the whole broker on a simulated network, and some run it on real sockets with up to 1000 telescopes. None reaches `bye try-later`, or has a client at a public address.

### Checked as it runs, or taken on trust

At startup, the broker checks the ranch file's names and ranges, the tokens and the number of places. As it runs, it checks that each height is finite and that no sum overflows. Failing either would be a bug, and would end that connection, or the broker if it happened while keeping time.

The broker has to trust the ranch file's dimensions, what each controller says about its own telescope, what an operator says about a pier, and the tick that each had seen. A `clear` or a `vouched` can also grow old on the network, which is why the operator has to keep reading.

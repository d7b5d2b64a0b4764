# Climber Check Call Monitor

A base station for climbers whose devices check in over UDP. For each check it sends a new random challenge, which the device answers with a code made from its secret. Missed replies move a climber from overdue to warning to emergency, and each step is announced to the coordinators, who connect over TCP. A replayed, duplicated or stale call never puts off an emergency. A climber who needs to sleep can ask for a rest, within a limit that a coordinator sets. After an avalanche, a coordinator can order a *spot check*, which is due at once.

## Running it
Build it with `stet build`. Then, in bash:

    TOKEN=$(openssl rand -hex 16)
    export SECRET=$(openssl rand -hex 16)
    TOKENS=base:$TOKEN tmp/main --devices 127.0.0.1:7000 --coordinator 127.0.0.1:7001 &
    sleep 1

    # Register Ann to be checked every two seconds, and watch. Her device stops after five.
    exec 3<>/dev/tcp/127.0.0.1/7001
    printf 'login %s\nregister ann 2 %s\nwatch\n' $TOKEN $SECRET >&3
    timeout 5 demo/device.py 127.0.0.1 7000 ann 2 &
    timeout 13 cat <&3
    kill %1

`TOKENS` lists the coordinators, as `name:token` pairs with commas between them. Climbers are saved, with their secrets, in the folder that `DATA` names (`data` by default). After the first start, set `DATA_THERE=1`, so that a missing folder is an error and not an empty list. The coordinators' port isn't encrypted, so keep it on this machine or behind a tunnel.

- **The machine mustn't sleep.** Nobody is watched meanwhile, and if its clock has been set back, the lost time may not count, which puts off every emergency.
- **Saved data that's been cut short loses climbers,** as after a bad copy. The server starts without them, and at most logs a line, so check `status` after you move or restore it.
- **The server won't start on a disk that's read-only, or whose syncs fail,** although one that's running goes on raising alarms. So don't restart it just because changes are `unsaved`. It does start on a full disk.
- Data from before there were rests still opens, but an older build refuses what this one has saved.

If it won't start on a failing disk, it exits with 1 and logs why. Nobody is being watched, so check on the climbers by other means until it's running again:
1. Copy the whole data folder to a healthy disk, by `cp -a`, which keeps the secrets private.
2. Start the server with `DATA` naming the copy, and `DATA_THERE=1`.
3. Check in `status` that everyone is there, and that nobody is `resting` who should be awake. Repeat any change that was `unsaved`.

If the folder can't be copied, or the copy is refused as damaged (exit code 4), start on a new folder without `DATA_THERE`. Then register everyone again, with the secrets that their devices have, and set their allowances. Rests are lost that way, so sleepers will raise alarms.

## Timing
A climber's first check is due when they're registered, and the next ones follow an interval apart. Counting from the first check that goes unanswered:

| After | The climber is |
|-|-|
| half an interval | `overdue` |
| one and a half | `warning` |
| two and a half | `emergency` |

A challenge lasts one interval. Its first correct answer makes the climber `ok` from any stage. The next check is then due an interval after that challenge was *issued*, so holding an answer back gains no time.

An answer may ask for a rest. The grant is the smaller of the request and the climber's allowance. If that's more than the interval, they're `resting`, and their next check is due that long after the challenge was issued. Otherwise, or if `check` found that challenge already waiting, the grant is 0, and it's a plain answer. There's no challenge and no step during a rest. When it runs out or is ended early, the climber is `ok` with a check due, and the table above counts from then.

Allowances and rests survive a restart, and the downtime counts. **If a crash loses an early ending that wasn't yet saved, the rest comes back with its old end,** and no alarm is raised until then. A device that has left the rest ends it again with its next hello, but it may be out of reach. So after a restart, look for `resting` climbers who should be awake.

`check` brings a climber's next check forward to now. It's an ordinary check, so the table above counts from then, and it isn't announced. `status` shows the earlier EMERGENCY_AT, which moves on when the answer comes.
- **It ends a rest,** as `wake` does, and `rest_over` is announced.
- **If a check is already due,** no deadline moves, and the waiting challenge is sent again. Its answer may have been made before your spot check, so for a fresh sign of life, order another once it has come.
- **A challenge that it finds waiting can't start a rest.** A request in answer to that one is a plain answer, with a grant of 0. Requests to later challenges are granted as usual. So is one to a challenge that `check` itself issued, unless another `check` has found that waiting.
- **If the climber hasn't answered since the server started,** their address isn't known, and their device gets the challenge by its next hello.
- **If a crash loses a spot check that wasn't yet saved,** the old deadlines come back. So after a restart, repeat any that didn't get `ok`.
- **On a failing disk, `check`s on one connection go out five seconds apart,** since each waits for its save. To check on several climbers at once, use a connection for each.
- **It can send a challenge that's about to expire,** since a waiting one gets no more time. Even a prompt answer may then not count, and the climber has to answer the next challenge.

## Devices
A datagram has this layout:

| Bytes | Field |
|-|-|
| 4 | `CCM1` |
| 1 | The kind: `H` for a hello, `C` for a challenge, `A` for an answer, `R` to request a rest, `G` for a grant or `W` to wake |
| 16 | The nonce, which is the challenge's random value. In a hello it's ignored |
| 4 | Only in `R` and `G`: the seconds, unsigned and big-endian |
| 1 to 32 | The climber's name |
| 32 | HMAC-SHA-256 of all the above, keyed with the climber's secret |

A device needs no clock and no memory, just a timer. demo/device.py is one, which never rests.
- **It answers each challenge** whose code is right, by sending the same nonce back in an answer.
- **It sends a hello** when it starts, and at least four times an interval. If a challenge is waiting, the server replies with it. That's how a device is found at first, after it changes address and after the server restarts. A hello is never a sign of life.

The server sends each challenge to where the last counted answer came from. Until it's answered, it's sent again every tenth of an interval, or every minute if that's sooner. A coordinator can order a spot check, so a challenge may come at any time.

**A copy of an answer that arrives first diverts the next challenge** to the address that the copy came from, even a spot check's. The real device then gets it only by its next hello.

To rest, a device also has to remember one nonce.
- **It sends `R` in place of an answer,** with the challenge's nonce and the seconds that it wants. That counts exactly when an answer would.
- **It waits for `G`** with that nonce, which comes only once the outcome is on disk. Only a grant above 0 is a rest, and it counts from the challenge, not from the `G`.
- **It repeats `R` until `G` comes.** From when the outcome is on disk until the next check is due, even across a restart, any signed `R` with that nonce gets the same `G` and changes nothing.
- **It ends a rest early by `W`,** with the nonce that began it. That isn't a sign of life, and has no reply of its own.
- **Once it takes a rest to be over, for whatever reason, or gives up waiting for `G`, it sends that rest's `W` at once, and again with every hello, until it next asks for a rest.** No challenge stops that, since one may be a replay. A rest can begin without its `G` arriving, and a `W` can be lost, overtake the `R` or be undone by a crash.
- **It goes on listening and sending hellos,** which get no reply during a rest. It takes a challenge with another nonce to mean that the rest is over, since a coordinator can end it too. So a replayed challenge can cut a rest short.

Anything else gets no reply.

There are some limits:
- **A device can't tell that its `W` has arrived.** Until one does, the climber is still `resting`, and nobody is checking on them.
- **Nor can it tell a replayed challenge from a new one.** If it asks for a rest in answer to one before any `W` has got through, it has dropped the only `W` that could end the earlier rest. A device with more memory can avoid that by also repeating each earlier `W` for a day, which never ends a later rest.

## Coordinators
A command is one line. Its reply ends with a line that's `ok`, `unsaved` or `error REASON`.

| Command | What it does |
|-|-|
| `login TOKEN` | Has to come first |
| `register NAME SECONDS SECRET` | Starts the checks. A name is 1 to 32 of `a-z 0-9 - _`, the interval is from a second to a year, and the secret is 16 to 64 random bytes in hex. It's safe to repeat |
| `remove NAME` | Ends them |
| `allow NAME SECONDS` | Sets the climber's longest rest, from 0 to 86400. It's 0 at first, and a change doesn't affect a rest under way |
| `allow NAME` | Replies `allowance SECONDS` |
| `wake NAME` | Ends the climber's rest at once |
| `check NAME` | Brings the climber's next check forward to now, and sends its challenge at once. That ends any rest |
| `status` | Lists `climber NAME STAGE SECONDS EMERGENCY_AT` for everyone. If the stage is `resting`, `UNTIL` follows |
| `history` | Lists the latest 100,000 announcements since the server started, after `lost N` if there were more |
| `watch` | Replies as `status` does, and then sends each announcement. The connection takes no more commands |

- An announcement is `event NAME WHAT TIME`, where WHAT is `registered`, `overdue`, `warning`, `emergency`, `recovered`, `resting`, `rest_over` or `removed`. After `resting`, `UNTIL` follows the time. Each is also logged. Times are in UTC.
- A restart announces each running rest again. One that ran out meanwhile gets no `rest_over`, just the steps that are due.
- A watcher gets `alive` after 15 seconds with no news, whatever they send. **If that stops, so has the server or the link.** One who falls 100,000 announcements behind gets `lost N`, and the status again.
- A watcher who sends anything gets the line `error watching`, unless they were sent one in the last second. What they sent isn't carried out, so use another connection for commands. This one stays open, and announcements and `alive` go on.
- `unsaved` means that the change is in effect, but the climber's latest record wasn't on disk within five seconds. The server keeps trying, and a restart meanwhile may undo it.
- The reasons are `bad_name`, `bad_interval`, `bad_secret`, `bad_allowance`, `name_taken`, `unknown_name`, `not_resting` and `full` (at 10,000 climbers). After `login_first`, `bad_token`, `try_later` or `bad_command`, the connection is closed.

## What's proved
Most of these are about the *station*, the part of the server that keeps the climbers in memory. They say what it does with one *call* (a datagram from a device), one command or one *tick* of its timer, in any state and at any time. That it's given each of those promptly and as it really arrived, and that its replies are sent, is only tested. A crash can undo whatever isn't yet saved.

**Answers**
- A call counts exactly when it's an answer or a request, for the climber's current, unexpired challenge, with the right code. After that, nothing counts until there's a new challenge.
- A call that counts sets the same deadlines whenever it arrives, and leaves the climber `ok` or `resting`. If they were `ok` and it came within half an interval of the check, nothing is announced but a rest that it begins.
- Any other answer or request does only what time would have done without it. It moves no deadline, ends no alarm, raises none early, doesn't use up the challenge and doesn't change where challenges go. A hello changes nothing, and no call touches another climber.
- No datagram can make the code that parses it or checks it panic.
- That an old answer doesn't fit a new challenge rests on the system's random bytes, and that nobody can forge one rests on HMAC. That the code covers the kind, the nonce, the seconds and the name is only tested. Stet's HMAC hasn't been reviewed by a cryptographer.

**Checks and steps**
- After a tick, every climber has reached each stage whose time in the table above has come, and took no step early. Each check that's due has a challenge, and one that was still current is left alone.
- Each nonce is 16 random bytes, drawn just for its challenge.
- Only current challenges are handed out. A hello gets the waiting one exactly when it's signed with the climber's secret. Whenever one is due to be sent, it's addressed to where the last counted answer came from. That it isn't sent too often is only tested.
- A new name is accepted while there are fewer than 10,000 climbers, with its first check due at once. Repeating a registration changes nothing. A registration or a removal leaves everyone else as they were.
- While the server runs, nothing but a removal can forget a climber, and nothing but a call that counts can make their deadlines later. Only ending a rest or a spot check makes them earlier.

**Spot checks**
- After `check`, the climber has a check due and a current challenge, and any rest is over. The challenge is ready to send if the device's address is known. A check that wasn't yet due counts from now. One that was already due keeps its deadlines, and its challenge if that's still current.
- It never puts off an emergency or ends an alarm. The climber has half an interval to answer a new check, counted from the command and not from when their device hears of it. An answer or a request that would have counted still does.
- After `check`, no request that would have counted before it can get a rest from that challenge. Every new challenge can start a rest, even one that `check` issues.
- It announces nothing but the end of a rest, and steps that had already come due. It changes no secret, interval, allowance or address, and nothing about anyone else.

**Rests**
- Only a request that counts starts a rest. It's granted as "Timing" says, so it's never longer than the request or the allowance. A new climber's allowance is 0, and setting it changes nothing else.
- While a rest is running, no tick, answer or request changes the climber or announces anything about them. The first tick at or after its end ends it.
- A running rest is ended early by `wake`, by `check`, or by a `W` that's signed and has the nonce that began it. A check is then due at once. Any other `wake` or `W` changes nothing.
- A `G` is made only for the climber's present grant, from when that's saved until their next check is due. In that time, a signed `R` gets one exactly when it has the grant's nonce, even if other changes are unsaved. That each `G` goes to the right address is only tested.

**Announcements**
- The station announces each registration, step, recovery, rest, end of a rest and removal once and in order, and nothing else. So the announcements always add up to each climber's real stage, and the list behind `status` and `watch` has everyone at that stage.
- `watch`, `history` and the log read the announcements in order. They repeat none, and skip some only by falling more than 100,000 behind. A watcher's begin just after the list that they were sent. That each keeps reading up to the latest one, and writes the right lines, is only tested.

**Restarts**
- A climber who's added, changed or removed counts as saved only once the store has confirmed their latest state. The code that waits for that replies `ok` only then. That every command which changes a climber uses this wait, and that a save is ever made, is only tested.
- Given the saved records, the station starts with just those climbers, and their saved deadlines, allowances and grants. Each is at the stage that those give, with no old challenge. A saved rest that's still running goes on, and is announced again. That it's given the records just as they were saved is only tested. What the store keeps through a crash is taken on trust from Stet's library.
- Deadlines are measured on the server's own clock. That starts no earlier than its saved reading, plus the downtime that the machine's clock shows. It then moves on by at least the time that has passed, whatever the machine's date does. Saving and loading that reading is only tested, and so is that the clock doesn't run ahead. Time that the machine spends asleep isn't covered, as NOTES.md explains.

**A disk that hangs**
- The code that raises and sends the alarms never uses a file, even through a library. That a save or a log that hangs can't hold it up is only tested. Warnings from Stet's runtime go straight to the log, so those aren't covered, but for one: no datagram is too large for the server to receive, so the runtime never has to warn of dropping it.

**Logins and secrets**
- Only a coordinator's connection registers, removes, wakes or lists climbers, orders a spot check, or sets or reads an allowance, and it can't reach the station until Stet's library has accepted its token.
- Its commands can't read the store or any file, and the lists, allowances and announcements that they can read would be the same if everyone had other secrets. The reply to a repeated registration depends on the secret only by whether it's the very same one. This doesn't cover how long a reply takes, or the log. A device's challenges and grants are signed with its secret, and HMAC is what keeps that hidden.

## What's only tested
- On a simulated network, disk and clock: the packet layout, that ticks happen, that challenges reach devices and steps reach the coordinators and the log, heartbeats, the wording of replies, that the log shows no secret, and restarts, power cuts, failing disks, changes of date and data from before there were rests. Generated runs of registrations, removals, answers, rests, early endings, spot checks, replays, pauses and crashes are compared with a plain model, in src/main.tests. The rule for how a device ends a rest is played against the server in src/waking.tests. Nothing here can check that a real device follows it.
- On the built program, by the scripts in test/ and slow/: that steps come on time in a flood of junk and replays, with 10,000 climbers, while up to 100 watchers send without pause, and while the disk or the log hangs, even if junk of many kinds and sizes arrives while the log does. They allow a second, and it's usually about a tenth or less. Also that 10,000 rests outlast a crash, that 10,000 spot checks reach their devices and outlast one too, that a grant waits for a slow sync, and that a shutdown saves what it can, and ends even if a disk hangs.

## What's checked at run time
That a reader asks only for announcements that exist. A bug there would end the process.

## The code
| In src/ | What's there |
|-|-|
| climber.stet | One climber's deadlines, challenges and rests |
| station.stet, station/ | The shared state, with a file for each of its jobs |
| feed.stet | The announcements |
| packet.stet, devices.stet | The datagrams, and the tasks that send and receive them |
| terms.stet, commands.stet, coordinator.stet, listings.stet | The coordinators' logins and commands, and the replies |
| watchers.stet | A connection after `watch` |
| alarms.stet, steady_clock.stet | The timer, the announcements' log and the clock |
| log_queue.stet | The other lines that the alarms' core logs, on their way to a core that may wait |
| saving.stet | The store, which follows the state in memory |

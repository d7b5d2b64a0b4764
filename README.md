# Climber Check Call Monitor

This server is a base station that notices when a climber goes quiet. At each check it sends the climber's device a new random challenge over UDP, and the device answers with a code made from its secret. A replayed, duplicated or stale answer never puts off an emergency. Coordinators connect over TCP to register climbers and to hear the alarms.

## When an alarm is raised
A climber's first check is due when they're registered, and the next ones follow an interval apart. These steps count from the first check that goes unanswered, and each is announced:

| After | The climber is |
|-|-|
| half an interval | `overdue` |
| one and a half | `warning` |
| two and a half | `emergency` |

A challenge lasts one interval, and its first correct answer makes the climber `ok` from any stage, which after an alarm is announced as `recovered`. The next check is then due an interval after that challenge was *issued*, so holding an answer back gains no time.

A climber who needs to sleep can answer with a request for a *rest*. They're granted the smaller of the request and the *allowance* that a coordinator has set, counted from when the challenge was issued. If that's no more than the interval, the grant is 0 and the request is a plain answer. There's no challenge and no step during a rest. When it runs out or is ended early, a check is due at once.

## Running it
Build it with `stet build`, and run this in bash. It registers Ann to be checked every two seconds, and watches her. Her device stops after five seconds.

    TOKEN=$(openssl rand -hex 16)
    export SECRET=$(openssl rand -hex 16)
    TOKENS=base:$TOKEN DATA=$(mktemp -d) \
      tmp/main --devices 127.0.0.1:7000 --coordinator 127.0.0.1:7001 2>server.log &
    SERVER=$!
    sleep 1

    exec 3<>/dev/tcp/127.0.0.1/7001
    printf 'login %s\nregister ann 2 %s\nwatch\n' $TOKEN $SECRET >&3
    timeout 5 demo/device.py 127.0.0.1 7000 ann 2 &
    timeout 13 cat <&3
    kill $SERVER

Apart from the times, it prints this. The first two `ok`s are for the login and the registration. Then `watch` lists Ann, with the time when she would reach an emergency. Her answers move that on, until her device stops.

    listening on 127.0.0.1:7001
    ok
    ok
    climber ann ok 2 2027-01-07T05:22:23Z
    ok
    event ann overdue 2027-01-07T05:22:25Z
    event ann warning 2027-01-07T05:22:27Z
    event ann emergency 2027-01-07T05:22:29Z

`TOKENS` lists the coordinators, as `name:token` pairs with commas between them. Climbers are saved in the folder that `DATA` names (`data` by default), with their secrets, deadlines, allowances and rests.

The log, here server.log, has each announcement. A first start also logs these lines, which aren't errors:
- `app: WARNING: the data folder has no store…` means that there are no saved climbers yet. From then on, set `DATA_THERE=1`, so that a missing folder is an error and not an empty list.
- `journal: state wasn't in…` means that a new, empty store was created.
- `backup: the server doesn't know of any backup…` means that `BACKUP_SENT` isn't set. Stet's library looks in that folder for the receipt of a backup, and this project doesn't make any. The line comes at every start, unless you set `BACKUP_SENT=none`.

## For coordinators
A command is one line. Its reply ends with a line that's `ok`, `unsaved` or `error REASON`.

| Command | What it does |
|-|-|
| `login TOKEN` | Has to come first |
| `register NAME SECONDS SECRET` | Starts the checks, at that interval and with a random secret in hex. It's safe to repeat |
| `remove NAME` | Ends the checks |
| `allow NAME SECONDS` | Sets the climber's longest rest. It's 0 at first, and a change doesn't affect a rest under way |
| `allow NAME` | Replies `allowance SECONDS` |
| `wake NAME` | Ends the climber's rest at once |
| `check NAME` | Orders a spot check, which is due at once |
| `status` | Lists `climber NAME STAGE SECONDS EMERGENCY_AT` for everyone. If the stage is `resting`, `UNTIL` follows |
| `history` | Lists the announcements since the server started |
| `watch` | Replies as `status` does, and then sends each announcement |

`unsaved` means that the change is in effect, but the climber's latest record wasn't on disk within five seconds. The server keeps trying to save it.

The reasons for an error are `bad_name`, `bad_interval`, `bad_secret`, `bad_allowance`, `name_taken`, `unknown_name`, `not_resting` and `full`. After `login_first`, `bad_token`, `try_later` or `bad_command`, the connection is closed.

### Watching
An announcement is `event NAME WHAT TIME`, where WHAT is `registered`, `overdue`, `warning`, `emergency`, `recovered`, `resting`, `rest_over` or `removed`. After `resting`, `UNTIL` follows the time. Times are in UTC.

A watcher gets `alive` after 15 seconds with no news. **If that stops, so has the server or the link.** Use another connection for commands, since nothing that a watcher sends is carried out. They get the reminder `error watching`, at most once a second, and the announcements and `alive` go on.

### Spot checks
After an avalanche, say, `check` brings a climber's next check forward to now and sends its challenge. That ends any rest, and only the `rest_over` is announced. The usual steps count from then, so `status` shows an earlier EMERGENCY_AT, which moves on when the answer comes.

If a check is already due, no deadline moves, and the waiting challenge is sent again. Its answer may have been made before your command, so for a fresh sign of life, repeat the command once that has come. For the same reason, a request in answer to a challenge that `check` found waiting gets a grant of 0. Any other challenge can start a rest, even one that `check` issued.

## For makers of devices
A datagram from a device is a *call*. Datagrams have this layout in both directions:

| Bytes | Field |
|-|-|
| 4 | `CCM1` |
| 1 | The kind: `H` for a hello, `C` for a challenge, `A` for an answer, `R` to request a rest, `G` for a grant or `W` to wake |
| 16 | The nonce, which is the challenge's random value. In a hello it's ignored |
| 4 | Only in `R` and `G`: the seconds, unsigned and big-endian |
| 1 to 32 | The climber's name |
| 32 | HMAC-SHA-256 of all the above, keyed with the climber's secret |

A device needs no clock and no memory, just a timer. demo/device.py is one, which never rests.
- **It answers each challenge** whose code is right, by sending the same nonce back in an answer. A challenge may come at any time, because of spot checks.
- **It sends a hello** when it starts, and at least four times an interval. If a challenge is waiting, the server replies with it. That's how a device is found at first, after it changes address and after the server restarts. A hello is never a sign of life.

The server sends each challenge to where the last counted answer came from. Until it's answered, it's sent again every tenth of an interval, or every minute if that's sooner.

To rest, a device also has to remember one nonce.
- **It sends `R` in place of an answer,** with the challenge's nonce and the seconds that it wants. That counts exactly when an answer would.
- **It waits for `G`** with that nonce, which comes only once the outcome is on disk. Only a grant above 0 is a rest, and it counts from the challenge, not from the `G`.
- **It repeats `R` until `G` comes.** From when the outcome is on disk until the next check is due, even across a restart, any signed `R` with that nonce gets the same `G` and changes nothing.
- **It ends a rest early by `W`,** with the nonce that began it. That isn't a sign of life, and has no reply of its own.
- **Once it takes a rest to be over, for whatever reason, or gives up waiting for `G`, it sends that rest's `W` at once, and again with every hello, until it next asks for a rest.** No challenge stops that, since one may be a replay. A rest can begin without its `G` arriving, and a `W` can be lost, overtake the `R` or be undone by a crash.
- **It goes on listening and sending hellos,** which get no reply during a rest. It takes a challenge with another nonce to mean that the rest is over, since a coordinator can end it too.

Anything else gets no reply. Read the limits on devices below, too.

## Limits
**Sizes and access**
- There can be 10,000 climbers. A name is 1 to 32 of `a-z 0-9 - _`, and a secret is 16 to 64 bytes. An interval is from a second to a year, and an allowance is from 0 to 86400 seconds.
- The latest 100,000 announcements are kept. If there were more, `history` begins with `lost N`. A watcher who falls that far behind gets `lost N`, and the status again.
- The coordinators' port isn't encrypted, so keep it on this machine or behind a tunnel. The log doesn't say which coordinator did what.
- A coordinator who isn't watching is disconnected after five minutes of silence.

**Devices and the network**
- A device that answers by itself shows only that the device works, so a real one should wait for a button.
- A device can't tell that its `W` has arrived. Until one does, the climber is still `resting`, and nobody is checking on them.
- Nor can it tell a replayed challenge from a new one, so a replay can cut a rest short. If it asks for a rest in answer to one before any `W` has got through, it has dropped the only `W` that could end the earlier rest. A device with more memory can avoid that by also repeating each earlier `W` for a day, which never ends a later rest.
- A device gets a challenge, even a spot check's, only by its next hello if it hasn't answered since the server started. The same happens if a copy of its last answer arrived first, from another address.
- A spot check gives a waiting challenge no more time. If that's about to expire, even a prompt answer may not count, and the climber has to answer the next one.
- A flood that fills the link can crowd out real answers. That raises alarms, and never hides one.

**The clock**
- **The machine mustn't sleep,** since nobody is watched meanwhile. A running server also takes a jump forward for a correction, up to the amount that the clock was set back, even before a restart. So after it's set back an hour, a sleep of half an hour puts every emergency off by that long.
- Any further jump counts as time that has passed, and so does a correction while the server is down. That can cut a rest short or raise a false alarm.
- If the clock is set back while the server is down, it carries on from its last save, normally at most ten seconds before it stopped. Deadlines slip by that much and the downtime, so a climber in an emergency may be `ok` or `resting` again. The same goes if it's set back while the disk is failing, or just before a crash.

**Crashes and disks**
- Downtime counts, so a long outage puts everyone in an emergency until they answer.
- A crash undoes whatever wasn't yet saved, so repeat any command that didn't get `ok`. A lost spot check brings back the old deadlines. **A lost `wake` or `W` brings back the rest,** until its old end or the device's next `W`. So after a restart, look for `resting` climbers who should be awake.
- **Saved data that's been cut short loses climbers,** as after a bad copy. Most damage is refused, but here the server starts without the later changes, and at most logs a line. So check `status` after you move or restore it.
- Data from before there were rests still opens, but an older build refuses what this one has saved.
- On a failing disk, spot checks on one connection go out five seconds apart, since each waits for its save. Use a connection for each climber.
- A log that hangs may lose lines. It also stops saves once the store has something to log.
- **The server won't start on a disk that's read-only, or whose syncs fail,** although one that's running goes on raising alarms. So don't restart it just because changes are `unsaved`. It does start on a full disk.

## If it won't start on a failing disk
It exits with 1 and logs why. Nobody is being watched, so check on the climbers by other means until it's running again.
1. Copy the whole data folder to a healthy disk, by `cp -a`, which keeps the secrets private.
2. Start the server with `DATA` naming the copy, and `DATA_THERE=1`.
3. Check in `status` that everyone is there, and that nobody is `resting` who should be awake. Repeat any change that was `unsaved`.

If the folder can't be copied, or the copy is refused as damaged (exit code 4), start on a new folder without `DATA_THERE`. Then register everyone again, with the secrets that their devices have, and set their allowances. Rests are lost that way, so sleepers will raise alarms.

## What's proved, and what's only tested
The server's main decisions are proved, which means that they're right in every case and not just in those that were tried. While it runs, only the correct answer to a registered climber's current challenge can move their deadlines later, and it counts once. At each tick of its timer, it takes every step that's due, and none early. A rest is never longer than the climber asked or you allowed. A spot check never ends an alarm, and no command runs without a login.

The work around those decisions is only tested: that the timer ticks, that calls and commands are passed on promptly and unchanged, that challenges and alarms are delivered, and that climbers come back after a crash. Nothing here can check that a real device follows its rules.

### The proofs in more detail
Most are about what the *station*, which keeps the climbers in memory, does with one call, one command or one tick. `stet prove --list-claims` lists them all.
- **Answers.** A call counts exactly when it's a signed answer or request for the current, unexpired challenge. It sets the same deadlines whenever it arrives, and raises no alarm if the climber was `ok` and it came within half an interval. Any other answer or request does only what time would have done. No call touches another climber, or makes the code that parses or checks it panic.
- **Challenges.** After a tick, each check that's due has a challenge, with 16 random bytes drawn just for it. Only current ones are handed out, for a signed hello or to where the last counted answer came from. That they aren't sent too often is only tested.
- **Rests.** Only a request that counts starts one, and no tick or answer disturbs it while it's running. Only `wake`, a spot check or a signed `W` with its nonce ends it early. A `G` is made only for a grant that's saved, until the next check is due. That it goes to the right address is only tested.
- **Spot checks.** One leaves a check due and any rest over, and never puts off an emergency. The climber has half an interval from the command to answer a new check. A call that would have counted still does, but gets no rest.
- **Announcements.** Each registration, step, recovery, rest, end of a rest and removal is announced once and in order, and they add up to the stage that `status` lists. Readers repeat none, and skip some only by falling 100,000 behind. That they keep reading and write the right lines is only tested.
- **Saving.** Only a removal makes the running server forget a climber. A change counts as saved only once the store has confirmed it, and the wait for that gives `ok` only then. Given the saved records, the station starts with just those climbers, their deadlines and rests, and no old challenge. That commands use the wait, and that records are saved and read back, is only tested.
- **The clock.** The server's own starts no earlier than its saved reading plus the downtime that the machine shows. While the machine is awake, it moves on by at least the time that has passed. That it's saved, and doesn't run ahead, is only tested.
- **Disks.** The code that raises and sends alarms never uses a file. Warnings from Stet's runtime go straight to the log and aren't covered, except that no datagram is too large to receive.
- **Secrets.** What a coordinator can read would be the same if everyone had other secrets, except that repeating a registration shows whether it gave the very same one. That doesn't cover the log, or how long a reply takes.

The proofs trust the system's random bytes, and Stet's library for tokens, the store and HMAC. No cryptographer has reviewed that HMAC. That a reader asks only for announcements that exist is checked at run time, and a bug there would end the process.

### The tests
`stet test` runs the server on a simulated network, disk and clock. It covers the packets and what their code signs, the wording of replies, heartbeats, keeping secrets out of the log, crashes, power cuts, failing disks, changes of date and older data. Generated runs are compared with a plain model in src/main.tests, and src/waking.tests plays a device's rule for ending a rest.

`stet test --scripts` also runs test/ on the built program, and slow/ has two scripts to run by hand. They check that steps come within a second, and usually a tenth, in a flood of junk, with 10,000 climbers, while 100 watchers send without pause, and while the disk or the log hangs. They also cover 10,000 rests and spot checks across a crash, slow syncs and shutdowns.

## The code
NOTES.md has the rules that any change has to keep.

| In src/ | What's there |
|-|-|
| climber.stet | One climber's deadlines, challenges and rests |
| station.stet, station/ | The shared state, with a file for each of its jobs |
| feed.stet | The announcements |
| packet.stet, devices.stet | The datagrams, and the tasks that send and receive them |
| coordinator.stet, commands.stet, terms.stet, listings.stet | The coordinators' logins and commands, and the replies |
| watchers.stet | A connection after `watch` |
| alarms.stet, steady_clock.stet | The timer, the announcements' log and the clock |
| log_queue.stet | Other lines, on their way to a log that may hang |
| saving.stet | The store, which follows the state in memory |
| scenes.tests, timeline.tests | The tests' helpers |

# Climber Check Call Monitor

A base station for climbers whose devices check in over UDP. For each check it sends a new random challenge, which the device answers with a code made from its secret. Missed replies move a climber from overdue to warning to emergency, and each step is announced to the coordinators, who connect over TCP. A replayed, duplicated or stale call never puts off an emergency.

## Running it
Build it with `stet build`. Then, in bash:

    TOKEN=$(openssl rand -hex 16)
    export SECRET=$(openssl rand -hex 16)
    TOKENS=base:$TOKEN tmp/main --devices 127.0.0.1:7000 --coordinator 127.0.0.1:7001 &
    sleep 1

    # Register Ann to be checked every two seconds, and watch. Her device stops after five.
    exec 3<>/dev/tcp/127.0.0.1/7001
    printf 'login %s\nregister ann 2 %s\nwatch\n' $TOKEN $SECRET >&3
    timeout 5 demo/device.py 127.0.0.1 7000 ann 2 &
    timeout 13 cat <&3
    kill %1

`TOKENS` lists the coordinators, as `name:token` pairs with commas between them. Climbers are saved, with their secrets, in the folder that `DATA` names (`data` by default). After the first start, set `DATA_THERE=1`, so that a missing folder is an error and not an empty list. The coordinators' port isn't encrypted, so keep it on this machine or behind a tunnel.

## Timing
A climber's first check is due when they're registered, and the next ones follow an interval apart. Counting from the first check that goes unanswered:

| After | The climber is |
|-|-|
| half an interval | `overdue` |
| one and a half | `warning` |
| two and a half | `emergency` |

A challenge lasts one interval. Its first correct answer makes the climber `ok` from any stage. The next check is then due an interval after that challenge was *issued*, so holding an answer back gains no time.

## Devices
Every datagram has the same layout:

| Bytes | Field |
|-|-|
| 4 | `CCM1` |
| 1 | The kind: `H` for a hello, `C` for a challenge or `A` for an answer |
| 16 | The nonce, which is the challenge's random value. In a hello it's ignored |
| 1 to 32 | The climber's name |
| 32 | HMAC-SHA-256 of all the above, keyed with the climber's secret |

A device needs no clock and no memory, just a timer. demo/device.py is one.
- **It answers each challenge** whose code is right, by sending the same nonce back in an answer.
- **It sends a hello** when it starts, and at least four times an interval. If a challenge is waiting, the server replies with it. That's how a device is found at first, after it changes address and after the server restarts. A hello is never a sign of life.

The server sends each challenge to where the last counted answer came from. Until it's answered, it's sent again every tenth of an interval, or every minute if that's sooner. Anything else gets no reply.

## Coordinators
A command is one line. Its reply ends with a line that's `ok`, `unsaved` or `error REASON`.

| Command | What it does |
|-|-|
| `login TOKEN` | Has to come first |
| `register NAME SECONDS SECRET` | Starts the checks. A name is 1 to 32 of `a-z 0-9 - _`, the interval is from a second to a year, and the secret is 16 to 64 random bytes in hex. It's safe to repeat |
| `remove NAME` | Ends them |
| `status` | Lists `climber NAME STAGE SECONDS EMERGENCY_AT` for everyone |
| `history` | Lists the latest 100,000 announcements since the server started, after `lost N` if there were more |
| `watch` | Replies as `status` does, and then sends each announcement. The connection takes no more commands |

- An announcement is `event NAME WHAT TIME`, where WHAT is `registered`, `overdue`, `warning`, `emergency`, `recovered` or `removed`. Each is also logged. Times are in UTC.
- A watcher gets `alive` after 15 seconds with no news. **If that stops, so has the server or the link.** One who falls 100,000 announcements behind gets `lost N`, and the status again.
- `unsaved` means that the change is in effect, but wasn't on disk within five seconds. The server keeps trying, and a restart meanwhile may undo it.
- The reasons are `bad_name`, `bad_interval`, `bad_secret`, `name_taken`, `unknown_name` and `full` (at 10,000 climbers). After `login_first`, `bad_token`, `try_later` or `bad_command`, the connection is closed.

## What's proved
These are about the functions in src/packet.stet, src/climber.stet, src/station.stet and src/steady_clock.stet, for any packet and any time that they're given.
- A call counts exactly when it's an answer to the climber's current, unexpired challenge, with the right code. After that, nothing counts until there's a new challenge.
- No other answer moves anyone's emergency deadline, and nor does a timer tick, a resend or a repeated registration. A hello can only read.
- The deadlines that an answer sets don't depend on when it arrived, and it leaves the climber `ok`.
- After a tick, every climber has reached each stage whose time in the table above has come. Escalation takes no step early, and skips none.
- The clock that deadlines are measured on moves on by at least the time that has passed, whatever the machine's date does while the server runs.
- No datagram can make the code that parses it or checks it panic.

That an old answer doesn't fit a new challenge rests on the nonces being random, and that nobody can forge one rests on HMAC. Stet's HMAC hasn't been reviewed by a cryptographer.

## What's only tested
- On a simulated network, disk and clock: the packet layout, issuing and resending challenges, that ticks happen, that each step reaches the coordinators, logins, that secrets aren't shown, and restarts, power cuts, failing disks and changes of date.
- On the built program, by the scripts in test/ and slow/: that steps come on time in a flood of junk and replays, with 10,000 climbers, and while the disk hangs. They allow a second, and it's usually about a tenth or less.

## The code
| In src/ | What's there |
|-|-|
| climber.stet | One climber's deadlines and challenges |
| station.stet, feed.stet | The shared state, and the announcements |
| packet.stet, devices.stet | The datagrams, and the tasks that send and receive them |
| terms.stet, commands.stet, coordinator.stet | The coordinators' protocol |
| alarms.stet, steady_clock.stet | The timer, the log and the clock |
| saving.stet | The store, which follows the state in memory |

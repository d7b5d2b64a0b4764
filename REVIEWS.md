# Reviews
Both bugs below have since been fixed, and so have gaps 1, 2 and 10. README.md gives 3, 4, 9 and 11 as limits. The owner chose to leave the others as they are.

## 2027-01-06, at 9813b83
One bug was found.

### Bug: a watcher who sends without pause delays alarms, and causes false ones
It takes a coordinator's token and a fast link, as with a console that's stuck in a loop. A stranger's junk on the same port did no harm.

**Input.** Start the server as README.md shows, and watch on one connection that sends nothing more.
1. Register bo with an interval of 1, and keep `demo/device.py 127.0.0.1 7000 bo 1` running, so that he answers each challenge at once.
2. Register ann with an interval of 4. She stays silent.
3. At that moment, on four other connections that have logged in and sent `watch`, send the output of `yes` for 20 seconds.

**Right answer.** Ann is `overdue` at 2 s, `warning` at 6 and `emergency` at 10 (rule 3), and no alarm is raised about bo (rule 5). SPEC.md says that escalation is on time even when the server is receiving junk, and README.md lets a watcher send anything.

**What it did.** It varies from run to run. These were on four cores:

| Watchers sending | Runs | Ann's steps | False alarms about bo |
|-|-|-|-|
| 1 | 2 | On time | `overdue` in both |
| 4 | 2 | In one run, all three came at 13.2 s, so `overdue` was 11 s late. In the other, up to 0.6 s late | `emergency` in both |
| 10 | 3 | Up to 1.5 s late | `warning` in all |

The machine's load doesn't explain it. With ten such streams going to another program, all three runs were on time, with no false alarm.

### For the owner to decide
Each of these was seen, and could hurt a climber. The first four aren't spelled out in README.md or NOTES.md.
1. **A request from before an avalanche can answer the `check` after it.** Bo's check was due, and his `R` for eight hours was held up. `check bo` replied `ok`, the `R` then arrived, and he was `resting` for eight hours. That's announced, but nothing checks on him unless the coordinator calls again. Should such a request get a rest?
2. **An old challenge can make a device think that its rest is over.** It's told to repeat `W` until a challenge with a new nonce comes, but it remembers only one nonce, and an earlier challenge is still correctly signed. Playing such a device, with its `W` lost and an old `C` replayed, left the climber `resting` for eight hours. Should a device be able to confirm that it has woken?
3. **On a failing disk, `check`s on one connection go out five seconds apart.** Of six that were sent together, the last reached its device after 25 s. Is that soon enough for a whole face?
4. **A copy of an answer that arrives first diverts the next challenge.** After a copy came from another address, `check` replied `ok` and the challenge went there. The real device had to wait for its own hello.
5. **After a restart, `check` replies `ok` but sends nothing** to a climber who hasn't answered since, which includes everyone whose rest began before it. With a 30-minute interval, the next hello can take 7.5 minutes. Should addresses be saved?
6. **A crash undoes an unsaved `W` or `check`.** With saves failing, a climber woke, went silent and reached `emergency`. After a crash they were `resting` again, for eight hours. `W` has no reply, so nobody had been told `unsaved` for it. Should watchers be told that saves are failing?
7. **Data that's cut short after a crash loses climbers.** With the last quarter of the file's contents cut off, the server started with three of eight, and logged one line. After a clean shutdown, the same cut is refused with exit code 4.
8. **A clock that's set back can put off an emergency.** In simulation, a silent climber with a one-minute interval was still `ok` after half an hour's downtime during which the clock went back an hour. So was one whose clock went back an hour and then jumped on by half an hour, as after a sleep.

### What else was tried
On the built program:
- `check` repeated among replays, in a rest, in an emergency, when a check is due, after a restart and over IPv6. The edges of names, intervals, allowances and requests, odd lines, and bytes after a packet.
- A stranger's commands, bad tokens, endless junk and 3,000 idle connections. A watcher who's silent for over five minutes, and a second server on the same data.
- 9,999 climbers answering every four seconds while ten coordinators call for checks, with no false alarm. Then all in an emergency, with unbroken streams of `status`, `history` and `check`, and a crash. Steps were on time, and nothing was lost.
- Saves that fail and then work again, data behind a link, and data that's removed or replaced while in use. Changes then reply `unsaved`. The exception is a folder that's swapped between two saves a few milliseconds apart: the second gets `ok`, and is missing from the new folder. With a gap of 20 ms, or by `mv` and `cp` on a busy server, that never happened, so it isn't counted as a bug.

## 2027-01-06, a second review, at 99da352
One more bug was found. The code hasn't changed since the review above, so its bug and its gaps still stand.

### Bug: while the log's disk hangs, one junk datagram stops every alarm
It takes no token and no secret, just a datagram of 90 bytes or more.

**Input.** Start the server as README.md shows, adding `2>log`, and watch on one connection.
1. Register bo with an interval of 4, and keep `demo/device.py 127.0.0.1 7000 bo 4` running.
2. Make the log hang, as test/stalled_log.py does: `strace -fqq -otrace -P$PWD/log -einject=write,writev:delay_enter=600s -pPID`.
3. A second later, register ann with an interval of 4. She stays silent.
4. At once, send 90 zero bytes to the devices' port: `head -c 90 /dev/zero >/dev/udp/127.0.0.1/7000`.
5. Kill strace at 60 s.

**Right answer.** Ann is `overdue` at 2 s, `warning` at 6 and `emergency` at 10 (rule 3), and no alarm is raised about bo. SPEC.md says that escalation is on time even when the server is receiving junk, and NOTES.md says "A log that hangs stops no alarm". README.md leaves the runtime's warnings out of what's proved and tested, but NOTES.md gives no such limit to the rule.

**What it did.** For as long as the log hung, the watcher got nothing, not even `alive`, and `status` got no reply. All of ann's steps came at 60 s, so her emergency was 50 s late. Bo then went through a false `overdue`, `warning` and `emergency`.

The alarms stopped in all five runs, with 90, 200 and 1,200 bytes, each on a new server. Every step was on time with 89 bytes, with a healthy log, or when the log was an unread pipe, socket or terminal, or a terminal paused by Ctrl-S.

### For the owner to decide
Each of these was seen. The numbers go on from the list above.

9. **A server won't restart on a failing disk.** One that's running goes on raising alarms when syncs fail or writes are refused as read-only. One that's started then exits with 1 and says why, although the data is intact, so nobody is watched. On a full disk it does start. Should it start in these cases too?
10. **A `check` that's sent after `watch` is dropped without a word.** README.md says that the connection takes no more commands. But it stays open, there's no error, and the device gets no challenge. Should the coordinator be told?
11. **`check` can send a challenge that's about to expire.** For an overdue climber it replied `ok` with 0.3 s of the challenge left. A correct answer 0.5 s later didn't count, and the climber stayed `overdue`. On a device with a button, they'd have to press again. Should such a challenge last longer?
12. **Nothing records which coordinator did what.** A climber in an emergency was removed, and the log said only `climber em: removed`. The tokens have names. Should the log give them?
13. **On a slow disk, a saved change can reply `unsaved`.** With syncs taking 1.2 s and a climber answering every second, `allow` and `check` for that climber both did. The allowance was there after a crash, and `allow` for a quiet climber got `ok`. README.md's wording permits that. Should the reply be about the change alone?

### What else was tried
All on the built program, with no other bug:
- Nine kinds of disk fault, for 140 s each, with 300 climbers answering: syncs, writes, reads and opens that fail, a full disk, and writes, truncations and reads that hang. Emergencies came within about 0.1 s, there was no false alarm, and everyone was there after the disk recovered and the server was killed.
- Sixty crashes and shutdowns while eight coordinators and their devices registered, removed, allowed, rested, woke and called for checks. Each restart had the climbers, allowances and rests that had been confirmed.
- Each data file missing or empty, and a bit flipped at 61 places. The server either refused to start or had every climber.
- 10,000 climbers answering every second while four coordinators asked for `status` without pause. Also 1,000 answering in floods of junk, forged hellos, replayed hellos and bad logins. There was no false alarm.
- A hung log with more strangers than the listener has room for, with a device that has gone, and with a paused process.
- A command cut off by a closed connection, an answer from before a name was registered again, odd `TOKENS`, and signals. A token that has a space, or is 1,100 bytes long, is accepted at the start but can't log in. Pausing the process across a deadline gave a brief false `overdue`, although the answer was waiting.

Listening on every address of a machine that has several wasn't tried, since the review kept to loopback.

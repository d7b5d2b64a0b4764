# Reviews

## 2027-01-06, at 9813b83
One bug was found.

### Bug: a watcher who sends without pause delays alarms, and causes false ones
It takes a coordinator's token and a fast link, as with a console that's stuck in a loop. A stranger's junk on the same port did no harm.

**Input.** Start the server as README.md shows, and watch on one connection that sends nothing more.
1. Register bo with an interval of 1, and keep `demo/device.py 127.0.0.1 7000 bo 1` running, so that he answers each challenge at once.
2. Register ann with an interval of 4. She stays silent.
3. At that moment, on four other connections that have logged in and sent `watch`, send the output of `yes` for 20 seconds.

**Right answer.** Ann is `overdue` at 2 s, `warning` at 6 and `emergency` at 10 (rule 3), and no alarm is raised about bo (rule 5). SPEC.md says that escalation is on time even when the server is receiving junk, and README.md lets a watcher send anything.

**What it did.** It varies from run to run. These were on four cores:

| Watchers sending | Runs | Ann's steps | False alarms about bo |
|-|-|-|-|
| 1 | 2 | On time | `overdue` in both |
| 4 | 2 | In one run, all three came at 13.2 s, so `overdue` was 11 s late. In the other, up to 0.6 s late | `emergency` in both |
| 10 | 3 | Up to 1.5 s late | `warning` in all |

The machine's load doesn't explain it. With ten such streams going to another program, all three runs were on time, with no false alarm.

### For the owner to decide
Each of these was seen, and could hurt a climber. The first four aren't spelled out in README.md or NOTES.md.
1. **A request from before an avalanche can answer the `check` after it.** Bo's check was due, and his `R` for eight hours was held up. `check bo` replied `ok`, the `R` then arrived, and he was `resting` for eight hours. That's announced, but nothing checks on him unless the coordinator calls again. Should such a request get a rest?
2. **An old challenge can make a device think that its rest is over.** It's told to repeat `W` until a challenge with a new nonce comes, but it remembers only one nonce, and an earlier challenge is still correctly signed. Playing such a device, with its `W` lost and an old `C` replayed, left the climber `resting` for eight hours. Should a device be able to confirm that it has woken?
3. **On a failing disk, `check`s on one connection go out five seconds apart.** Of six that were sent together, the last reached its device after 25 s. Is that soon enough for a whole face?
4. **A copy of an answer that arrives first diverts the next challenge.** After a copy came from another address, `check` replied `ok` and the challenge went there. The real device had to wait for its own hello.
5. **After a restart, `check` replies `ok` but sends nothing** to a climber who hasn't answered since, which includes everyone whose rest began before it. With a 30-minute interval, the next hello can take 7.5 minutes. Should addresses be saved?
6. **A crash undoes an unsaved `W` or `check`.** With saves failing, a climber woke, went silent and reached `emergency`. After a crash they were `resting` again, for eight hours. `W` has no reply, so nobody had been told `unsaved` for it. Should watchers be told that saves are failing?
7. **Data that's cut short after a crash loses climbers.** With the last quarter of the file's contents cut off, the server started with three of eight, and logged one line. After a clean shutdown, the same cut is refused with exit code 4.
8. **A clock that's set back can put off an emergency.** In simulation, a silent climber with a one-minute interval was still `ok` after half an hour's downtime during which the clock went back an hour. So was one whose clock went back an hour and then jumped on by half an hour, as after a sleep.

### What else was tried
On the built program:
- `check` repeated among replays, in a rest, in an emergency, when a check is due, after a restart and over IPv6. The edges of names, intervals, allowances and requests, odd lines, and bytes after a packet.
- A stranger's commands, bad tokens, endless junk and 3,000 idle connections. A watcher who's silent for over five minutes, and a second server on the same data.
- 9,999 climbers answering every four seconds while ten coordinators call for checks, with no false alarm. Then all in an emergency, with unbroken streams of `status`, `history` and `check`, and a crash. Steps were on time, and nothing was lost.
- Saves that fail and then work again, data behind a link, and data that's removed or replaced while in use. Changes then reply `unsaved`. The exception is a folder that's swapped between two saves a few milliseconds apart: the second gets `ok`, and is missing from the new folder. With a gap of 20 ms, or by `mv` and `cp` on a busy server, that never happened, so it isn't counted as a bug.

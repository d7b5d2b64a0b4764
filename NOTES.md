# Notes

## Rules that must always hold
1. Only my device's correct answer to my current challenge counts as a sign of life, and it counts once. A request for a rest is such an answer. Ending a rest isn't.
2. No replayed, duplicated, stale or forged call pushes back my emergency deadline or lengthens my rest. Nor does an answer or a request that was held up gain me any time by arriving late.
3. If I go quiet, or don't answer after a rest, I become overdue, then a warning, then an emergency, each on time. That holds whether the server hears nothing or is flooded with junk, whatever a stranger or a watcher sends, and even while the log hangs.
4. The coordinator is told of each step, and of each rest and its end, in order, and one who connects later learns where everyone stands.
5. If my answer to each check reaches the server within half an interval, no alarm is raised about me. Once my device is granted a rest, none is raised until that ends, even after a crash.
6. A restart, a failing disk or a clock that's set back doesn't make the server forget my confirmed registration or put off my emergency, but for the limits below.
7. Only a coordinator can register, remove, wake or look up a climber, set their allowance or order a spot check on them, and nobody is shown my secret.
8. Only my own unaltered request, in answer to my current challenge, starts a rest, and it's never longer than I asked or was allowed. One that I made before a spot check on me never starts a rest after that.
9. My device is told of a grant only once that's on disk, and not at all if my next check has fallen due by then: it gets the new challenge instead.
10. Once my device has left a rest, it repeats that rest's `W` until it next asks for a rest, and no replayed challenge stops it sooner. No call from an earlier rest ends a later one.
11. A spot check on someone else changes nothing for me. One on me never puts off my emergency or ends an alarm, and once it has replied `ok`, a restart doesn't undo it.

The limits of those rules:
- If a crash loses an early ending that wasn't yet saved, the rest comes back with its old end, until the device's next `W` arrives.
- A device can't tell that its `W` has arrived, and stops sending it when it next asks for a rest.
- If a crash loses a spot check that wasn't yet saved, the deadlines go back to what they were before it.
- If the machine's clock is set back while the server is down, nothing can tell how long it was down. It carries on from its last save, normally at most ten seconds before it stopped, so deadlines slip by that much and the downtime. The same goes if it's set back while the disk is failing, or in the instant before a crash, since the new time can't then be saved. A climber who was in an emergency can then be listed as `ok` again, or as `resting`.
- The machine mustn't sleep. A running server takes a jump forward for a correction, up to the amount that the clock was set back, and it remembers that amount across restarts. So after the clock is set back an hour, a sleep of half an hour puts every emergency off by that long. Across downtime it assumes lost time, so a clock that's put right then can raise false alarms.
- Saved data that's been cut short loses climbers. Stet's store refuses most damage, but takes a file that has lost its end for a write that a crash interrupted. The server then starts without the later changes, and at most logs a line.

## Other rules
- A reply is missed half an interval after its check fell due. One missed reply is overdue, two in a row a warning, and three an emergency.
- `check` ends a rest, as `wake` does. A climber who sleeps through it raises the usual alarms.
- If a check is already due, `check` keeps the deadlines and the challenge, sends that again and replies `ok`. A request in answer to it is then a plain answer, even one that was made after the spot check, since the server can't tell.
- A correct answer ends an emergency, and the coordinator is told that the climber has recovered. Whether to call off a rescue is theirs to decide.
- The server can't tell whether a climber did anything for their device to answer. A device that answers by itself shows only that the device works, so a real one should wait for a button.
- Time counts while the server is down, so a long outage puts everyone in an emergency until they answer.
- A restart announces again the steps of everyone who's missing, and replaces every challenge. It may lose the latest check-ins, or a rest that wasn't yet confirmed, which only makes deadlines earlier.
- If the machine's clock jumps forward by more than it has been set back, the rest counts as time that has passed. It can cut a rest short, or raise a false alarm, which the next answer ends.
- Times are shown as the machine's clock now reads, so setting it back also moves those in the history.
- A flood that fills the link can crowd out real answers. That raises alarms, and never hides one.
- A log that hangs may lose lines. It stops saves as soon as the store has something to log, and changes are then `unsaved`.
- A shutdown gives the last save and the log ten seconds. Then the server exits with 1, and what wasn't saved is lost, as in a crash.
- An emergency is announced once. The checks go on until the climber answers or is removed.
- The timer ticks ten times a second, so each check may start up to a tenth of a second after it's due.
- To change a climber's secret or interval, remove them and register them again, which starts their deadlines afresh, ends any rest and puts their allowance back to 0.
- Repeating a removal gets `unknown_name`, and repeating a `wake` gets `not_resting`, even if the first is still unsaved.
- A request is measured against the allowance that's in effect when it arrives, even one that's still unsaved.
- A grant of 0 is saved too, so a repeated `R` gets it after a restart.
- Neither a repeated `R` nor a `W` changes where challenges are sent.
- Devices' addresses aren't saved. So until a climber has answered since the server started, a spot check reaches their device only by its next hello.
- Repeating a registration tells a coordinator whether they gave the very same secret, and nothing more about it.
- A coordinator who isn't watching is disconnected after five minutes of silence.

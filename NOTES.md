# Notes

## Rules that must always hold
These are in a climber's words. Their only exceptions are under "Limits" in README.md.

1. Only my device's correct answer to my current challenge counts as a sign of life, and it counts once. A request for a rest is such an answer. Ending a rest isn't.
2. No replayed, duplicated, stale or forged call pushes back my emergency deadline or lengthens my rest. Nor does an answer or a request that was held up gain me any time by arriving late.
3. If I go quiet, or don't answer after a rest, I become overdue, then a warning, then an emergency, each on time. That holds whether the server hears nothing or is flooded with junk, whatever a stranger or a watcher sends, and even while the log hangs.
4. The coordinator is told of each step, and of each rest and its end, in order, and one who connects later learns where everyone stands.
5. If my answer to each check reaches the server within half an interval, no alarm is raised about me. Once my device is granted a rest, none is raised until that ends, even after a crash.
6. A restart, a failing disk or a clock that's set back doesn't make the server forget my confirmed registration or put off my emergency.
7. Only a coordinator can register, remove, wake or look up a climber, set their allowance or order a spot check on them, and nobody is shown my secret.
8. Only my own unaltered request, in answer to my current challenge, starts a rest, and it's never longer than I asked or was allowed. One that I made before a spot check on me never starts a rest after that.
9. My device is told of a grant only once that's on disk, and not at all if my next check has fallen due by then: it gets the new challenge instead.
10. Once my device has left a rest, it repeats that rest's `W` until it next asks for a rest, and no replayed challenge stops it sooner. No call from an earlier rest ends a later one.
11. A spot check on someone else changes nothing for me. One on me never puts off my emergency or ends an alarm, and once it has replied `ok`, a restart doesn't undo it.

## Other rules
- An emergency is announced once. The checks go on until the climber answers or is removed.
- The timer ticks ten times a second, so each check may start up to a tenth of a second after it's due.
- A restart replaces every challenge, and announces again each running rest and the steps of everyone who's missing. A rest that ran out meanwhile gets no `rest_over`, just the steps that are due.
- A crash may lose the latest check-ins, or a rest that wasn't yet confirmed, which only makes deadlines earlier.
- A shutdown gives the last save and the log ten seconds. Then the server exits with 1, and what wasn't saved is lost, as in a crash.
- Times are shown as the machine's clock now reads, so setting it back also moves those in the history.
- To change a climber's secret or interval, remove them and register them again, which starts their deadlines afresh, ends any rest and puts their allowance back to 0.
- Repeating a removal gets `unknown_name`, and repeating a `wake` gets `not_resting`, even if the first is still unsaved.
- A request is measured against the allowance that's in effect when it arrives, even one that's still unsaved.

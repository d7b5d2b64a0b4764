# Notes

## Open questions about the spec
- **How long does each step take?** The spec names the steps but gives no times. Here a reply is missed half an interval after its check fell due. One missed reply is overdue, two in a row a warning, and three an emergency.
- **Does a correct answer end an emergency?** Here it does, and the coordinator is told that the climber has recovered. Whether to call off a rescue is theirs to decide.
- **Must the climber do anything for the device to answer?** The server can't tell. A device that answers by itself shows only that the device works, so a real one should wait for a button.
- **What if the machine's clock is set back while the server is down?** Nothing can then tell how long it was down. It carries on from its last save, normally at most ten seconds before it stopped, so deadlines slip by that much and the downtime. The same goes if it's set back while the disk is failing, or in the instant before a crash, since the new time can't then be saved. A climber who was in an emergency can then be listed as `ok` again. That's an exception to rule 6.
- **Once the clock has been set back, is a jump forward a correction or lost time?** The server can't tell a clock that's put right from a machine that has slept. While it's running it assumes a correction, up to the amount that the clock was set back, and it remembers that amount across restarts. So after the clock is set back an hour, a sleep of half an hour puts every emergency off by that long. That's another exception to rule 6, so don't let the machine sleep. Across downtime it assumes lost time, so a clock that's put right then can raise false alarms. The alternative is to count every jump, and have false alarms after every correction.
- **Should the server start if its saved data has been cut short?** Stet's store refuses most damage, but takes a file that has lost its end, as in a bad copy, for a write that a crash interrupted. The server then starts without the later registrations, and at most logs a line. Noticing would take a second record, kept elsewhere.

## Rules that must always hold
1. Only my device's correct answer to my current challenge counts as a sign of life, and it counts once.
2. No replayed, duplicated, stale or forged call pushes back my emergency deadline. Nor does an answer that was held up gain me any time by arriving late.
3. If I go quiet, I become overdue, then a warning, then an emergency, each on time, whether the server hears nothing or is flooded with junk.
4. The coordinator is told of each step, in order, and one who connects later learns where everyone stands.
5. If my answer to each check reaches the server within half an interval, no alarm is raised about me.
6. A restart, a failing disk or a clock that's set back doesn't make the server forget my confirmed registration or put off my emergency.
7. Only a coordinator can register, remove or look up a climber, and nobody is shown my secret.

## Other rules
- Time counts while the server is down, so a long outage puts everyone in an emergency until they answer.
- A restart announces again the steps of everyone who's missing, and replaces every challenge. It may lose the latest check-ins, which only makes deadlines earlier.
- If the machine's clock jumps forward by more than it has been set back, the rest counts as time that has passed. It can raise a false alarm, which the next answer ends.
- Times are shown as the machine's clock now reads, so setting it back also moves those in the history.
- A flood that fills the link can crowd out real answers. That raises alarms, and never hides one.
- A log that hangs stops no alarm, though it may lose lines. It stops saves as soon as the store has something to log, and changes are then `unsaved`.
- A shutdown gives the last save and the log ten seconds. Then the server exits with 1, and what wasn't saved is lost, as in a crash.
- An emergency is announced once. The checks go on until the climber answers or is removed.
- The timer ticks ten times a second, so each check may start up to a tenth of a second after it's due.
- To change a climber's secret or interval, remove them and register them again, which starts their deadlines afresh.
- Repeating a removal gets `unknown_name`, even if the first is still unsaved.
- Repeating a registration tells a coordinator whether they gave the very same secret, and nothing more about it.
- A coordinator who isn't watching is disconnected after five minutes of silence.

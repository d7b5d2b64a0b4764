# Notes

## Open questions about the spec
- **How long does each step take?** The spec names the steps but gives no times. Here a reply is missed half an interval after its check fell due. One missed reply is overdue, two in a row a warning, and three an emergency.
- **Does a correct answer end an emergency?** Here it does, and the coordinator is told that the climber has recovered. Whether to call off a rescue is theirs to decide.
- **Must the climber do anything for the device to answer?** The server can't tell. A device that answers by itself shows only that the device works, so a real one should wait for a button.

## Rules that must always hold
1. Only my device's correct answer to my current challenge counts as a sign of life, and it counts once.
2. No replayed, duplicated, stale or forged call pushes back my emergency deadline. Nor does an answer that was held up gain me any time by arriving late.
3. If I go quiet, I become overdue, then a warning, then an emergency, each on time, whether the server hears nothing or is flooded with junk.
4. The coordinator is told of each step, in order, and one who connects later learns where everyone stands.
5. If my device answers each check promptly, no alarm is raised about me.
6. A restart, a failing disk or a clock that's set back doesn't make the server forget me or put off my emergency.
7. Only a coordinator can register, remove or look up a climber, and nobody is shown my secret.

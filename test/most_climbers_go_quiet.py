#!/usr/bin/env -S python3 -B
"""The most climbers, with the longest names and secrets and the shortest interval, all go quiet.
Meanwhile nobody reads the server's log, and one watcher has stopped reading too."""
import collections
import subprocess
import time

from harness import MAX_CLIMBERS, Coordinator, expect_steps, longest_names, server, share_out

names = longest_names(MAX_CLIMBERS - 1)


def register_team(desk, team):
    for name in team:
        assert desk.register(name, 1) == "ok"


with server(log=subprocess.PIPE):
    asleep, watcher = Coordinator(), Coordinator()
    asleep.ask("watch")
    watcher.ask("watch")
    share_out(names, register_team)

    events = collections.defaultdict(list)
    for _ in range(4 * len(names)):
        name, event, _ = watcher.next_event()
        events[name].append(event)
    assert all(events[name] == ["registered", "overdue", "warning", "emergency"] for name in names)

    desk = Coordinator()
    due = time.monotonic()
    assert desk.register("ann", 2) == "ok"
    assert desk.register("bo", 2) == "error full"
    expect_steps(watcher, "ann", due, 2)
    assert len(desk.ask("history")) == 4 * MAX_CLIMBERS + 1

# That server was killed. The next has every climber, in the stage that they had reached.
with server() as process:
    watcher = Coordinator()
    standings = watcher.ask("watch")[:-1]
    assert [line.split()[1:3] for line in standings] == [[n, "emergency"] for n in names + ["ann"]]
    process.terminate()
    assert process.wait(10) == 0

#!/usr/bin/env -S python3 -B
"""A watcher who falls so far behind that announcements are lost is told where everyone stands.
Run it in an empty folder, with PROGRAM and PORT set."""
import os
import sys

sys.path.insert(0, os.path.join(os.path.dirname(__file__), "..", "test"))
from harness import Coordinator, longest_names, server, share_out


def churn(desk, team):
    [name] = team
    for _ in range(2_000):
        assert desk.register(name, 3600) == "ok" and desk.ask(f"remove {name}") == ["ok"]


with server():
    desk, watcher = Coordinator(), Coordinator()
    watcher.ask("watch")
    assert desk.register("ann", 1) == "ok"
    share_out(longest_names(50), churn, team_size=1)

    while not watcher.next_line().startswith("lost "):
        pass
    assert watcher.next_line().startswith("climber ann emergency ")
    assert watcher.next_line() == "ok"
    assert desk.ask("remove ann") == ["ok"]
    assert watcher.next_event()[:2] == ("ann", "removed")

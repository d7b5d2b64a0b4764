#!/usr/bin/env -S python3 -B
"""The most climbers, with the longest names, all take the longest rest. That outlasts a crash, and
then each is woken."""
import time

from harness import (
    MAX_CLIMBERS, Coordinator, call, expect_steps, longest_names, rest, server, share_out, signed,
)

DAY = 86_400
names = longest_names(MAX_CLIMBERS - 1)
nonces = {}


def for_everyone(work):
    started = time.monotonic()
    share_out(names, work)
    print(f"{work.__name__}: {time.monotonic() - started:.1f} s")


def lie_down(desk, team):
    for name in team:
        assert desk.register(name, 3600) == "ok" and desk.ask(f"allow {name} {DAY}") == ["ok"]
        nonces[name] = rest(name, 2**32 - 1, granted=DAY)


def get_up(desk, team):
    for name in team:
        assert call(signed(b"R", nonces[name], name, 0)) == signed(b"G", nonces[name], name, DAY)
        assert desk.ask(f"wake {name}") == ["ok"]


with server():
    for_everyone(lie_down)
    standings = Coordinator().ask("status")
    assert [line.split()[1:3] for line in standings[:-1]] == [[name, "resting"] for name in names]

with server():
    desk, watcher = Coordinator(), Coordinator()
    assert watcher.ask("watch") == standings
    assert sorted(line.split()[1:3] for line in desk.ask("history")[:-1]) == [
        [name, "resting"] for name in names
    ]

    for_everyone(get_up)
    assert sorted(watcher.next_event()[:2] for _ in names) == [(n, "rest_over") for n in names]

    # A rest that runs out is followed by each step, on time.
    registered = time.monotonic()
    assert desk.register("ann", 3) == "ok" and desk.ask("allow ann 60") == ["ok"]
    rest("ann", 4, granted=4)
    while watcher.next_event()[1] != "rest_over":
        pass
    expect_steps(watcher, "ann", registered + 4, 3)

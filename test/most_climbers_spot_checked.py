#!/usr/bin/env -S python3 -B
"""A spot check is ordered on the most climbers, with the longest names and interval. Each device
gets its challenge without asking, and every spot check outlasts a crash."""
import datetime
import time

from harness import (
    ADDRESS, MAX_CLIMBERS, Coordinator, fetch_nonce, longest_names, name_in, new_device, nonce_in,
    server, share_out, signed,
)

YEAR = 31_536_000
names = longest_names(MAX_CLIMBERS)


def spot_check_team(desk, team):
    """A team's devices share an address. Returns how long the last challenge took to come."""
    answered = {}
    with new_device() as device:
        device.connect(ADDRESS)
        for name in team:
            assert desk.register(name, YEAR) == "ok"
            nonce = answered[name] = fetch_nonce(device, name)

            # Unlike a plain answer, this has a reply to show that it counted.
            device.send(signed(b"R", nonce, name, 0))
            assert device.recv(128) == signed(b"G", nonce, name, 0)

        for name in team:
            assert desk.ask(f"check {name}") == ["ok"]
        ordered = time.monotonic()
        for _ in team:
            challenge = device.recv(128)
            nonce, name = nonce_in(challenge), name_in(challenge)
            assert challenge == signed(b"C", nonce, name) and nonce != answered.pop(name)
        return time.monotonic() - ordered


with server():
    started = time.time()
    longest_wait = max(share_out(names, spot_check_team, team_size=40))
    print(f"{time.time() - started:.1f} s, and the longest wait was {longest_wait * 1000:.0f} ms")
    assert longest_wait < 1

    desk = Coordinator()
    assert len(desk.ask("history")) == MAX_CLIMBERS + 1
    standings = desk.ask("status")
    assert [line.split()[1:3] for line in standings[:-1]] == [[name, "ok"] for name in names]
    for line in standings[:-1]:
        emergency_at = datetime.datetime.strptime(line.split()[4], "%Y-%m-%dT%H:%M:%S%z")
        assert started - 1 <= emergency_at.timestamp() - 2.5 * YEAR <= time.time()

with server():
    assert Coordinator().ask("status") == standings

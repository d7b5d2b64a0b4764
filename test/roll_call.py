#!/usr/bin/env -S python3 -B
"""A spot check is ordered on the most climbers, with the longest names and interval. Each device gets
its challenge without asking, and every spot check outlasts a crash."""
import concurrent.futures
import datetime
import socket
import time

from harness import ADDRESS, Coordinator, server, signed

MAX_CLIMBERS, YEAR, TEAM_SIZE = 10_000, 31_536_000, 40
names = [f"{number:032}" for number in range(MAX_CLIMBERS)]


def spot_check_team(team):
    """A team's devices share an address. Returns how long the last challenge took to come."""
    desk, answered = Coordinator(), {}
    with socket.socket(type=socket.SOCK_DGRAM) as device:
        device.settimeout(10)
        device.connect(ADDRESS)
        for name in team:
            assert desk.register(name, YEAR) == "ok"
            device.send(signed(b"H", bytes(16), name))
            nonce = answered[name] = device.recv(128)[5:21]

            # Unlike a plain answer, this has a reply to show that it counted.
            device.send(signed(b"R", nonce, name, 0))
            assert device.recv(128) == signed(b"G", nonce, name, 0)

        for name in team:
            assert desk.ask(f"check {name}") == ["ok"]
        ordered = time.monotonic()
        for _ in team:
            challenge = device.recv(128)
            nonce, name = challenge[5:21], challenge[21:-32].decode()
            assert challenge == signed(b"C", nonce, name) and nonce != answered.pop(name)
        return time.monotonic() - ordered


with server():
    started = time.time()
    teams = [names[at : at + TEAM_SIZE] for at in range(0, MAX_CLIMBERS, TEAM_SIZE)]
    with concurrent.futures.ThreadPoolExecutor(50) as pool:
        longest_wait = max(pool.map(spot_check_team, teams))
    print(f"{time.time() - started:.1f} s, and the longest wait was {longest_wait * 1000:.0f} ms")
    assert longest_wait < 1

    desk = Coordinator()
    assert len(desk.ask("history")) == MAX_CLIMBERS + 1
    standings = desk.ask("status")
    assert [line.split()[1:3] for line in standings[:-1]] == [[name, "ok"] for name in names]
    for line in standings[:-1]:
        emergency_at = datetime.datetime.strptime(line.split()[4], "%Y-%m-%dT%H:%M:%S%z")
        assert started - 1 <= emergency_at.timestamp() - 2.5 * YEAR <= time.time()

with server():
    assert Coordinator().ask("status") == standings

#!/usr/bin/env -S python3 -B
"""Each step is announced on time while other processes flood the server with junk and replays."""
import multiprocessing
import os
import socket
import time

from harness import ADDRESS, Coordinator, check_in, expect_steps, hello, rest, server, signed

INTERVAL = 2


def flood(datagrams):
    end = time.monotonic() + 4 * INTERVAL
    with socket.socket(type=socket.SOCK_DGRAM) as attacker:
        while time.monotonic() < end:
            for datagram in datagrams * 100:
                attacker.sendto(datagram, ADDRESS)


with server() as process:
    desk, watcher = Coordinator(), Coordinator()
    assert desk.register("bo", 60) == "ok" and desk.ask("allow bo 3600") == ["ok"]
    first = rest("bo", 600, granted=600)
    assert desk.ask("wake bo") == ["ok"]
    second = rest("bo", 600, granted=600)
    resting = desk.ask("status")[0]
    watcher.ask("watch")
    registered = time.monotonic()
    assert desk.register("ann", INTERVAL) == "ok"
    answer = check_in("ann")

    replays = [answer, hello("ann"), signed(b"W", first, "bo")]
    replays += [signed(b"R", nonce, "bo", 3600) for nonce in (first, second)]
    junk = [b"", os.urandom(56), answer[:-1], answer[:-32] + bytes(32), os.urandom(65_507)]
    attackers = [
        multiprocessing.Process(target=flood, args=[datagrams])
        for datagrams in (replays, replays, junk)
    ]
    for attacker in attackers:
        attacker.start()
    expect_steps(watcher, "ann", registered + INTERVAL, INTERVAL)
    for attacker in attackers:
        attacker.join()

    time.sleep(0.5)  # The server reads what's left of the flood.
    check_in("ann")
    assert watcher.next_event()[:2] == ("ann", "recovered")
    assert desk.ask("status")[1] == resting
    process.terminate()
    assert process.wait(10) == 0

#!/usr/bin/env -S python3 -B
"""No datagram holds up an alarm, or raises a false one, while the log hangs.

A scene can't show this, since the runtime's own warnings don't go through the simulated log.
"""
import socket
import time

from harness import ADDRESS, Coordinator, answering, expect_steps, server, stalled

INTERVAL = 4

with open("log", "w") as log, server(log) as process:
    desk, watcher = Coordinator(), Coordinator()
    watcher.ask("watch")
    with answering(desk, "nia", INTERVAL), socket.socket(type=socket.SOCK_DGRAM) as stranger:
        with stalled(process, "write,writev", ["log"]):
            due = time.monotonic()
            assert desk.register("oli", INTERVAL) == "ok"
            for size in [0, 89, 90, 1_200, 65_507]:
                stranger.sendto(bytes(size), ADDRESS)
            expect_steps(watcher, "oli", due, INTERVAL)
            time.sleep(1)
            stages = [line.split()[1:3] for line in desk.ask("status")[:-1]]
            assert stages == [["nia", "ok"], ["oli", "emergency"]], stages

        time.sleep(INTERVAL)  # Nia has another check after the log comes back.

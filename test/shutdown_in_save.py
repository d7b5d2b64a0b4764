#!/usr/bin/env -S python3 -B
"""A shutdown that comes during a slow save also saves what has changed since that began.

A scene can't show this, since nothing changes there while a sync is slow.
"""
import time

from harness import Coordinator, check_in, server, stalled

NAMES = ["ann", "bo"]

with server() as process:
    desk = Coordinator()
    for name in NAMES:
        assert desk.register(name, 3600) == "ok"
    with stalled(process, "fsync,fdatasync", ["data/*"], seconds=2):
        for name in NAMES:
            check_in(name)
            time.sleep(0.3)
        standings = desk.ask("status")
        process.terminate()
        assert process.wait(15) == 0

with server():
    assert Coordinator().ask("status") == standings

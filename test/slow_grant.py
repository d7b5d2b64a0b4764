#!/usr/bin/env -S python3 -B
"""A grant waits for the sync that holds it, and not for one that was already under way.

A scene can't show this, since nothing changes there while a sync is slow.
"""
import time

from harness import Coordinator, check_in, rest, server, stalled

SYNC_SECONDS = 2

with server() as process:
    desk = Coordinator()
    for name in ["ann", "bo"]:
        assert desk.register(name, 3600) == "ok"
    assert desk.ask("allow ann 7200") == ["ok"]
    with stalled(process, "fsync,fdatasync", ["data/*"], seconds=SYNC_SECONDS):
        check_in("bo")
        time.sleep(1)
        asked = time.monotonic()
        rest("ann", 7200, granted=7200)
        assert time.monotonic() - asked >= SYNC_SECONDS
        process.kill()

with server():
    assert Coordinator().ask("status")[0].startswith("climber ann resting ")

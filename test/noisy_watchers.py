#!/usr/bin/env -S python3 -B
"""Watchers who send without pause delay no step and cause no false alarm, and hear each step too.

A scene can't show this, since work takes no time there.
"""
import concurrent.futures
import random
import selectors
import shutil
import time

from harness import Coordinator, answering, expect_steps, server

INTERVAL = 4


class NoisyWatcher(Coordinator):
    def __init__(self):
        self.reminders = []
        super().__init__()

    def next_line(self):
        while (line := super().next_line()) == "error watching":
            self.reminders.append(time.monotonic())
        return line


def keep_sending(watchers, noises, until):
    with selectors.DefaultSelector() as selector:
        for watcher, noise in zip(watchers, noises):
            selector.register(watcher.socket, selectors.EVENT_WRITE, noise)
        while time.monotonic() < until:
            for ready, _ in selector.select(timeout=0.1):
                ready.fileobj.send(ready.data)


def check_steps(noises):
    """Each noise is sent over and over by a watcher of its own, for three of uma's intervals."""
    desk, quiet, noisy = Coordinator(), Coordinator(), [NoisyWatcher() for _ in noises]
    for watcher in [quiet, *noisy]:
        watcher.ask("watch")

    with answering(desk, "tia", 1), concurrent.futures.ThreadPoolExecutor(len(noisy) + 1) as pool:
        due = time.monotonic()
        assert desk.register("uma", INTERVAL) == "ok"
        jobs = [pool.submit(expect_steps, watcher, "uma", due, INTERVAL) for watcher in noisy]
        jobs.append(pool.submit(keep_sending, noisy, noises, until=due + 3 * INTERVAL))
        expect_steps(quiet, "uma", due, INTERVAL)

        asked = time.monotonic()
        assert Coordinator().ask("status")[1].startswith("climber uma emergency ")
        assert time.monotonic() - asked < 1, "a new coordinator was kept waiting"
        for job in jobs:
            job.result()

    # Two lines can be read closer together than they were sent, so each is timed from the start.
    for watcher in noisy:
        times = [heard - due for heard in watcher.reminders]
        assert len(times) >= 2 * INTERVAL and all(at >= n for n, at in enumerate(times)), times


def draw_noises(count):
    """Mixes of all sorts of things, in writes so large that the server never catches up."""
    rng = random.Random(1)
    pieces = [b"\n", b"\0", b"status\n", b"watch\n", b"remove uma\r\n", rng.randbytes(9)]
    return [b"".join(rng.choices(pieces, k=2)) * 200_000 for _ in range(count)]


for noises in [[b"y\n" * 500_000] * 10, [b"y" * 1_000_000] * 10, draw_noises(100)]:
    with server():
        check_steps(noises)
    shutil.rmtree("data")

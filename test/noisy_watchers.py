#!/usr/bin/env -S python3 -B
"""Watchers who send without pause delay no step and cause no false alarm, and hear each step too.

A scene can't show this, since work takes no time there.
"""
import concurrent.futures
import contextlib
import socket
import time

from harness import Coordinator, answering, expect_steps, server


def keep_sending(watcher, noise):
    with contextlib.suppress(OSError):
        while True:
            watcher.socket.sendall(noise)


def check_steps(noises, interval):
    """Each noise is sent over and over by a watcher of its own, for three of uma's intervals."""
    desk, quiet, noisy = Coordinator(), Coordinator(), [Coordinator() for _ in noises]
    for watcher in [quiet, *noisy]:
        watcher.ask("watch")

    with answering(desk, "tia", 1), concurrent.futures.ThreadPoolExecutor(2 * len(noisy)) as pool:
        due = time.monotonic()
        assert desk.register("uma", interval) == "ok"
        try:
            listeners = [pool.submit(expect_steps, each, "uma", due, interval) for each in noisy]
            for watcher, noise in zip(noisy, noises):
                pool.submit(keep_sending, watcher, noise)
            expect_steps(quiet, "uma", due, interval)
            for listener in listeners:
                listener.result()
            time.sleep(interval / 2)
        finally:
            for watcher in noisy:
                watcher.socket.shutdown(socket.SHUT_RDWR)

    for name in ["tia", "uma"]:
        assert desk.ask(f"remove {name}") == ["ok"]


with server():
    for noise in [b"y\n", b"yy"]:
        check_steps([noise * 500_000] * 10, interval=4)

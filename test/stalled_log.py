#!/usr/bin/env -S python3 -B
"""Alarms and saves go on while the log hangs, and a stranger makes the listener write to it."""
import socket
import time

from harness import ADDRESS, SECRET, Coordinator, expect_steps, server, stalled

INTERVAL = 4

with open("log", "w") as log, server(log) as process:
    desk, watcher = Coordinator(), Coordinator()
    assert desk.register("bo", 3600) == "ok"  # A new store's first save waits for a line of its own.
    watcher.ask("watch")
    with stalled(process, "write,writev", ["log"]):
        due = time.monotonic()
        desk.socket.sendall(f"register ann {INTERVAL} {SECRET.hex()}\n".encode())
        with socket.create_connection(ADDRESS) as stranger:
            stranger.sendall(b"GET / HTTP/1.1\r\n\r\n")
            expect_steps(watcher, "ann", due, INTERVAL)
        assert desk.next_line() == "ok"

    process.terminate()
    assert process.wait(10) == 0

with open("log") as log:
    logged = log.read()
for words in ["started with HTTP", "climber ann: emergency"]:
    assert words in logged, logged

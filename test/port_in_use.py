#!/usr/bin/env -S python3 -B
"""A server that can't have one of its ports exits with 1, and the reason reaches its log."""
import socket

from harness import ADDRESS, start

for kind in [socket.SOCK_STREAM, socket.SOCK_DGRAM]:
    with socket.socket(type=kind) as rival, open("log", "w+") as log:
        rival.bind(ADDRESS)
        assert start(log).wait(10) == 1
        log.seek(0)
        assert "in use" in (logged := log.read()), logged

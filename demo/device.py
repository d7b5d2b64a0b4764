#!/usr/bin/env python3
"""A device that answers every challenge until it's stopped.

    SECRET=HEX demo/device.py HOST PORT NAME INTERVAL
"""
import contextlib
import hmac
import os
import select
import socket
import sys
import time

host, port, name, interval = sys.argv[1:]
secret = bytes.fromhex(os.environ["SECRET"])


def signed(kind, nonce):
    body = b"CCM1" + kind + nonce + name.encode()
    return body + hmac.digest(secret, body, "sha256")


link = socket.socket(type=socket.SOCK_DGRAM)
link.connect((host, int(port)))
next_hello = time.monotonic()
while True:
    with contextlib.suppress(OSError):  # The server or the network may be down for a while.
        if time.monotonic() >= next_hello:
            next_hello = time.monotonic() + int(interval) / 4
            link.send(signed(b"H", bytes(16)))

        if select.select([link], [], [], max(next_hello - time.monotonic(), 0))[0]:
            packet = link.recv(128)
            nonce = packet[5:21]
            if hmac.compare_digest(packet, signed(b"C", nonce)):
                link.send(signed(b"A", nonce))

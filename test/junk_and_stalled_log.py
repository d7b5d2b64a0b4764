#!/usr/bin/env -S python3 -B
"""No datagram holds up an alarm, or raises a false one, while the log hangs.

A scene can't show this, since the runtime's own warnings don't go through the simulated log.
"""
import random
import socket
import threading
import time

from harness import ADDRESS, Coordinator, answering, expect_steps, server, signed, stalled

INTERVAL = 4
MAX_SIZE = 65_507


def draw_junk():
    """Yields each kind of packet, whole and damaged, and then datagrams of many sizes."""
    rng = random.Random(1)
    packets = [
        signed(bytes([kind]), rng.randbytes(16), name, seconds)
        for kind in b"HCARGW?"
        for name in ["", "oli", "Oli", "z" * 32, "z" * 33]
        for seconds in [None, 60]
    ]
    for packet in packets:
        at = rng.randrange(len(packet))
        yield packet
        yield packet[:at] + rng.randbytes(1) + packet[at + 1 :]

    for size in [*range(200), *rng.sample(range(MAX_SIZE), 200), MAX_SIZE]:
        yield rng.randbytes(size)
        yield (rng.choice(packets) + b"z" * size)[:size]


def send_junk(stranger):
    for datagram in draw_junk():
        stranger.sendto(datagram, ADDRESS)
        time.sleep(0.002)  # In a burst, the system would drop most before they're read.


with open("log", "w") as log, server(log) as process:
    desk, watcher = Coordinator(), Coordinator()
    watcher.ask("watch")
    with answering(desk, "nia", INTERVAL), socket.socket(type=socket.SOCK_DGRAM) as stranger:
        with stalled(process, "write,writev", ["log"]):
            due = time.monotonic()
            assert desk.register("oli", INTERVAL) == "ok"
            for size in [0, 89, 90, 1_200, MAX_SIZE]:
                stranger.sendto(bytes(size), ADDRESS)
            sender = threading.Thread(target=send_junk, args=[stranger])
            sender.start()
            expect_steps(watcher, "oli", due, INTERVAL)
            sender.join()
            time.sleep(1)
            stages = [line.split()[1:3] for line in desk.ask("status")[:-1]]
            assert stages == [["nia", "ok"], ["oli", "emergency"]], stages

        time.sleep(INTERVAL)  # Nia has another check after the log comes back.

#!/usr/bin/env -S python3 -B
"""A server that's told to stop doesn't linger, watching nobody, because a disk hangs."""
import time

from harness import Coordinator, server, stalled


def has_exited(process):
    """It can't be waited for until strace lets go of the thread that hangs."""
    with open(f"/proc/{process.pid}/status") as status:
        return "(zombie)" in status.read()


def check_shutdown(calls, files):
    with open("log", "w") as log, server(log) as process:
        desk = Coordinator()
        assert desk.register("ann", 3600) == "ok"
        with stalled(process, calls, files):
            desk.socket.sendall(b"remove ann\n")  # This has to be saved and logged.
            time.sleep(0.5)
            process.terminate()
            deadline = time.monotonic() + 20
            while not has_exited(process):
                assert time.monotonic() < deadline, f"it's still there, with {calls} on {files}"
                time.sleep(0.1)

        assert process.wait(10) == 1


check_shutdown("fsync,fdatasync", ["data/*"])
check_shutdown("write,writev,pwrite64,pwritev", ["data/*"])
check_shutdown("write,writev", ["log"])

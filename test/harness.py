"""Starts the built server for a script, and plays its coordinators and devices."""
import concurrent.futures
import contextlib
import glob
import hmac
import os
import shutil
import socket
import subprocess
import sys
import threading
import time

PORT = int(os.environ["PORT"])
ADDRESS = ("127.0.0.1", PORT)
TOKEN = os.urandom(16).hex()
SECRET = os.urandom(64)
MAX_CLIMBERS = 10_000

# In a datagram, the nonce follows "CCM1" and the kind, and the code comes last.
NONCE = slice(5, 21)
CODE_SIZE = 32


def start(log):
    address = f"127.0.0.1:{PORT}"
    return subprocess.Popen(
        [os.environ["PROGRAM"], "--devices", address, "--coordinator", address],
        env={**os.environ, "TOKENS": f"base:{TOKEN}", "DATA": "data"},
        stdout=subprocess.PIPE,
        stderr=log,
    )


@contextlib.contextmanager
def server(log=subprocess.DEVNULL):
    process = start(log)
    try:
        assert process.stdout.readline().startswith(b"listening"), "the server didn't start"
        yield process
    finally:
        process.kill()
        process.wait()


class Coordinator:
    def __init__(self):
        self.socket = socket.create_connection(ADDRESS, timeout=30)
        self.lines = self.socket.makefile()
        assert self.ask(f"login {TOKEN}") == ["ok"]

    def ask(self, command):
        self.socket.sendall(f"{command}\n".encode())
        reply = [self.next_line()]
        while reply[-1].split()[0] not in ("ok", "unsaved", "error"):
            reply.append(self.next_line())
        return reply

    def next_line(self):
        line = self.lines.readline()
        assert line, "the server closed the connection"
        return line.strip()

    def register(self, name, interval):
        return self.ask(f"register {name} {interval} {SECRET.hex()}")[0]

    def next_event(self):
        """Returns a name, what happened, and when that was heard."""
        while (line := self.next_line()) == "alive":
            pass
        word, name, event, *_ = line.split()
        assert word == "event", line
        return name, event, time.monotonic()


def longest_names(count):
    """Returns that many names of the greatest length, in sorted order."""
    return [f"{number:032}" for number in range(count)]


def share_out(names, work, team_size=MAX_CLIMBERS // 50):
    """Splits the names into teams, and returns `work(desk, team)` for each. Every team has a
    coordinator of its own, and 50 of them work at once."""
    teams = [names[at : at + team_size] for at in range(0, len(names), team_size)]
    with concurrent.futures.ThreadPoolExecutor(50) as pool:
        return list(pool.map(lambda team: work(Coordinator(), team), teams))


def signed(kind, nonce, name, seconds=None):
    length = b"" if seconds is None else seconds.to_bytes(4, "big")
    body = b"CCM1" + kind + nonce + length + name.encode()
    return body + hmac.digest(SECRET, body, "sha256")


def hello(name):
    return signed(b"H", bytes(16), name)


def nonce_in(packet):
    return packet[NONCE]


def name_in(challenge):
    return challenge[NONCE.stop : -CODE_SIZE].decode()


def fetch_nonce(device, name):
    """Sends a hello from this socket, and returns the nonce of the challenge that comes back."""
    device.sendto(hello(name), ADDRESS)
    challenge = device.recv(128)
    assert challenge == signed(b"C", nonce_in(challenge), name)
    return nonce_in(challenge)


def new_device(timeout=10):
    device = socket.socket(type=socket.SOCK_DGRAM)
    device.settimeout(timeout)
    return device


def call(datagram):
    """Sends a datagram from a new address, and returns the reply."""
    with new_device() as device:
        device.sendto(datagram, ADDRESS)
        return device.recv(128)


def rest(name, wanted, granted):
    """Asks for a rest, waits for the grant, and returns the nonce."""
    with new_device() as device:
        nonce = fetch_nonce(device, name)
    assert call(signed(b"R", nonce, name, wanted)) == signed(b"G", nonce, name, granted)
    return nonce


def check_in(name):
    """Answers the climber's current challenge, and returns the answer."""
    with new_device() as device:
        answer = signed(b"A", fetch_nonce(device, name), name)
        device.sendto(answer, ADDRESS)
        return answer


@contextlib.contextmanager
def answering(desk, name, interval):
    """Registers a climber whose device answers every challenge at once, and checks at the end that
    no alarm was raised about them."""
    done = threading.Event()

    def keep_answering():
        with new_device(timeout=interval / 4) as device:
            while not done.is_set():
                with contextlib.suppress(socket.timeout):
                    device.sendto(signed(b"A", fetch_nonce(device, name), name), ADDRESS)

    thread = threading.Thread(target=keep_answering)
    thread.start()
    try:
        assert desk.register(name, interval) == "ok"
        yield
        events = [line.split()[2] for line in desk.ask("history") if f" {name} " in line]
        assert events == ["registered"], events
    finally:
        done.set()
        thread.join()


def expect_steps(watcher, name, due, interval):
    """Checks that each step is heard on time, counting from just before the check fell due."""
    for missed, step in enumerate(["overdue", "warning", "emergency"]):
        while (heard := watcher.next_event())[0] != name or heard[1] == "registered":
            pass
        lateness = heard[2] - (due + (missed + 0.5) * interval)
        print(f"{step}: {lateness * 1000:.0f} ms late")
        assert heard[1] == step and -0.01 < lateness < 1, (heard, lateness)


@contextlib.contextmanager
def stalled(process, calls, files=("data/*", "log"), seconds=600):
    """Makes these system calls hang on the server's files, or skips the script."""
    paths = [f"-P{os.path.abspath(path)}" for pattern in files for path in glob.glob(pattern)]
    command = ["strace", "-fqq", "-otrace", *paths, f"-einject={calls}:delay_enter={seconds}s"]
    tracer = shutil.which("strace") and subprocess.Popen([*command, f"-p{process.pid}"])
    time.sleep(1)
    if not tracer or tracer.poll() is not None:
        with open(os.environ["SKIP_FILE"], "w") as reason:
            reason.write("strace can't attach to the server here")
        sys.exit(0)

    try:
        yield
    finally:
        tracer.kill()
        tracer.wait()


def check_alarms_while_stalled(calls, interval):
    with open("log", "w") as log, server(log) as process:
        desk, watcher = Coordinator(), Coordinator()
        assert desk.register("bo", 3600) == "ok"
        watcher.ask("watch")
        with stalled(process, calls):
            due = time.monotonic()
            assert desk.register("ann", interval) == "unsaved"
            expect_steps(watcher, "ann", due, interval)
            check_in("ann")
            assert watcher.next_event()[:2] == ("ann", "recovered")

# What the scripts share. Each starts in an empty folder, with the program in PROGRAM and a free
# port in PORT.
import itertools
import os
import re
import select
import shutil
import signal
import socket
import struct
import subprocess
import time
from contextlib import contextmanager
from pathlib import Path

PORT = int(os.environ["PORT"])
MAX_CHANNELS, MAX_SAMPLES, MAX_TIME, MAX_MILLIONTHS = 8192, 100_000, 10**15, 10**18
MAX_LINE = 256 << 10
ONES = " 1" * MAX_CHANNELS
WIDEST = " -999999999999.999999" * MAX_CHANNELS
DATA = Path("data")
IS_SLOW = "SLOW" in os.environ  # slow/run.sh sets this, for the checks that take minutes.


class Client:
    def __init__(self):
        self.socket = socket.create_connection(("127.0.0.1", PORT), timeout=60)
        self.replies = self.socket.makefile()

    def __enter__(self):
        return self

    def __exit__(self, *_):
        self.close()

    def close(self):
        self.replies.close()
        self.socket.close()

    # Makes `close` reset the connection.
    def reset_on_close(self):
        self.socket.setsockopt(socket.SOL_SOCKET, socket.SO_LINGER, struct.pack("ii", 1, 0))

    def send(self, *lines):
        self.socket.sendall("".join(line + "\n" for line in lines).encode())

    def receive(self):
        return self.replies.readline().rstrip("\n")

    def ask(self, line):
        self.send(line)
        return self.receive()

    def expect(self, line, wanted):
        reply = self.ask(line)
        assert reply == wanted, f"{line[:60]}: {reply[:100]}"

    # Returns the replies. The lines go in batches, so that neither side waits for the other to read.
    def ask_all(self, lines):
        lines, replies = iter(lines), []
        while batch := list(itertools.islice(lines, 500)):
            self.send(*batch)
            replies += [self.receive() for _ in batch]
        return replies

    def has_reply(self):
        return bool(select.select([self.socket], [], [], 0)[0])


def command(port=PORT, has_data=True):
    data = ["--data", DATA] if has_data else []
    return [os.environ["PROGRAM"], "--listen", f"127.0.0.1:{port}", *data]


class NoStart(Exception):
    """The server exited with this code, and never said that it was listening."""


# Yields the process and a client, and then kills the process.
@contextmanager
def server(memory="1G", is_new=False, has_data=True, log=None, while_loading=lambda process: None):
    if is_new:
        shutil.rmtree(DATA, ignore_errors=True)
    environment = {**os.environ, "STET_MEMORY": memory}
    with open("log", "w" if is_new else "a") as file:
        process = subprocess.Popen(
            command(has_data=has_data), env=environment, stdout=subprocess.PIPE, stderr=log or file
        )
    try:
        while_loading(process)
        if not (line := process.stdout.readline()):
            raise NoStart(process.wait())
        assert line.startswith(b"listening on")
        with Client() as client:
            yield process, client
    finally:
        process.kill()
        process.wait()


def stop(process, by=signal.SIGTERM):
    process.send_signal(by)
    assert process.wait(30) == 0


# Yields a client of a new server that has no folder, which then has to stop cleanly.
@contextmanager
def server_without_data(memory):
    with server(memory, is_new=True, has_data=False) as (process, client):
        yield client
        stop(process)


def peak_memory(process):
    status = Path(f"/proc/{process.pid}/status").read_text()
    return int(status.split("VmHWM:")[1].split()[0]) << 10


def count_logged(text):
    with open("log") as log:
        return sum(text in line for line in log)


# Returns how many of the lines were taken before the server was full. Their replies have to match
# the pattern `wanted`. Unless `at_once` is 1, some later lines are sent too, and may be taken.
def fill(client, line_for, wanted=r"OK( \d+)?", at_once=100):
    for taken in itertools.count(0, at_once):
        replies = client.ask_all(line_for(n) for n in range(taken, taken + at_once))
        for n, reply in enumerate(replies):
            if not re.fullmatch(wanted, reply):
                assert reply.startswith("ERR server_full "), reply
                return taken + n


# Returns how many samples the new run r took before the server was full.
def fill_with_samples(client):
    client.expect(f"OPEN r {MAX_CHANNELS}", "OK")
    client.expect(f"BLANK r 0{ONES}", "OK 0")
    return fill(client, lambda n: f"SAMPLE r s{n} {n + 1}{ONES}", "OK", at_once=1)


# Asks for these samples of the run r, whose s0 has to be held. Returns once the server has either
# answered the first request or begun to wait.
def ask_with_long_waits(script, samples, bystander):
    script.send("RESULT r s0 0", *(f"RESULT r s{sample} 3600000" for sample in samples))
    reply = script.socket.recv(len("PENDING\n"), socket.MSG_WAITALL)
    assert reply == b"PENDING\n", reply
    for _ in range(3):  # Requests are taken in order, so these come after the script's.
        bystander.expect("RESULT r s0 0", "PENDING")


def run_checks(*checks):
    for check in checks:
        began = time.monotonic()
        check()
        print(f"{check.__name__}: {time.monotonic() - began:.1f} s")

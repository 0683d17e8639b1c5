#!/usr/bin/env python3
# Checks that closing the built server's terminal changes nothing. A simulation has no terminal.
import fcntl
import os
import random
import signal
import subprocess
import termios
import time
from contextlib import contextmanager

from harness import Client, ask_with_long_waits, command, count_logged, run_checks, stop


# Yields the process and its terminal. Closing that hangs up on it, as closing a window does.
@contextmanager
def server_in_terminal(log_to="file"):
    outer, inner = os.openpty()
    with open("log", "w") as log:
        process = subprocess.Popen(
            command(has_data=False),
            stdin=inner,
            stdout=inner,
            stderr={"file": log, "terminal": inner, "pipe": subprocess.PIPE}[log_to],
            start_new_session=True,
            preexec_fn=lambda: fcntl.ioctl(0, termios.TIOCSCTTY, 0),
        )
    os.close(inner)
    try:
        with open(outer, "rb") as terminal:
            assert terminal.readline().startswith(b"listening on")
            yield process, terminal
    finally:
        process.kill()


def hang_up(process, terminal):
    terminal.close()
    if process.stderr:
        process.stderr.close()  # A reader such as tee ends with the terminal.
    process.send_signal(signal.SIGHUP)


def closing_the_terminal_loses_no_sample():
    with server_in_terminal() as (process, terminal), Client() as client, Client() as script:
        client.expect("OPEN r 1", "OK")
        client.expect("BLANK r 0 2", "OK 0")
        client.expect("SAMPLE r a 5 10", "OK")
        script.send("RESULT r a")
        terminal.close()
        process.send_signal(signal.SIGHUP)
        time.sleep(1)
        assert process.poll() is None, f"the server ended with {process.returncode}"

        client.expect("BLANK r 10 4", "OK 1")
        assert script.receive() == "CORRECTED 0 10 7"
        with Client() as newcomer:
            newcomer.expect("SAMPLE r b 15 9", "OK")
        stop(process)
    assert count_logged('sample="a"') == count_logged('info: corrected run="r" sample="a"') == 1
    assert count_logged('sample="b"') == count_logged('warn: unbracketed run="r" sample="b"') == 1


def no_hang_up_changes_anything_wherever_the_log_goes():
    for seed in range(18):
        rng = random.Random(seed)
        log_to = ["file", "terminal", "pipe"][seed % 3]
        count = rng.choice([1, 20, 500])  # The log of 500 is more than a terminal holds.
        steps = [("OPEN r 1", "OK"), ("BLANK r 0 2", "OK 0")]
        steps += [(f"SAMPLE r s{n} {5 if n < count else 15} 9", "OK") for n in range(2 * count)]
        steps += [("BLANK r 10 2", f"OK {count}"), ("RESULT r s0", "CORRECTED 0 10 7")]
        moments = [rng.choice([0, rng.randrange(len(steps)), len(steps) - 1]) for _ in range(2)]
        with server_in_terminal(log_to) as (process, terminal):
            with Client() as client, Client() as script:
                for moment, (line, reply) in enumerate(steps):
                    if moment in moments:
                        hang_up(process, terminal)
                    client.expect(line, reply)
                    if line.startswith("SAMPLE r s0 "):
                        ask_with_long_waits(script, [0], client)
                assert script.receive() == "CORRECTED 0 10 7", seed
            with Client() as newcomer:
                newcomer.expect(f"RESULT r s{count} 0", "PENDING")

            process.send_signal(rng.choice([signal.SIGTERM, signal.SIGINT]))
            deadline = time.monotonic() + 30
            while process.poll() is None and time.monotonic() < deadline:
                hang_up(process, terminal)  # Nor may one cut the shutdown short.
                time.sleep(0.001)
            assert process.returncode == 0, seed
        if log_to == "file":
            assert count_logged("info: corrected ") == count_logged("warn: unbracketed ") == count


run_checks(
    closing_the_terminal_loses_no_sample,
    no_hang_up_changes_anything_wherever_the_log_goes,
)

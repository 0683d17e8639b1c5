#!/usr/bin/env python3
# Checks the built server for what a simulation can't show: real sockets and terminals, the largest
# sizes and a full memory.
import fcntl
import os
import random
import signal
import socket
import subprocess
import termios
import time
from concurrent.futures import ThreadPoolExecutor
from contextlib import ExitStack, contextmanager
from fractions import Fraction

from harness import MAX_CHANNELS, MAX_LINE, MAX_MILLIONTHS, MAX_SAMPLES, MAX_TIME, ONES
from harness import Client, command, count_logged, fill, fill_with_samples, run_checks
from harness import server_without_data, stop


# Yields the process and its terminal. Closing that hangs up on it, as closing a window does.
@contextmanager
def server_in_terminal(log_to="file"):
    outer, inner = os.openpty()
    with open("log", "w") as log:
        process = subprocess.Popen(
            command(has_data=False),
            stdin=inner,
            stdout=inner,
            stderr={"file": log, "terminal": inner, "pipe": subprocess.PIPE}[log_to],
            start_new_session=True,
            preexec_fn=lambda: fcntl.ioctl(0, termios.TIOCSCTTY, 0),
        )
    os.close(inner)
    try:
        with open(outer, "rb") as terminal:
            assert terminal.readline().startswith(b"listening on")
            yield process, terminal
    finally:
        process.kill()


def words(millionths):
    return " ".join(
        f"{'-' if n < 0 else ''}{abs(n) // 10**6}.{abs(n) % 10**6:06}" for n in millionths
    )


def widest_scans_match_exact_fractions():
    rng = random.Random(1)
    first, raw, last = (
        [sign * MAX_MILLIONTHS]
        + [rng.randint(-MAX_MILLIONTHS, MAX_MILLIONTHS) for _ in range(MAX_CHANNELS - 1)]
        for sign in (1, -1, 1)
    )
    times = [0, 1, MAX_TIME // 2, rng.randrange(MAX_TIME), MAX_TIME]
    with server_without_data("1G") as client:
        client.expect(f"OPEN r {MAX_CHANNELS}", "OK")
        client.expect(f"BLANK r 0 {words(first)}", "OK 0")
        for at in times:
            client.expect(f"SAMPLE r {at} {at} {words(raw)}", "OK")
        client.expect(f"BLANK r {MAX_TIME} {words(last)}", "OK 4")
        for at in times:
            share = Fraction(at, MAX_TIME)
            wanted = [r - round(a + (b - a) * share) for a, r, b in zip(first, raw, last)]
            reply = client.ask(f"RESULT r {at}").split()
            assert reply[0] == "CORRECTED"
            assert [Fraction(word) * 10**6 for word in reply[3:]] == wanted


# Ties, and numbers just beside them, are common here.
def random_number(rng):
    whole = "0" * rng.randrange(3) + str(rng.randrange(10 ** rng.randrange(13)))
    places = "".join(rng.choices(rng.choice(["0123456789", "09"]), k=6))
    rest = rng.choice(["", "5", "5000", "50001", "49999", str(rng.randrange(10**9))])
    digits = whole + (places + rest if rest else places[: rng.randrange(7)])
    point = rng.choice([len(whole), rng.randint(0, len(digits))])
    exponent = "" if point == len(whole) else f"{rng.choice('eE')}{len(whole) - point:+03}"
    return f"{rng.choice(['', '+', '-'])}{digits[:point]}.{digits[point:]}{exponent}"


def readings_are_rounded_as_exact_fractions_are():
    rng = random.Random(1)
    floats = [rng.uniform(-1, 1) * 10.0 ** rng.randint(-12, 12) for _ in range(MAX_CHANNELS)]
    scans = [[repr(x) for x in floats], [f"{x:.18e}" for x in floats]]
    scans += [[random_number(rng) for _ in range(MAX_CHANNELS)] for _ in range(10)]
    with server_without_data("1G") as client:
        for n, scan in enumerate(scans):
            client.expect(f"OPEN r{n} {MAX_CHANNELS}", "OK")
            client.expect(f"SAMPLE r{n} s 0 {' '.join(scan)}", "OK")
            client.expect(f"CLOSE r{n}", "OK 1")
            readings = client.ask(f"RESULT r{n} s").split()[1:]
            for sent, reading in zip(scan, readings, strict=True):
                assert Fraction(reading) == round(Fraction(sent), 6), (sent, reading)

        # The last byte of the longest line breaks a tie.
        client.expect("OPEN long 1", "OK")
        client.expect("BLANK long 0 0", "OK 0")
        client.expect("SAMPLE long s 0 0.0000005".ljust(MAX_LINE - 1, "0") + "1", "OK")
        client.expect("RESULT long s", "CORRECTED 0 0 0.000001")


def one_blank_releases_a_full_run_to_many_waiting_clients():
    with server_without_data("2G") as client, ExitStack() as clients:
        client.expect("OPEN r 32", "OK")
        client.expect("BLANK r 0" + " 0" * 32, "OK 0")
        lines = (f"SAMPLE r s{n} {n}" + " 7" * 32 for n in range(1, MAX_SAMPLES + 1))
        assert set(client.ask_all(lines)) == {"OK"}
        assert client.ask("SAMPLE r extra 1" + " 7" * 32).startswith("ERR run_full ")
        assert client.ask("SAMPLE r s1 1" + " 7" * 32).startswith("ERR sample_exists ")

        client.expect("WITHDRAW r 0", "OK")
        client.expect("BLANK r 0" + " 0" * 32, "OK 0")

        scripts = {n: clients.enter_context(Client()) for n in range(1, 201)}
        for n, script in scripts.items():
            script.send(f"RESULT r s{n} 60000")
            script.socket.shutdown(socket.SHUT_WR)  # A script that's piped into nc does this.
        client.expect("RESULT r s1 200", "PENDING")

        client.expect(f"BLANK r {MAX_SAMPLES}" + f" {MAX_SAMPLES}" * 32, f"OK {MAX_SAMPLES}")
        for n, script in scripts.items():
            assert script.receive() == f"CORRECTED 0 {MAX_SAMPLES}" + f" {7 - n}" * 32
    assert count_logged("info: corrected ") == MAX_SAMPLES


def a_full_server_still_corrects_what_it_holds():
    with server_without_data("128M") as client:
        held = fill_with_samples(client)
        assert held > 500, held
        assert client.ask(f"SAMPLE r s0 1{ONES}").startswith("ERR sample_exists ")
        assert client.ask(f"RESULT r s{held}").startswith("ERR no_such_sample ")

        client.expect(f"BLANK r 1000000{ONES}", f"OK {held}")
        fill(client, lambda n: f"BLANK r {1000001 + n}{ONES}", "OK 0", at_once=1)
        assert client.ask("OPEN q 1").startswith("ERR server_full ")
        client.expect("RESULT r s0", "CORRECTED 0 1000000" + " 0" * MAX_CHANNELS)

        client.expect("CLOSE r", "OK 0")
        client.expect("FORGET r", "OK")
        client.expect(f"OPEN q {MAX_CHANNELS}", "OK")
        client.expect(f"SAMPLE q s 1{ONES}", "OK")
    assert count_logged("warn: unbracketed ") == 1


def ask_on_many_connections(line, connections):
    def ask(_):
        with Client() as script:
            script.send(line)
            script.socket.shutdown(socket.SHUT_WR)
            return script.receive()

    with ThreadPoolExecutor(connections) as pool:
        return set(pool.map(ask, range(connections)))


def the_longest_list_is_whole_and_crowds_out_no_scan():
    names = [f"{n:064}" for n in range(MAX_SAMPLES)]
    listed = "LIST closed -" + "".join(f" {name}:unbracketed" for name in names)
    with server_without_data("96M") as client, ExitStack() as clients:
        client.expect("OPEN r 1", "OK")
        assert set(client.ask_all(f"SAMPLE r {name} 5 1" for name in names)) == {"OK"}
        client.expect("CLOSE r", f"OK {MAX_SAMPLES}")

        stalled = [clients.enter_context(Client()) for _ in range(20)]
        stalled[0].send("LIST r")
        client.expect("LIST r", listed)
        for script in stalled[1:]:
            script.send("LIST r")
        time.sleep(1)
        client.expect(f"OPEN wide {MAX_CHANNELS}", "OK")
        client.expect(f"SAMPLE wide s 1{ONES}", "OK")
        client.expect("LIST wide", "LIST open - s:held")
        clients.close()

        assert ask_on_many_connections("LIST r", 20) == {listed}
        fill(client, lambda n: f"BLANK wide {n}{ONES}")
        assert ask_on_many_connections("LIST r", 20) == {listed}


def a_server_that_is_full_of_runs_lists_them_all():
    with server_without_data("128M") as client:
        opened = fill(client, lambda n: f"OPEN {10**9 - n:064} 1")
        (reply,) = ask_on_many_connections("RUNS", 8)
        assert len(reply) > 16 << 20  # That's more than a connection's own memory.
        names = reply.split()[1:]
        assert names == sorted(set(names))
        assert names[-opened:] == [f"{10**9 - n:064}" for n in reversed(range(opened))]


# At these limits, the last OPEN makes the table of runs grow into the memory that's kept for blanks.
def blanks_do_not_then_take_the_memory_that_the_list_needs():
    for memory in ("92M", "110M"):
        with server_without_data(memory) as client:
            scans = [f"BLANK w 0{ONES}", f"SAMPLE w s 0{ONES}"]
            assert client.ask_all([f"OPEN w {MAX_CHANNELS}", *scans]) == ["OK", "OK 0", "OK"]
            opened = fill(client, lambda n: f"OPEN {n:064} 1")
            assert fill(client, lambda n: f"BLANK w {n + 1}{ONES}") > 0
            assert len(client.ask("RUNS").split()) > opened


def a_connection_with_no_room_is_told_so():
    with server_without_data("64M") as client, ExitStack() as clients:
        client.expect("OPEN r 1", "OK")
        for _ in range(200):
            reply = clients.enter_context(Client()).ask("RESULT r s")
            if not reply.startswith("ERR no_such_sample "):
                break
        assert reply.startswith("ERR busy "), reply
        client.expect("CLOSE r", "OK 0")


def scripts_that_gave_up_waiting_do_not_lock_out_the_blank():
    with server_without_data("64M") as client:  # This has room for 32 connections.
        client.expect("OPEN r 1", "OK")
        client.expect("BLANK r 0 2", "OK 0")
        client.expect("SAMPLE r s 50 100", "OK")
        for _ in range(40):
            with Client() as script:
                script.expect("RESULT r s 0", "PENDING")
                script.send("RESULT r s 3600000")
        with Client() as instrument:
            instrument.expect("BLANK r 100 6", "OK 1")
            instrument.expect("RESULT r s", "CORRECTED 0 100 96")


# Returns once the server has either answered the first of these requests or begun to wait.
def ask_with_long_waits(script, samples, bystander):
    script.send("RESULT r s0 0", *(f"RESULT r s{sample} 3600000" for sample in samples))
    reply = script.socket.recv(len("PENDING\n"), socket.MSG_WAITALL)
    assert reply == b"PENDING\n", reply
    for _ in range(3):  # Requests are taken in order, so these come after the script's.
        bystander.expect("RESULT r s0 0", "PENDING")


def no_crowd_of_waits_keeps_out_a_client_that_would_end_them():
    for seed in range(12):
        rng = random.Random(seed)
        megabytes = rng.choice([48, 64, 128])  # There's room for one connection in each 2 MB.
        manners = rng.sample(["stays", "half-closes", "closes", "resets"], rng.randint(1, 4))
        line, result = rng.choice(
            [("BLANK r 100 6", "CORRECTED 0 100 {}"), ("CLOSE r", "UNBRACKETED {}")]
        )
        with server_without_data(f"{megabytes}M") as client, ExitStack() as clients:
            client.expect("OPEN r 1", "OK")
            client.expect("BLANK r 0 -6", "OK 0")  # So the drift is 0 at the samples' time.
            for sample in range(5):
                client.expect(f"SAMPLE r s{sample} 50 {sample}", "OK")

            waiting = []
            for _ in range(megabytes):
                script = clients.enter_context(Client())
                samples = rng.sample(range(5), rng.randint(1, 3))
                ask_with_long_waits(script, samples, client)
                manner = rng.choice(manners)
                if manner == "resets":
                    script.reset_on_close()
                if manner in ("closes", "resets") or script.has_reply():
                    script.close()
                    continue
                if manner == "half-closes":
                    script.socket.shutdown(socket.SHUT_WR)
                waiting.append((script, samples))

            clients.enter_context(Client()).expect(line, "OK 5")
            for script, samples in waiting:
                for sample in samples:
                    assert script.receive() == result.format(sample), seed


def three_quarters_of_the_connections_may_wait():
    with server_without_data("64M") as client, ExitStack() as clients:
        client.expect("OPEN r 1", "OK")
        client.expect("SAMPLE r s0 50 100", "OK")
        scripts = [clients.enter_context(Client()) for _ in range(24)]
        for script in scripts:
            ask_with_long_waits(script, [0], client)
        assert client.ask("RESULT r s0").startswith("ERR too_many_waits ")
        client.expect("CLOSE r", "OK 1")
        assert all(script.receive() == "UNBRACKETED 100" for script in scripts)


def a_second_server_cannot_take_the_port():
    with server_without_data("64M") as client:
        second = subprocess.run(command(has_data=False), capture_output=True, timeout=60)
        assert second.returncode == 1
        client.expect("OPEN r 1", "OK")


def closing_the_terminal_loses_no_sample():
    with server_in_terminal() as (process, terminal), Client() as client, Client() as script:
        client.expect("OPEN r 1", "OK")
        client.expect("BLANK r 0 2", "OK 0")
        client.expect("SAMPLE r a 5 10", "OK")
        script.send("RESULT r a")
        terminal.close()
        process.send_signal(signal.SIGHUP)
        time.sleep(1)
        assert process.poll() is None, f"the server ended with {process.returncode}"

        client.expect("BLANK r 10 4", "OK 1")
        assert script.receive() == "CORRECTED 0 10 7"
        with Client() as newcomer:
            newcomer.expect("SAMPLE r b 15 9", "OK")
        stop(process)
    assert count_logged('sample="a"') == count_logged('info: corrected run="r" sample="a"') == 1
    assert count_logged('sample="b"') == count_logged('warn: unbracketed run="r" sample="b"') == 1


def hang_up(process, terminal):
    terminal.close()
    if process.stderr:
        process.stderr.close()  # A reader such as tee ends with the terminal.
    process.send_signal(signal.SIGHUP)


def no_hang_up_changes_anything_wherever_the_log_goes():
    for seed in range(18):
        rng = random.Random(seed)
        log_to = ["file", "terminal", "pipe"][seed % 3]
        count = rng.choice([1, 20, 500])  # The log of 500 is more than a terminal holds.
        steps = [("OPEN r 1", "OK"), ("BLANK r 0 2", "OK 0")]
        steps += [(f"SAMPLE r s{n} {5 if n < count else 15} 9", "OK") for n in range(2 * count)]
        steps += [("BLANK r 10 2", f"OK {count}"), ("RESULT r s0", "CORRECTED 0 10 7")]
        moments = [rng.choice([0, rng.randrange(len(steps)), len(steps) - 1]) for _ in range(2)]
        with server_in_terminal(log_to) as (process, terminal):
            with Client() as client, Client() as script:
                for moment, (line, reply) in enumerate(steps):
                    if moment in moments:
                        hang_up(process, terminal)
                    client.expect(line, reply)
                    if line.startswith("SAMPLE r s0 "):
                        ask_with_long_waits(script, [0], client)
                assert script.receive() == "CORRECTED 0 10 7", seed
            with Client() as newcomer:
                newcomer.expect(f"RESULT r s{count} 0", "PENDING")

            process.send_signal(rng.choice([signal.SIGTERM, signal.SIGINT]))
            deadline = time.monotonic() + 30
            while process.poll() is None and time.monotonic() < deadline:
                hang_up(process, terminal)  # Nor may one cut the shutdown short.
                time.sleep(0.001)
            assert process.returncode == 0, seed
        if log_to == "file":
            assert count_logged("info: corrected ") == count_logged("warn: unbracketed ") == count


run_checks(
    widest_scans_match_exact_fractions,
    readings_are_rounded_as_exact_fractions_are,
    one_blank_releases_a_full_run_to_many_waiting_clients,
    a_full_server_still_corrects_what_it_holds,
    the_longest_list_is_whole_and_crowds_out_no_scan,
    a_server_that_is_full_of_runs_lists_them_all,
    blanks_do_not_then_take_the_memory_that_the_list_needs,
    a_connection_with_no_room_is_told_so,
    no_crowd_of_waits_keeps_out_a_client_that_would_end_them,
    scripts_that_gave_up_waiting_do_not_lock_out_the_blank,
    three_quarters_of_the_connections_may_wait,
    a_second_server_cannot_take_the_port,
    no_hang_up_changes_anything_wherever_the_log_goes,
    closing_the_terminal_loses_no_sample,
)

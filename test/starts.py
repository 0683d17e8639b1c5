#!/usr/bin/env python3
# Checks that the built server either serves its saved runs or doesn't start, whatever its memory
# limit. A simulation has none.
import random
import shutil
from contextlib import contextmanager
from tempfile import TemporaryDirectory

from harness import DATA, IS_SLOW, MAX_CHANNELS, MAX_SAMPLES, ONES, WIDEST
from harness import NoStart, count_logged, fill, fill_with_samples, peak_memory, run_checks, server


# A server has to start on the folder and give these replies. They may change the folder, so that's
# then put back. Returns the most memory that the server used.
def expect_to_serve(megabytes, exchanges):
    with TemporaryDirectory(dir=".") as spare:
        original = shutil.copytree(DATA, f"{spare}/original")
        with server(f"{megabytes}M") as (process, client):
            client.socket.settimeout(20)
            for line, reply in exchanges:
                assert client.ask(line) == reply, (megabytes, line[:40])
            peak = peak_memory(process)
        shutil.rmtree(DATA)
        shutil.move(original, DATA)
    return peak


# A start in here may exit with 1, so long as it logs that memory is too short.
@contextmanager
def memory_may_be_too_short():
    complaints = count_logged("memory is too short")
    try:
        yield
    except NoStart as ending:
        assert ending.args == (1,) and count_logged("memory is too short") == complaints + 1


# Where the line between the two falls isn't promised. What this rules out is a server that listens
# and then can't answer, or that ends without saying why.
def expect_to_serve_or_say_so(megabytes, exchanges):
    with memory_may_be_too_short():
        expect_to_serve(megabytes, exchanges)


def expect_no_start(megabytes):
    with memory_may_be_too_short(), server(f"{megabytes}M"):
        raise AssertionError(f"the server started in {megabytes} MB")


def a_start_with_too_little_memory_says_so_and_loses_nothing():
    with server("1G", is_new=True) as (_, client):
        client.expect(f"OPEN r {MAX_CHANNELS}", "OK")
        assert set(client.ask_all(f"SAMPLE r s{n} 1{ONES}" for n in range(4600))) == {"OK"}

    exchanges = [
        ("RUNS", "RUNS r"),
        ("RESULT r s0 0", "PENDING"),
        ("LIST r", "LIST open -" + "".join(f" s{n}:held" for n in range(4600))),
        ("CLOSE r", "OK 4600"),
        ("RESULT r s4599", f"UNBRACKETED{ONES}"),
        ("FORGET r", "OK"),
    ]
    for megabytes in (64, 256, *range(288, 385, 16)):
        expect_to_serve_or_say_so(megabytes, exchanges)
    for megabytes in (400, 1024):
        expect_to_serve(megabytes, exchanges)


# Each of these two fills a new server, and returns the exchanges to expect after a restart.
def save_held_samples(megabytes):
    with server(f"{megabytes}M", is_new=True) as (_, client):
        return [(f"BLANK r 1000000{ONES}", f"OK {fill_with_samples(client)}")]


def save_samples_and_blanks(megabytes, channels):
    values = " -999999999999.999999" * channels
    with server(f"{megabytes}M", is_new=True) as (_, client):
        client.expect(f"OPEN r {channels}", "OK")
        fill(client, lambda n: f"SAMPLE r s{n} 0{values}")
        fill(client, lambda n: f"BLANK r {n}{values}")
        return [
            ("LIST r", client.ask("LIST r")),
            ("RESULT r s0", "CORRECTED 0 0" + " 0" * channels),
            ("CLOSE r", "OK 0"),
            ("FORGET r", "OK"),
            ("OPEN r 1", "OK"),
        ]


def a_full_server_starts_again_in_the_same_memory():
    expect_to_serve(256, save_held_samples(256))

    # A list that's read back could have room to spare, and most of all just past a power of two.
    for channels in (MAX_CHANNELS, 4097, 129):
        peak = expect_to_serve(64, save_samples_and_blanks(64, channels))
        assert peak < 56 << 20, (channels, peak)


def samples_of(channels, name_size):
    def line_for(n):
        run = f"r{n // MAX_SAMPLES}"
        if n % MAX_SAMPLES == 0:
            return f"OPEN {run} {channels}"
        return f"SAMPLE {run} {n:0{name_size}} 5" + " 1" * channels

    return line_for


# The ways to fill a server. Each gives its nth line, and the first opens the run r0.
FILLINGS = {
    "long lists": samples_of(1, 64),
    "wide samples": samples_of(4097, 1),
    "many runs": lambda n: f"OPEN {n:064} 1" if n else "OPEN r0 1",
    "small samples": samples_of(33, 1),
    "many blanks": lambda n: f"BLANK r0 {n} 1" if n else "OPEN r0 1",
}


def check_limits(filling, megabytes):
    print(f"{filling} in {megabytes} MB")
    with server(f"{megabytes}M", is_new=True) as (_, client):
        client.ask_all([f"OPEN w {MAX_CHANNELS}", f"BLANK w 0{ONES}", f"SAMPLE w s 0{WIDEST}"])
        fill(client, FILLINGS[filling])
        fill(client, lambda n: f"BLANK w {n + 1}{ONES}")
        exchanges = [(line, client.ask(line)) for line in ("RUNS", "RESULT w s", "LIST r0")]

    exchanges += [("CLOSE r0", f"OK {exchanges[-1][1].count(':held')}"), ("FORGET r0", "OK")]
    expect_to_serve(megabytes, exchanges)
    for less in range(max(16, megabytes * 2 // 3), megabytes):
        expect_to_serve_or_say_so(less, exchanges)


def whatever_filled_a_server_only_a_lower_limit_is_too_short():
    rng = random.Random(1)
    for filling in FILLINGS if IS_SLOW else list(FILLINGS)[:2]:
        for megabytes in (16, 24, rng.randint(32, 64)) if IS_SLOW else (22,):
            check_limits(filling, megabytes)


def forgotten_runs_need_no_memory_and_a_start_stays_within_its_limit():
    kept = ("LIST r", "LIST open 0 s:corrected")
    with server("1G", is_new=True) as (_, client):
        client.ask_all(["OPEN q 1", "CLOSE q", "FORGET q", "OPEN q 1", f"OPEN r {MAX_CHANNELS}"])
        assert set(client.ask_all(f"SAMPLE r s{n} 1{ONES}" for n in range(1500))) == {"OK"}
    expect_no_start(32)

    with server("1G") as (_, client):
        client.ask_all(["CLOSE r", "FORGET r", "OPEN r 1", "BLANK r 0 0", "SAMPLE r s 0 0"])
    assert sum(file.stat().st_size for file in DATA.iterdir()) > 32 << 20  # No rewrite has dropped r.
    for runs in ("RUNS q r", "RUNS later q r"):
        with server("32M") as (process, client):
            assert peak_memory(process) < 32 << 20
            client.expect(*kept)
            client.expect("RUNS", runs)
            client.ask("OPEN later 1")


def a_name_that_was_forgotten_twice_keeps_its_last_run_in_little_memory():
    with server("1G", is_new=True) as (_, client):
        client.expect(f"OPEN n {MAX_CHANNELS}", "OK")
        assert set(client.ask_all(f"SAMPLE n s{n} 1{ONES}" for n in range(1500))) == {"OK"}
        assert client.ask_all(["CLOSE n", "FORGET n"]) == ["OK 1500", "OK"]
        assert client.ask_all(["OPEN n 1", "SAMPLE n a 5 9"]) == ["OK", "OK"]
        assert client.ask_all(["CLOSE n", "FORGET n"]) == ["OK 1", "OK"]
        assert client.ask_all(["OPEN n 2", "SAMPLE n b 5 1 2"]) == ["OK", "OK"]

    with server("32M") as (_, client):
        client.expect("RUNS", "RUNS n")
        client.expect("LIST n", "LIST open - b:held")
        client.expect("BLANK n 5 1 1", "OK 1")
        client.expect("RESULT n b", "CORRECTED 5 5 0 1")


run_checks(
    a_start_with_too_little_memory_says_so_and_loses_nothing,
    a_full_server_starts_again_in_the_same_memory,
    whatever_filled_a_server_only_a_lower_limit_is_too_short,
    forgotten_runs_need_no_memory_and_a_start_stays_within_its_limit,
    a_name_that_was_forgotten_twice_keeps_its_last_run_in_little_memory,
)

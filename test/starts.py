#!/usr/bin/env python3
# Checks that the built server either serves its saved runs or doesn't start, whatever its memory
# limit. A simulation has none.
import shutil

from harness import DATA, MAX_CHANNELS, ONES
from harness import NoStart, count_logged, fill_with_samples, run_checks, server


# Returns whether a server starts on the folder. If it does, it has to give these replies. They may
# change the folder, so that's then put back.
def starts_and_serves(megabytes, exchanges):
    shutil.copytree(DATA, "original")
    complaints = count_logged("memory is too short")
    try:
        with server(f"{megabytes}M") as (_, client):
            client.socket.settimeout(20)
            for line, reply in exchanges:
                assert client.ask(line) == reply, (megabytes, line[:40])
    except NoStart as ending:
        assert ending.args == (1,) and count_logged("memory is too short") == complaints + 1
        shutil.rmtree("original")
        return False
    shutil.rmtree(DATA)
    shutil.move("original", DATA)
    return True


def a_start_with_too_little_memory_says_so_and_loses_nothing():
    with server("1G", is_new=True) as (_, client):
        client.expect(f"OPEN r {MAX_CHANNELS}", "OK")
        assert set(client.ask_all(f"SAMPLE r s{n} 1{ONES}" for n in range(4600))) == {"OK"}

    exchanges = [
        ("RUNS", "RUNS r"),
        ("RESULT r s0 0", "PENDING"),
        ("LIST r", "LIST open -" + "".join(f" s{n}:held" for n in range(4600))),
        ("CLOSE r", "OK 4600"),
        ("RESULT r s4599", f"UNBRACKETED{ONES}"),
        ("FORGET r", "OK"),
    ]
    for megabytes in (64, 256, *range(288, 385, 16)):
        starts_and_serves(megabytes, exchanges)
    assert starts_and_serves(400, exchanges) and starts_and_serves(1024, exchanges)


def a_server_that_was_full_of_samples_starts_again_and_takes_their_blank():
    with server("256M", is_new=True) as (_, client):
        held = fill_with_samples(client)
    assert starts_and_serves(256, [(f"BLANK r 1000000{ONES}", f"OK {held}")])


run_checks(
    a_start_with_too_little_memory_says_so_and_loses_nothing,
    a_server_that_was_full_of_samples_starts_again_and_takes_their_blank,
)

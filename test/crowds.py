#!/usr/bin/env python3
# Checks that a server which is full of samples still takes their blank, whatever its other
# connections do. A simulation has no memory limit.
import random
import resource
import time
from contextlib import ExitStack

from harness import IS_SLOW, MAX_CHANNELS, ONES, WIDEST, Client, fill_with_samples, run_checks, server

resource.setrlimit(resource.RLIMIT_NOFILE, (resource.getrlimit(resource.RLIMIT_NOFILE)[1],) * 2)


def waiting_clients_do_not_lock_out_their_blank():
    with server("3G", is_new=True, has_data=IS_SLOW) as (_, client), ExitStack() as clients:
        held = fill_with_samples(client)
        scripts = [clients.enter_context(Client()) for _ in range(1100)]
        for n, script in enumerate(scripts):
            script.send(f"RESULT r s{n} 60000")
        time.sleep(1)
        client.expect(f"BLANK r 1000000{ONES}", f"OK {held}")
        for script in scripts:
            assert script.receive() == "CORRECTED 0 1000000" + " 0" * MAX_CHANNELS


def nor_do_clients_that_are_idle_or_gone():
    for stays in (True, False):
        with server("4G", is_new=True, has_data=False) as (_, client), ExitStack() as clients:
            held = fill_with_samples(client)
            for n in range(1100):
                clients.enter_context(Client()).expect(f"RESULT r s{n} 0", "PENDING")
            if not stays:
                clients.close()
            time.sleep(1)
            client.expect(f"BLANK r 1000000{ONES}", f"OK {held}")


# What a client may have sent, and not read the replies to. The run d has the widest result, and l has
# a list that's just short of 64 KB.
HABITS = {
    "idles": ["RUNS"],
    "waits": ["RESULT r s0 60000"],
    "waits before a batch": ["RESULT r s0 60000", *["RUNS"] * 13_000],
    "waits after a wide scan": [f"SAMPLE r s0 1{WIDEST}", "RESULT r s0 60000"],
    "ignores results": ["RESULT d s"] * 30,
    "ignores results in a batch": ["RESULT d s"] * 5_900,
    "ignores lists": ["LIST l"] * 80,
}


# The 8 MB that's kept is room for a hundred of the widest blanks.
def check_crowd(rng, megabytes, habits):
    with server(f"{megabytes}M", is_new=True, has_data=False) as (_, client):
        setup = [f"OPEN d {MAX_CHANNELS}", f"SAMPLE d s 0{WIDEST}", "CLOSE d", "OPEN l 1"]
        client.ask_all(setup + [f"SAMPLE l {n:050} 0 1" for n in range(1000)])
        held = fill_with_samples(client)
        with ExitStack() as clients:
            crowd = [clients.enter_context(Client()) for _ in range(megabytes // 2 - 1)]
            for script in crowd:
                script.expect("RESULT r s0 0", "PENDING")
            for script in crowd:
                script.send(*HABITS[rng.choice(habits)])
            time.sleep(1 + megabytes / 500)
            for script in rng.sample(crowd, rng.choice([0, len(crowd) // 2])):
                script.close()
            replies = [client.ask(f"BLANK r {1000000 + n}{WIDEST}") for n in range(100)]
            assert replies == [f"OK {held}"] + ["OK 0"] * 99, (megabytes, habits, set(replies))


def no_crowd_uses_up_the_room_for_blanks():
    rng = random.Random(1)
    for megabytes in (16, 32, 64, 256, 1024, 3072) if IS_SLOW else (256,):
        for habit in HABITS:
            check_crowd(rng, megabytes, [habit])
    for megabytes in (rng.randint(16, 128) for _ in range(4)):
        check_crowd(rng, megabytes, rng.sample(list(HABITS), 3))


run_checks(waiting_clients_do_not_lock_out_their_blank, no_crowd_uses_up_the_room_for_blanks)
if IS_SLOW:
    run_checks(nor_do_clients_that_are_idle_or_gone)

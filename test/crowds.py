#!/usr/bin/env python3
# Checks that a server which is full of samples still takes their blank, whatever its other
# connections do. A simulation has no memory limit.
import resource
import time
from contextlib import ExitStack

from harness import IS_SLOW, MAX_CHANNELS, Client, run_checks, server

ONES = " 1" * MAX_CHANNELS

resource.setrlimit(resource.RLIMIT_NOFILE, (resource.getrlimit(resource.RLIMIT_NOFILE)[1],) * 2)


# Returns how many samples the new run r took before the server was full.
def fill_with_samples(client):
    client.expect(f"OPEN r {MAX_CHANNELS}", "OK")
    client.expect(f"BLANK r 0{ONES}", "OK 0")
    held = 0
    while (reply := client.ask(f"SAMPLE r s{held} {held + 1}{ONES}")) == "OK":
        held += 1
    assert reply.startswith("ERR server_full "), reply
    return held


def waiting_clients_do_not_lock_out_their_blank():
    with server("3G", is_new=True, has_data=IS_SLOW) as (_, client), ExitStack() as clients:
        held = fill_with_samples(client)
        scripts = [clients.enter_context(Client()) for _ in range(1100)]
        for n, script in enumerate(scripts):
            script.send(f"RESULT r s{n} 60000")
        time.sleep(1)
        client.expect(f"BLANK r 1000000{ONES}", f"OK {held}")
        for script in scripts:
            assert script.receive() == "CORRECTED 0 1000000" + " 0" * MAX_CHANNELS


def nor_do_clients_that_are_idle_or_gone():
    for stays in (True, False):
        with server("4G", is_new=True, has_data=False) as (_, client), ExitStack() as clients:
            held = fill_with_samples(client)
            for n in range(1100):
                clients.enter_context(Client()).expect(f"RESULT r s{n} 0", "PENDING")
            if not stays:
                clients.close()
            time.sleep(1)
            client.expect(f"BLANK r 1000000{ONES}", f"OK {held}")


run_checks(waiting_clients_do_not_lock_out_their_blank)
if IS_SLOW:
    run_checks(nor_do_clients_that_are_idle_or_gone)

#!/usr/bin/env python3
# Checks the built server at its limits: a full run, a full memory, no more room for connections or
# waits, and a port that's taken.
import random
import socket
import subprocess
import time
from concurrent.futures import ThreadPoolExecutor
from contextlib import ExitStack

from harness import MAX_CHANNELS, MAX_SAMPLES, ONES
from harness import Client, ask_with_long_waits, command, count_logged, fill, fill_with_samples
from harness import run_checks, server_without_data


def one_blank_releases_a_full_run_to_many_waiting_clients():
    with server_without_data("2G") as client, ExitStack() as clients:
        client.expect("OPEN r 32", "OK")
        client.expect("BLANK r 0" + " 0" * 32, "OK 0")
        lines = (f"SAMPLE r s{n} {n}" + " 7" * 32 for n in range(1, MAX_SAMPLES + 1))
        assert set(client.ask_all(lines)) == {"OK"}
        assert client.ask("SAMPLE r extra 1" + " 7" * 32).startswith("ERR run_full ")
        assert client.ask("SAMPLE r s1 1" + " 7" * 32).startswith("ERR sample_exists ")

        client.expect("WITHDRAW r 0", "OK")
        client.expect("BLANK r 0" + " 0" * 32, "OK 0")

        scripts = {n: clients.enter_context(Client()) for n in range(1, 201)}
        for n, script in scripts.items():
            script.send(f"RESULT r s{n} 60000")
            script.socket.shutdown(socket.SHUT_WR)  # A script that's piped into nc does this.
        client.expect("RESULT r s1 200", "PENDING")

        client.expect(f"BLANK r {MAX_SAMPLES}" + f" {MAX_SAMPLES}" * 32, f"OK {MAX_SAMPLES}")
        for n, script in scripts.items():
            assert script.receive() == f"CORRECTED 0 {MAX_SAMPLES}" + f" {7 - n}" * 32
    assert count_logged("info: corrected ") == MAX_SAMPLES


def a_full_server_still_corrects_what_it_holds():
    with server_without_data("128M") as client:
        held = fill_with_samples(client)
        assert held > 500, held
        assert client.ask(f"SAMPLE r s0 1{ONES}").startswith("ERR sample_exists ")
        assert client.ask(f"RESULT r s{held}").startswith("ERR no_such_sample ")

        client.expect(f"BLANK r 1000000{ONES}", f"OK {held}")
        fill(client, lambda n: f"BLANK r {1000001 + n}{ONES}", "OK 0", at_once=1)
        assert client.ask("OPEN q 1").startswith("ERR server_full ")
        client.expect("RESULT r s0", "CORRECTED 0 1000000" + " 0" * MAX_CHANNELS)

        client.expect("CLOSE r", "OK 0")
        client.expect("FORGET r", "OK")
        client.expect(f"OPEN q {MAX_CHANNELS}", "OK")
        client.expect(f"SAMPLE q s 1{ONES}", "OK")
    assert count_logged("warn: unbracketed ") == 1


def ask_on_many_connections(line, connections):
    def ask(_):
        with Client() as script:
            script.send(line)
            script.socket.shutdown(socket.SHUT_WR)
            return script.receive()

    with ThreadPoolExecutor(connections) as pool:
        return set(pool.map(ask, range(connections)))


def the_longest_list_is_whole_and_crowds_out_no_scan():
    names = [f"{n:064}" for n in range(MAX_SAMPLES)]
    listed = "LIST closed -" + "".join(f" {name}:unbracketed" for name in names)
    with server_without_data("96M") as client, ExitStack() as clients:
        client.expect("OPEN r 1", "OK")
        assert set(client.ask_all(f"SAMPLE r {name} 5 1" for name in names)) == {"OK"}
        client.expect("CLOSE r", f"OK {MAX_SAMPLES}")

        stalled = [clients.enter_context(Client()) for _ in range(20)]
        stalled[0].send("LIST r")
        client.expect("LIST r", listed)
        for script in stalled[1:]:
            script.send("LIST r")
        time.sleep(1)
        client.expect(f"OPEN wide {MAX_CHANNELS}", "OK")
        client.expect(f"SAMPLE wide s 1{ONES}", "OK")
        client.expect("LIST wide", "LIST open - s:held")
        clients.close()

        assert ask_on_many_connections("LIST r", 20) == {listed}
        fill(client, lambda n: f"BLANK wide {n}{ONES}")
        assert ask_on_many_connections("LIST r", 20) == {listed}


def a_server_that_is_full_of_runs_lists_them_all():
    with server_without_data("128M") as client:
        opened = fill(client, lambda n: f"OPEN {10**9 - n:064} 1")
        (reply,) = ask_on_many_connections("RUNS", 8)
        assert len(reply) > 16 << 20  # That's more than a connection's own memory.
        names = reply.split()[1:]
        assert names == sorted(set(names))
        assert names[-opened:] == [f"{10**9 - n:064}" for n in reversed(range(opened))]


# At these limits, the last OPEN makes the table of runs grow into the memory that's kept for blanks.
def blanks_do_not_then_take_the_memory_that_the_list_needs():
    for memory in ("92M", "110M"):
        with server_without_data(memory) as client:
            scans = [f"BLANK w 0{ONES}", f"SAMPLE w s 0{ONES}"]
            assert client.ask_all([f"OPEN w {MAX_CHANNELS}", *scans]) == ["OK", "OK 0", "OK"]
            opened = fill(client, lambda n: f"OPEN {n:064} 1")
            assert fill(client, lambda n: f"BLANK w {n + 1}{ONES}") > 0
            assert len(client.ask("RUNS").split()) > opened


def a_connection_with_no_room_is_told_so():
    with server_without_data("64M") as client, ExitStack() as clients:
        client.expect("OPEN r 1", "OK")
        for _ in range(200):
            reply = clients.enter_context(Client()).ask("RESULT r s")
            if not reply.startswith("ERR no_such_sample "):
                break
        assert reply.startswith("ERR busy "), reply
        client.expect("CLOSE r", "OK 0")


def scripts_that_gave_up_waiting_do_not_lock_out_the_blank():
    with server_without_data("64M") as client:  # This has room for 32 connections.
        client.expect("OPEN r 1", "OK")
        client.expect("BLANK r 0 2", "OK 0")
        client.expect("SAMPLE r s 50 100", "OK")
        for _ in range(40):
            with Client() as script:
                script.expect("RESULT r s 0", "PENDING")
                script.send("RESULT r s 3600000")
        with Client() as instrument:
            instrument.expect("BLANK r 100 6", "OK 1")
            instrument.expect("RESULT r s", "CORRECTED 0 100 96")


def no_crowd_of_waits_keeps_out_a_client_that_would_end_them():
    for seed in range(12):
        rng = random.Random(seed)
        megabytes = rng.choice([48, 64, 128])  # There's room for one connection in each 2 MB.
        manners = rng.sample(["stays", "half-closes", "closes", "resets"], rng.randint(1, 4))
        line, result = rng.choice(
            [("BLANK r 100 6", "CORRECTED 0 100 {}"), ("CLOSE r", "UNBRACKETED {}")]
        )
        with server_without_data(f"{megabytes}M") as client, ExitStack() as clients:
            client.expect("OPEN r 1", "OK")
            client.expect("BLANK r 0 -6", "OK 0")  # So the drift is 0 at the samples' time.
            for sample in range(5):
                client.expect(f"SAMPLE r s{sample} 50 {sample}", "OK")

            waiting = []
            for _ in range(megabytes):
                script = clients.enter_context(Client())
                samples = rng.sample(range(5), rng.randint(1, 3))
                ask_with_long_waits(script, samples, client)
                manner = rng.choice(manners)
                if manner == "resets":
                    script.reset_on_close()
                if manner in ("closes", "resets") or script.has_reply():
                    script.close()
                    continue
                if manner == "half-closes":
                    script.socket.shutdown(socket.SHUT_WR)
                waiting.append((script, samples))

            clients.enter_context(Client()).expect(line, "OK 5")
            for script, samples in waiting:
                for sample in samples:
                    assert script.receive() == result.format(sample), seed


def three_quarters_of_the_connections_may_wait():
    with server_without_data("64M") as client, ExitStack() as clients:
        client.expect("OPEN r 1", "OK")
        client.expect("SAMPLE r s0 50 100", "OK")
        scripts = [clients.enter_context(Client()) for _ in range(24)]
        for script in scripts:
            ask_with_long_waits(script, [0], client)
        assert client.ask("RESULT r s0").startswith("ERR too_many_waits ")
        client.expect("CLOSE r", "OK 1")
        assert all(script.receive() == "UNBRACKETED 100" for script in scripts)


def a_second_server_cannot_take_the_port():
    with server_without_data("64M") as client:
        second = subprocess.run(command(has_data=False), capture_output=True, timeout=60)
        assert second.returncode == 1
        client.expect("OPEN r 1", "OK")


run_checks(
    one_blank_releases_a_full_run_to_many_waiting_clients,
    a_full_server_still_corrects_what_it_holds,
    the_longest_list_is_whole_and_crowds_out_no_scan,
    a_server_that_is_full_of_runs_lists_them_all,
    blanks_do_not_then_take_the_memory_that_the_list_needs,
    a_connection_with_no_room_is_told_so,
    scripts_that_gave_up_waiting_do_not_lock_out_the_blank,
    no_crowd_of_waits_keeps_out_a_client_that_would_end_them,
    three_quarters_of_the_connections_may_wait,
    a_second_server_cannot_take_the_port,
)

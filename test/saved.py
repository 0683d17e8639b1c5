#!/usr/bin/env python3
# Checks --data on the built server for what a simulation can't show: real files and kills, the
# largest sizes and a full memory.
import itertools
import random
import resource
import shutil
import signal
import subprocess
import time
from concurrent.futures import ThreadPoolExecutor
from pathlib import Path

from harness import DATA, MAX_CHANNELS, MAX_SAMPLES, PORT, WIDEST
from harness import Client, command, count_logged, fill, run_checks, server, stop


def hang_up_once_loading(process):
    files = Path(f"/proc/{process.pid}/fd")
    while not any(file.resolve().name == "runs.0" for file in files.iterdir()):
        assert process.poll() is None
        time.sleep(0.001)
    process.send_signal(signal.SIGHUP)


def a_full_run_comes_back_whole_through_a_hang_up():
    names = [f"{n:064}" for n in range(MAX_SAMPLES)]
    with server(is_new=True) as (_, client):
        client.expect("OPEN r 1", "OK")
        client.expect("BLANK r 0 0", "OK 0")
        lines = (f"SAMPLE r {name} {n + 1} 7" for n, name in enumerate(names))
        assert set(client.ask_all(lines)) == {"OK"}
        client.expect("BLANK r 500 500", "OK 500")

    with server(while_loading=hang_up_once_loading) as (process, client):
        words = [f"{name}:{'corrected' if n < 500 else 'held'}" for n, name in enumerate(names)]
        client.expect("LIST r", " ".join(["LIST open 500", *words]))
        client.expect(f"RESULT r {names[9]}", "CORRECTED 0 500 -3")
        assert client.ask("SAMPLE r extra 600 7").startswith("ERR run_full ")
        stop(process, signal.SIGINT)
    assert count_logged("info: corrected ") == 500 and count_logged("unbracketed") == 0
    assert count_logged(f"samples still held count={MAX_SAMPLES - 500}") == 1


def a_blank_is_withdrawn_from_a_folder_that_an_earlier_server_wrote():
    # The server from before WITHDRAW wrote these for: OPEN r 1 5000, BLANK r 1000 2,
    # SAMPLE r a 1500 100, BLANK r 2000 4, BLANK r 3000 900, SAMPLE r b 3500 50, OPEN q 1, CLOSE q
    # and FORGET q.
    journal = bytes.fromhex(
        "0a323138343231333439362031200a0a3333393335323533353420313520c397174172011988130a0a323230"
        "3335323739333120343020c2ae734172822138d8c6ea0180841e0019e8030a0a313839393534323237342037"
        "3520c3441441724161822138d8c6ea0100e1f50519dc050a0a333736363333353332392031313220c2ae7341"
        "72822138d8c6ea0100093d0019d0070a0a343136383539363639352031343820c2ae734172822138d8c6ea01"
        "00e9a43519b80b0a0a313433333232393538392031383420c3441441724162822138d8c6ea0180f0fa0219ac"
        "0d0a0a3636393430373137362032323220c39717417101e00a0a323239383039383039352032343520c1e81c"
        "41710a0a323139353333313635352032363720c1401941710a0a31383337353936393337203d3238390a"
    )
    shutil.rmtree(DATA, ignore_errors=True)
    DATA.mkdir()
    (DATA / "runs.0").write_bytes(journal.ljust(69_632, b"\0"))
    (DATA / "runs.1").write_bytes(b"\n" + b"-" * 62 + b"\n")
    with server() as (_, client):
        client.expect("RUNS", "RUNS r")
        client.expect("LIST r", "LIST open 3000 a:corrected b:held")
        client.expect("WITHDRAW r 3000", "OK")
    with server() as (_, client):
        assert client.ask("WITHDRAW r 2000").startswith("ERR blank_in_use ")
        client.expect("BLANK r 4000 8", "OK 1")
        client.expect("RESULT r a", "CORRECTED 1000 2000 97")
        client.expect("RESULT r b", "CORRECTED 2000 4000 43")


def a_full_server_withdraws_its_blanks_and_they_stay_gone():
    with server("64M", is_new=True) as (_, client):
        client.expect(f"OPEN r {MAX_CHANNELS}", "OK")
        client.expect(f"SAMPLE r s 100000{WIDEST}", "OK")
        blanks = fill(client, lambda n: f"BLANK r {n}{WIDEST}", "OK 0", at_once=1)
        assert set(client.ask_all(f"WITHDRAW r {n}" for n in reversed(range(1, blanks)))) == {"OK"}
        client.expect(f"SAMPLE r t 1{WIDEST}", "OK")  # The withdrawals have freed their memory.

    with server("64M") as (_, client):
        client.expect("LIST r", "LIST open 0 s:held t:held")
        client.expect(f"BLANK r 100000{WIDEST}", "OK 2")
        client.expect("RESULT r t", "CORRECTED 0 100000" + " 0" * MAX_CHANNELS)
    assert count_logged("info: withdrawn ") == blanks - 1


def a_rewrite_keeps_samples_that_arrived_out_of_order():
    with server(is_new=True) as (_, client):
        client.expect("OPEN r 1", "OK")
        client.expect("BLANK r 0 0", "OK 0")
        client.expect("SAMPLE r z 30 50", "OK")
        client.expect("SAMPLE r a 10 50", "OK")
        client.expect("BLANK r 20 4", "OK 1")
        client.expect("SAMPLE r m 20 50", "OK")
        client.expect("BLANK r 40 8", "OK 1")
        client.expect("SAMPLE r k 45 50", "OK")

        # This run is large enough for a rewrite.
        client.expect(f"OPEN wide {MAX_CHANNELS}", "OK")
        for n in range(200):
            client.expect(f"SAMPLE wide s{n} 0" + " 123456.654321" * MAX_CHANNELS, "OK")

    with server() as (_, client):
        client.expect("LIST r", "LIST open 40 z:corrected a:corrected m:corrected k:held")
        client.expect("RESULT r a", "CORRECTED 0 20 48")
        client.expect("RESULT r m", "CORRECTED 20 20 46")
        client.expect("RESULT r z", "CORRECTED 20 40 44")
        assert client.ask("WITHDRAW r 40").startswith("ERR blank_in_use ")


def forgotten_runs_do_not_pile_up_between_restarts():
    with server(is_new=True) as (_, client):
        assert client.ask_all(["OPEN kept 1", "SAMPLE kept s 5 9"]) == ["OK", "OK"]
    for _ in range(40):  # Each adds about 0.7 MB, which is too little for a rewrite by itself.
        with server() as (_, client):
            scans = [f"SAMPLE r s{n} 5{WIDEST}" for n in range(10)]
            lines = [f"OPEN r {MAX_CHANNELS}", *scans, "CLOSE r", "FORGET r", "LIST kept"]
            assert client.ask_all(lines) == ["OK"] * 11 + ["OK 10", "OK", "LIST open - s:held"]
        assert sum(file.stat().st_size for file in DATA.iterdir()) < 7 << 20


def no_kill_loses_a_scan_that_was_answered():
    rng, numbers = random.Random(1), itertools.count()
    answered, sent = set(), set()

    def send_until_killed():
        try:
            with Client() as instrument:
                while True:
                    name = f"s{next(numbers)}"
                    sent.add(name)
                    reply = instrument.ask(f"SAMPLE r {name} 5" + " 123456.789" * 500)
                    if not reply:
                        return
                    assert reply == "OK", reply
                    answered.add(name)
        except ConnectionError:
            pass

    with server(is_new=True) as (_, client):
        client.expect("OPEN r 500", "OK")
    for _ in range(20):
        with server() as (process, client), ThreadPoolExecutor(4) as pool:
            kept = {word.removesuffix(":held") for word in client.ask("LIST r").split()[3:]}
            assert answered <= kept <= sent
            answered |= kept
            instruments = [pool.submit(send_until_killed) for _ in range(4)]
            time.sleep(rng.uniform(0, 0.15))
            process.kill()
            for instrument in instruments:
                instrument.result()


def changes_are_taken_again_once_the_file_may_grow():
    with server(is_new=True, log=subprocess.DEVNULL) as (process, client):
        assert client.ask_all(["OPEN r 1", "BLANK r 0 2", "SAMPLE r s 5 9"]) == ["OK", "OK 0", "OK"]
        limits = resource.prlimit(process.pid, resource.RLIMIT_FSIZE)
        resource.prlimit(process.pid, resource.RLIMIT_FSIZE, (0, limits[1]))
        assert client.ask("BLANK r 10 0").startswith("ERR not_saved ")
        client.expect("LIST r", "LIST open 0 s:held")
        resource.prlimit(process.pid, resource.RLIMIT_FSIZE, limits)
        client.expect("BLANK r 10 4", "OK 1")
    with server() as (_, client):
        client.expect("RESULT r s", "CORRECTED 0 10 6")


def a_folder_that_is_in_use_or_damaged_stops_the_server():
    def expect_no_start(complaint):
        ended = subprocess.run(command(PORT + 1), capture_output=True, text=True, timeout=60)
        assert (ended.returncode, ended.stdout) == (1, "") and complaint in ended.stderr, ended

    with server(is_new=True) as (_, client):
        expect_no_start("in use")
        client.expect("OPEN r 1", "OK")

    damaged = {file: b"x" * file.stat().st_size for file in DATA.iterdir()}
    for file, contents in damaged.items():
        file.write_bytes(contents)
    expect_no_start("damaged")
    assert {file: file.read_bytes() for file in DATA.iterdir()} == damaged


run_checks(
    a_full_run_comes_back_whole_through_a_hang_up,
    a_blank_is_withdrawn_from_a_folder_that_an_earlier_server_wrote,
    a_full_server_withdraws_its_blanks_and_they_stay_gone,
    a_rewrite_keeps_samples_that_arrived_out_of_order,
    forgotten_runs_do_not_pile_up_between_restarts,
    no_kill_loses_a_scan_that_was_answered,
    changes_are_taken_again_once_the_file_may_grow,
    a_folder_that_is_in_use_or_damaged_stops_the_server,
)

#!/usr/bin/env python3
# Checks batches on the built server for what a simulation can't show: what real sockets do when a
# client leaves without reading its replies.
import errno
import random
import signal
import socket
import time
from contextlib import suppress

from harness import IS_SLOW, MAX_SAMPLES, Client, count_logged, run_checks, server

MAX_BATCH = 64 << 10


def samples(run, count):
    return [f"SAMPLE {run} s{n} {n} 100" for n in range(1, count + 1)]


def entries(count, status):
    return "".join(f" s{n}:{status}" for n in range(1, count + 1))


# Unread replies to "RESULT wide s" then soon fill a socket.
def add_wide_result(client):
    lines = ["OPEN wide 5000", "SAMPLE wide s 0" + " 123456789.123456" * 5000, "CLOSE wide"]
    assert client.ask_all(lines) == ["OK", "OK", "OK 1"]


# The warning about a client is logged once the server has finished with its lines.
def warning_about(client):
    return 'warn: connection lost client="%s:%d"' % client.socket.getsockname()


def wait_for_log(text):
    deadline = time.monotonic() + 60
    while not count_logged(text):
        assert time.monotonic() < deadline, f"never logged: {text}"
        time.sleep(0.02)


def wait_for_reply(client, line, wanted):
    deadline = time.monotonic() + 30
    while (reply := client.ask(line)) != wanted:
        assert time.monotonic() < deadline, f"{line}: {reply[:40]} ... {reply[-40:]}"
        time.sleep(0.02)


def send_and_close(*lines):
    with Client() as script:
        warning = warning_about(script)
        script.send(*lines)
    return warning


def a_batch_is_carried_out_though_its_sender_has_gone():
    for has_data in (True, False):
        with server(is_new=True, has_data=has_data) as (_, client):
            warning = send_and_close("OPEN r 1", "BLANK r 0 2", *samples("r", 2000), "BLANK r 4000 4")
            wait_for_reply(client, "LIST r", "LIST open 4000" + entries(2000, "corrected"))
            client.expect("RESULT r s1", "CORRECTED 0 4000 97.9995")
            client.expect("RESULT r s2000", "CORRECTED 0 4000 97")
            wait_for_log(warning)
            assert count_logged("warn: ") == 1


def an_unknown_command_still_ends_such_a_batch():
    for has_data in (True, False):
        with server(is_new=True, has_data=has_data) as (_, client):
            blanks = ["BLANK u 0 900", "WITHDRAW u 0", "BLANK u 0 2"]
            send_and_close("OPEN u 1", *blanks, *samples("u", 1000), "HELLO", "CLOSE u")
            wait_for_reply(client, "LIST u", "LIST open 0" + entries(1000, "held"))
            time.sleep(0.2)
            client.expect("LIST u", "LIST open 0" + entries(1000, "held"))
            client.expect("BLANK u 2000 4", "OK 1000")
            client.expect("RESULT u s1000", "CORRECTED 0 2000 97")


def a_wait_holds_up_such_a_batch_and_a_last_line_with_no_ending_is_dropped():
    with server(is_new=True) as (_, client):
        with Client() as script:
            warning = warning_about(script)
            lines = ["OPEN g 1", "BLANK g 0 2", "SAMPLE g a 5 10", "RESULT g a 60000"]
            script.socket.sendall("\n".join([*lines, "SAMPLE g b 15 10", "CLOSE g"]).encode())
        wait_for_reply(client, "LIST g", "LIST open 0 a:held")
        time.sleep(1)
        client.expect("LIST g", "LIST open 0 a:held")

        client.expect("BLANK g 10 4", "OK 1")
        wait_for_log(warning)
        client.expect("LIST g", "LIST open 10 a:corrected b:held")
        assert count_logged("warn: ") == 1


def a_longer_batch_skips_nothing_and_is_whole_if_its_replies_are_read():
    for has_data in (True, False):
        count = MAX_SAMPLES if IS_SLOW or not has_data else 10_000
        with server(is_new=True, has_data=has_data) as (_, client):
            wait_for_log(send_and_close("OPEN v 1", *samples("v", count)))
            listed = client.ask("LIST v")
            assert listed == "LIST open -" + entries(listed.count(":"), "held")

            with Client() as script:
                assert set(script.ask_all(["OPEN w 1", *samples("w", count)])) == {"OK"}
            client.expect("LIST w", "LIST open -" + entries(count, "held"))
            time.sleep(0.2)
            assert count_logged("warn: ") == 1


def no_reply_is_worked_out_for_a_sender_that_has_gone():
    with server(is_new=True, has_data=False) as (_, client):
        client.ask_all(["OPEN r 1", *samples("r", MAX_SAMPLES)])
        send_and_close(*["LIST r"] * 9000, "OPEN last 1")  # Those would take minutes to write.
        wait_for_reply(client, "RUNS", "RUNS last r")


def a_client_that_stays_without_reading_is_cut_off_and_loses_no_line():
    with server(is_new=True) as (_, client), Client() as script:
        add_wide_result(client)
        blanks = ["BLANK r 0 900", "WITHDRAW r 0"]
        script.send(*["RESULT wide s"] * 200, "OPEN r 1", *blanks, *samples("r", 2500))
        time.sleep(50)
        client.expect("RUNS", "RUNS wide")
        wait_for_log(warning_about(script))
        client.expect("LIST r", "LIST open -" + entries(2500, "held"))
        assert script.socket.getsockopt(socket.SOL_SOCKET, socket.SO_ERROR) == errno.ECONNRESET


def sending_a_killed_batch_again_brings_back_no_withdrawn_blank():
    lines = ["OPEN q 1", "BLANK q 1000 2", "BLANK q 3000 900", "WITHDRAW q 3000"]
    lines += ["SAMPLE q a 2500 100", *(f"SAMPLE q s{n} {n} 1" for n in range(4000, 6000))]
    for delay in (0, 0.0005, 0.001, 0.002, 0.005, 0.01, 0.1):
        answered = 0
        with server(is_new=True) as (process, client):
            client.send(*lines)
            time.sleep(delay)
            process.kill()
            with suppress(ConnectionError):
                while client.receive():
                    answered += 1

        with server() as (_, client):
            assert answered >= 4 or " a:" not in client.ask("LIST q"), (delay, answered)
            client.ask_all(lines[answered:])
            client.expect("RESULT q a 0", "PENDING")
            client.expect("BLANK q 3000 6", "OK 1")
            client.expect("RESULT q a", "CORRECTED 1000 3000 95")
            assert client.ask("WITHDRAW q 3000").startswith("ERR blank_in_use ")


# Returns exactly `size` bytes of requests for the run ?, the last of which may be cut short.
def random_batch(rng, size):
    text, now = "OPEN ? 1\n", 0
    while len(text) < size:
        now += 1
        kinds = {
            f"SAMPLE ? s{now} {now} {rng.randrange(999)}": 900,
            f"BLANK ? {now} {rng.randrange(99)}": 30,
            f"BLANK ? {now} 1\nBLANK ? {now + 1} 900\nWITHDRAW ? {now + 1}": 10,
            f"RESULT ? s{rng.randint(1, now)} 0": 30,
            f"RESULT ? s{now - 1} 5": 3,
            rng.choice(["", "LIST ?", "SAMPLE ? bad/name 0 0", "RESULT wide s"]): 10,
            "HELLO": 0.1,
        }
        text += rng.choices(list(kinds), kinds.values())[0] + rng.choice(["\n", "\r\n"])
    return text[:size]


def state_of(client, run):
    listed = client.ask(f"LIST {run}")
    names = [word.split(":")[0] for word in listed.split()[3:]]
    return [listed, *client.ask_all(f"RESULT {run} {name} 0" for name in names)]


def however_its_sender_leaves_a_batch_does_what_it_would_have():
    for seed in range(100 if IS_SLOW else 30):
        rng = random.Random(seed)
        batch = random_batch(rng, rng.choice([MAX_BATCH, rng.randint(20, MAX_BATCH), 5000]))
        with server(is_new=True, has_data=seed % 10 == 0) as (process, client):
            add_wide_result(client)
            with Client() as reader:
                reader.socket.sendall(batch.replace("?", "a").encode())
                reader.socket.shutdown(socket.SHUT_WR)
                reader.replies.read()

            with Client() as script:
                warning = warning_about(script)
                before = rng.choice(["nothing", "unread reply", "wait", "reset"])
                if before == "unread reply":
                    script.send("RUNS")
                    script.socket.recv(1)
                if before == "wait":
                    script.send("OPEN held 1", "SAMPLE held s 0 0", "RESULT held s 100")
                    script.socket.recv(1)
                if before == "reset":
                    script.ask("RUNS")
                    script.reset_on_close()

                # A server that's busy only finds the batch once its sender has gone. Otherwise HELLO
                # could end the connection before it's reset, and there'd be nothing to warn of.
                if rng.randrange(2) or "HELLO" in batch:
                    process.send_signal(signal.SIGSTOP)
                script.socket.sendall(batch.replace("?", "b").encode())
            process.send_signal(signal.SIGCONT)

            wait_for_log(warning)
            assert state_of(client, "b") == state_of(client, "a"), seed
            assert count_logged("connection lost") == 1, seed


run_checks(
    a_batch_is_carried_out_though_its_sender_has_gone,
    an_unknown_command_still_ends_such_a_batch,
    a_wait_holds_up_such_a_batch_and_a_last_line_with_no_ending_is_dropped,
    a_longer_batch_skips_nothing_and_is_whole_if_its_replies_are_read,
    no_reply_is_worked_out_for_a_sender_that_has_gone,
    sending_a_killed_batch_again_brings_back_no_withdrawn_blank,
    however_its_sender_leaves_a_batch_does_what_it_would_have,
)
if IS_SLOW:
    run_checks(a_client_that_stays_without_reading_is_cut_off_and_loses_no_line)

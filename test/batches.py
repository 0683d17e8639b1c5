#!/usr/bin/env python3
# Checks batches on the built server for what a simulation can't show: what real sockets do when a
# client leaves without reading its replies.
import time

from harness import MAX_SAMPLES, Client, count_logged, run_checks, server


def samples(run, count):
    return [f"SAMPLE {run} s{n} {n} 100" for n in range(1, count + 1)]


def entries(count, status):
    return "".join(f" s{n}:{status}" for n in range(1, count + 1))


# The warning about a client is logged once the server has finished with its lines.
def warning_about(client):
    return 'warn: connection lost client="%s:%d"' % client.socket.getsockname()


def wait_for_log(text):
    deadline = time.monotonic() + 60
    while not count_logged(text):
        assert time.monotonic() < deadline, f"never logged: {text}"
        time.sleep(0.02)


def wait_for_reply(client, line, wanted):
    deadline = time.monotonic() + 30
    while (reply := client.ask(line)) != wanted:
        assert time.monotonic() < deadline, f"{line}: {reply[:40]} ... {reply[-40:]}"
        time.sleep(0.02)


def send_and_close(*lines):
    with Client() as script:
        warning = warning_about(script)
        script.send(*lines)
    return warning


def a_batch_is_carried_out_though_its_sender_has_gone():
    for has_data in (True, False):
        with server(is_new=True, has_data=has_data) as (_, client):
            warning = send_and_close("OPEN r 1", "BLANK r 0 2", *samples("r", 2000), "BLANK r 4000 4")
            wait_for_reply(client, "LIST r", "LIST open 4000" + entries(2000, "corrected"))
            client.expect("RESULT r s1", "CORRECTED 0 4000 97.9995")
            client.expect("RESULT r s2000", "CORRECTED 0 4000 97")
            wait_for_log(warning)
            assert count_logged("warn: ") == 1


def an_unknown_command_still_ends_such_a_batch():
    for has_data in (True, False):
        with server(is_new=True, has_data=has_data) as (_, client):
            blanks = ["BLANK u 0 900", "WITHDRAW u 0", "BLANK u 0 2"]
            wait_for_log(send_and_close("OPEN u 1", *blanks, *samples("u", 1000), "HELLO", "CLOSE u"))
            client.expect("LIST u", "LIST open 0" + entries(1000, "held"))
            client.expect("BLANK u 2000 4", "OK 1000")
            client.expect("RESULT u s1000", "CORRECTED 0 2000 97")


def a_longer_batch_skips_nothing_and_is_whole_if_its_replies_are_read():
    for has_data in (True, False):
        with server(is_new=True, has_data=has_data) as (_, client):
            wait_for_log(send_and_close("OPEN v 1", *samples("v", MAX_SAMPLES)))
            listed = client.ask("LIST v")
            assert listed == "LIST open -" + entries(listed.count(":"), "held")

            with Client() as script:
                assert set(script.ask_all(["OPEN w 1", *samples("w", MAX_SAMPLES)])) == {"OK"}
            client.expect("LIST w", "LIST open -" + entries(MAX_SAMPLES, "held"))
            time.sleep(0.2)
            assert count_logged("warn: ") == 1


run_checks(
    a_batch_is_carried_out_though_its_sender_has_gone,
    an_unknown_command_still_ends_such_a_batch,
    a_longer_batch_skips_nothing_and_is_whole_if_its_replies_are_read,
)

#!/usr/bin/env python3
# Compares the built server's rounding and corrections with exact fractions, at the largest sizes.
import random
from fractions import Fraction

from harness import MAX_CHANNELS, MAX_LINE, MAX_MILLIONTHS, MAX_TIME
from harness import run_checks, server_without_data


def words(millionths):
    return " ".join(
        f"{'-' if n < 0 else ''}{abs(n) // 10**6}.{abs(n) % 10**6:06}" for n in millionths
    )


def widest_scans_match_exact_fractions():
    rng = random.Random(1)
    first, raw, last = (
        [sign * MAX_MILLIONTHS]
        + [rng.randint(-MAX_MILLIONTHS, MAX_MILLIONTHS) for _ in range(MAX_CHANNELS - 1)]
        for sign in (1, -1, 1)
    )
    times = [0, 1, MAX_TIME // 2, rng.randrange(MAX_TIME), MAX_TIME]
    with server_without_data("1G") as client:
        client.expect(f"OPEN r {MAX_CHANNELS}", "OK")
        client.expect(f"BLANK r 0 {words(first)}", "OK 0")
        for at in times:
            client.expect(f"SAMPLE r {at} {at} {words(raw)}", "OK")
        client.expect(f"BLANK r {MAX_TIME} {words(last)}", "OK 4")
        for at in times:
            share = Fraction(at, MAX_TIME)
            wanted = [r - round(a + (b - a) * share) for a, r, b in zip(first, raw, last)]
            reply = client.ask(f"RESULT r {at}").split()
            assert reply[0] == "CORRECTED"
            assert [Fraction(word) * 10**6 for word in reply[3:]] == wanted


# Ties, and numbers just beside them, are common here.
def random_number(rng):
    whole = "0" * rng.randrange(3) + str(rng.randrange(10 ** rng.randrange(13)))
    places = "".join(rng.choices(rng.choice(["0123456789", "09"]), k=6))
    rest = rng.choice(["", "5", "5000", "50001", "49999", str(rng.randrange(10**9))])
    digits = whole + (places + rest if rest else places[: rng.randrange(7)])
    point = rng.choice([len(whole), rng.randint(0, len(digits))])
    exponent = "" if point == len(whole) else f"{rng.choice('eE')}{len(whole) - point:+03}"
    return f"{rng.choice(['', '+', '-'])}{digits[:point]}.{digits[point:]}{exponent}"


def readings_are_rounded_as_exact_fractions_are():
    rng = random.Random(1)
    floats = [rng.uniform(-1, 1) * 10.0 ** rng.randint(-12, 12) for _ in range(MAX_CHANNELS)]
    scans = [[repr(x) for x in floats], [f"{x:.18e}" for x in floats]]
    scans += [[random_number(rng) for _ in range(MAX_CHANNELS)] for _ in range(10)]
    with server_without_data("1G") as client:
        for n, scan in enumerate(scans):
            client.expect(f"OPEN r{n} {MAX_CHANNELS}", "OK")
            client.expect(f"SAMPLE r{n} s 0 {' '.join(scan)}", "OK")
            client.expect(f"CLOSE r{n}", "OK 1")
            readings = client.ask(f"RESULT r{n} s").split()[1:]
            for sent, reading in zip(scan, readings, strict=True):
                assert Fraction(reading) == round(Fraction(sent), 6), (sent, reading)

        # The last byte of the longest line breaks a tie.
        client.expect("OPEN long 1", "OK")
        client.expect("BLANK long 0 0", "OK 0")
        client.expect("SAMPLE long s 0 0.0000005".ljust(MAX_LINE - 1, "0") + "1", "OK")
        client.expect("RESULT long s", "CORRECTED 0 0 0.000001")


run_checks(
    widest_scans_match_exact_fractions,
    readings_are_rounded_as_exact_fractions_are,
)

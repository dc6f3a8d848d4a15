#!/usr/bin/env python3
"""Checks that each digit of a long point takes about as long, whatever its primes are."""
import random

from program import MB, expect_start, name


def seconds_per_digit(n):
    """Measures the list as far as its first line."""
    run = expect_start(n.split(), 500 * MB, seconds=120)
    return run.cpu_seconds / len(run.first_line)


def expect_as_fast(n, usual):
    ratio = seconds_per_digit(n) / usual
    assert ratio < 3, f"{name([n])}: each digit took {ratio:.1f} times as long"


expect_as_fast("5*2^15000000", seconds_per_digit("2^15000001"))

# A long part and a short one are multiplied in either order, and at any two lengths.
draw = random.Random(1)
usual = seconds_per_digit("2^4000001")
for long_part in ("2^4000000", "3^2500000", "7^700000*2^2000001"):
    for short_primes in (1, 2):
        short_part = draw.sample([5, 13, 10**18 + 9, 2**255 - 19], short_primes)
        expect_as_fast("*".join([long_part, *map(str, short_part)]), usual)

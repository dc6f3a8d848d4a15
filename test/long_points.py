#!/usr/bin/env python3
"""Checks that each digit of a long point takes about as long, whatever its primes are."""
from measuring import MB, expect_start, name


def seconds_per_digit(n):
    run = expect_start(n.split(), 500 * MB, seconds=90, read_for=None)
    return run.cpu_seconds / run.size


def expect_as_fast(n, usual):
    ratio = seconds_per_digit(n) / usual
    assert ratio < 3, f"{name([n])}: each digit took {ratio:.1f} times as long"


expect_as_fast("5*2^15000000", seconds_per_digit("2^15000001"))

#!/usr/bin/env python3
"""Checks that a far center's long lines don't cost the built program much memory."""
from measuring import MB, expect_start, split_primes

primes = [str(prime) for prime in split_primes(140)]

far = 10**100000
near_x, near_y = expect_start(primes, 200 * MB).first_line.split()
run = expect_start([*primes, "--center", f"{far},0"], 200 * MB, read_for=2)
assert run.first_line == f"{far + int(near_x)} {near_y}\n"

#!/usr/bin/env python3
"""Checks that the built program refuses a list that would take over 4 GB, at once and in full."""
import math

from arithmetic import split_primes
from program import MB, measure, name


def expect_refused(*arguments):
    run = measure(["points", *arguments], 200 * MB, seconds=20)
    assert (run.code, run.size) == (2, 0) and "too large to list" in run.error, name(arguments)


def around_997(exponents):
    """The arguments for a circle that has points, around a center with many classes."""
    norm = math.prod(pow(prime, exponent, 997) for prime, exponent in exponents.items()) % 997
    x, y = next((x, y) for x in range(1, 997) for y in range(997) if (x * x + y * y) % 997 == norm)
    powers = [f"{prime}^{exponent}" for prime, exponent in exponents.items()]
    return [*powers, f"1/{997 * 997}", "--center", f"{x}/997,{y}/997"]


primes = [str(prime) for prime in split_primes(140)]
for options in ([], ["--families"], ["--center", "3,-4"]):
    expect_refused("5^1000002", *options)
    expect_refused(*primes, "10^200000", *options)
    expect_refused("2^100000000000", *options)

# Counting this one's points exactly would take minutes.
expect_refused(*around_997({prime: 10**18 for prime in split_primes(20000) if prime != 997}))

#!/usr/bin/env python3
"""Checks that a number of thousands of digits is factored in seconds, if its primes are easy."""
import math
import random

from program import output_lines

draw = random.Random(1)

# Each number here takes a second or two, which leaves room for a slow machine.
TIME_LIMIT = 30


def draw_prime(low, high):
    """Returns a prime 4k + 1, so that the command has to factor the whole number."""
    while True:
        n = draw.randrange(low, high) // 4 * 4 + 1
        if all(n % divisor for divisor in range(3, math.isqrt(n) + 1, 2)):
            return n


def check(exponents):
    n = math.prod(prime**exponent for prime, exponent in exponents.items())
    lines = output_lines("count", str(n), seconds=TIME_LIMIT)
    factors = [f"{p}^{e}" if e > 1 else str(p) for p, e in sorted(exponents.items())]
    assert lines[2] == "factors: " + " * ".join(factors), factors


# From many different primes to many copies of one, all just beyond trial division.
for prime_count, copies in [(800, 1), (200, 5), (30, 40), (3, 500), (1, 2000)]:
    exponents = {}
    for _ in range(prime_count):
        exponents[draw_prime(1 << 16, 1 << 18)] = draw.randint(copies - copies // 4, copies)
    check(exponents)

# A power of one prime that's beyond rho.
check({draw_prime(10**13, 10**14): draw.randint(250, 300)})

# Rho and the prime test would each take a minute over this one.
check({1000000009: 2000})

# Powers of that length, of primes of each size up to 20 digits. An exponent that's prime is the
# hardest, since there's only one root to find.
for prime in (5, 65521, 65537, 10**7 + 121, 10**12 + 61, 10**15 + 37, 2**64 - 59, 10**20 - 11):
    most = int(18001 / math.log10(prime))
    prime_exponent = next(e for e in range(most, 0, -1) if all(e % d for d in range(2, e)))
    for exponent in (prime_exponent, draw.randint(most - 100, most)):
        check({prime: exponent})

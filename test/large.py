#!/usr/bin/env python3
"""Checks long lists and long coordinates from the built program, with Python's own integers."""
import math
import os
import subprocess


def half(x, y):
    return 0 if y > 0 or (y == 0 and x > 0) else 1


def check(exponents, multiplied_out=False):
    n = math.prod(prime**exponent for prime, exponent in exponents.items())
    predicted = 4 * math.prod(e + 1 for prime, e in exponents.items() if prime % 4 == 1)
    argument = str(n) if multiplied_out else "*".join(f"{p}^{e}" for p, e in exponents.items())
    count, previous = 0, None
    command = [os.environ["PROGRAM"], "points", argument]
    with subprocess.Popen(command, stdout=subprocess.PIPE) as program:
        for line in program.stdout:
            x, y = map(int, line.split())
            assert x * x + y * y == n, f"{argument}: {line} is off the circle"
            if previous:
                is_later = half(*previous) < half(x, y) or (
                    half(*previous) == half(x, y) and previous[0] * y > previous[1] * x
                )
                assert is_later, f"{argument}: {line} is repeated or out of order"
            count, previous = count + 1, (x, y)
    assert program.returncode == 0, f"{argument}: exit code {program.returncode}"
    assert count == predicted, f"{argument}: {count} points, but {predicted} were predicted"


split_primes = [p for p in range(5, 200, 4) if all(p % d for d in range(2, p))]

# A million points, in many batches.
check({prime: 1 for prime in split_primes[:18]})
# Every kind of prime, with coordinates of several words.
check({2: 7, 3: 4, 5: 30, 13: 30, 17: 30, 19: 2}, multiplied_out=True)
# Coordinates of over 2,000 digits.
check({2**255 - 19: 60, 5: 2})
# Points that crowd around the axes.
check({(10**30 + offset) ** 2 + 1: 4 for offset in (44, 50, 126)})
# Factors that need trial division, rho, elliptic curves and a root.
check({5: 1, 1000033: 1, 1238926361552897: 1, 2**89 - 1: 2}, multiplied_out=True)

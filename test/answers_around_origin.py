#!/usr/bin/env python3
"""Checks long lists and long coordinates from the built program, with Python's own integers."""
import math

from arithmetic import has_smaller_angle, split_primes
from program import output_lines


def check(exponents, multiplied_out=False):
    n = math.prod(prime**exponent for prime, exponent in exponents.items())
    predicted = 4 * math.prod(e + 1 for prime, e in exponents.items() if prime % 4 == 1)
    argument = str(n) if multiplied_out else "*".join(f"{p}^{e}" for p, e in exponents.items())
    count, previous = 0, None
    for line in output_lines("points", argument):
        x, y = map(int, line.split())
        assert x * x + y * y == n, f"{argument}: {line} is off the circle"
        if previous:
            is_later = has_smaller_angle(previous, (x, y))
            assert is_later, f"{argument}: {line} is repeated or out of order"
        count, previous = count + 1, (x, y)
    assert count == predicted, f"{argument}: {count} points, but {predicted} were predicted"


# A million points, in many batches.
check({prime: 1 for prime in split_primes(200)[:18]})
# Every kind of prime, with coordinates of several words.
check({2: 7, 3: 4, 5: 30, 13: 30, 17: 30, 19: 2}, multiplied_out=True)
# Coordinates of over 2,000 digits.
check({2**255 - 19: 60, 5: 2})
# Points that crowd around the axes.
check({(10**30 + offset) ** 2 + 1: 4 for offset in (44, 50, 126)})
# Factors that need trial division, rho, elliptic curves and a root.
check({5: 1, 1000033: 1, 1238926361552897: 1, 2**89 - 1: 2}, multiplied_out=True)

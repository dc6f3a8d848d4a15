#!/usr/bin/env python3
"""Checks large circles around other centers from the built program, with Python's own numbers."""
import collections
import math
import random

from arithmetic import has_smaller_angle, split_primes
from program import output_lines

draw = random.Random(1)


def times(a, b):
    return a[0] * b[0] - a[1] * b[1], a[0] * b[1] + a[1] * b[0]


def pieces(prime, exponent):
    x = next(x for x in range(1, prime) if math.isqrt(prime - x * x) ** 2 == prime - x * x)
    y = math.isqrt(prime - x * x)
    found = [(1, 0)]
    for _ in range(exponent):
        found = [times(piece, (x, y)) for piece in found] + [times(found[-1], (x, -y))]
    return found


def classes(exponents, scale):
    """Counts the spokes in each class, by trying every piece of every prime."""
    counts = collections.Counter([(1, 0), (0, 1), (-1, 0), (0, -1)])
    for prime, exponent in exponents.items():
        before, counts = counts, collections.Counter()
        for piece in pieces(prime, exponent):
            for spoke, count in before.items():
                x, y = times(spoke, piece)
                counts[x % scale, y % scale] += count
    return counts


def check(exponents, scale, reach=10, is_listed=True):
    """Draws a center within `reach` of the origin, around which the circle has points."""
    spoke, predicted = draw.choice(sorted(classes(exponents, scale).items()))
    a, b = (scale * draw.randint(-reach, reach) - part for part in spoke)
    n = "*".join(f"{p}^{e}" for p, e in exponents.items()) + f"/{scale * scale}"
    arguments = [n, "--center", f"{a}/{scale},{b}/{scale}"]
    assert output_lines("count", *arguments)[0] == f"points: {predicted}", arguments
    if not is_listed:
        return

    points = [map(int, line.split()) for line in output_lines("points", *arguments)]
    spokes = [(x * scale - a, y * scale - b) for x, y in points]
    norm = math.prod(prime**exponent for prime, exponent in exponents.items())
    assert len(spokes) == predicted, arguments
    assert all(x * x + y * y == norm for x, y in spokes), arguments
    for p, q in zip(spokes, spokes[1:]):
        assert has_smaller_angle(p, q), arguments


primes = split_primes(400)

# Many batches.
check({prime: 1 for prime in primes[:17]}, 2)
# A billion spokes, of which one in a thousand lands. Visiting them all would take minutes.
check({prime: 1 for prime in primes[:28]}, 991)
# Scales that share primes with the circle, and centers of 6,000 digits.
for scale in (65, 625, 845, 924, 1000):
    check({5: 9, 13: 8, 17: 7}, scale, reach=10**6000)
# Far too many points to list.
for scale in (7, 924, 997, 1000):
    check({prime: draw.randint(1, 60) for prime in primes[:20]}, scale, is_listed=False)

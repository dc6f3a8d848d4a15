#!/usr/bin/env python3
"""Checks the limit on memory from both sides, for each way that a list can grow.

The largest list of each shape that isn't refused has to stay within 4 GB, and has to be at least as
large as one that used to take 1 GB. Run it with the built program's path in PROGRAM, and optionally
the names of some shapes. They take about an hour in all.
"""
import math
import pathlib
import subprocess
import sys

sys.path.append(str(pathlib.Path(__file__).parent.parent / "test"))
from arithmetic import split_primes
from program import MB, expect_start, start

primes = split_primes(2000)


def plain(count):
    return [str(prime) for prime in primes[:count]]


def through_origin(pieces, scale):
    """The arguments for the circle whose spoke to the origin is a product of (x + yi)^exponent."""
    a, b = 1, 0
    for x, y, exponent in pieces:
        while exponent:
            if exponent % 2:
                a, b = (a * x - b * y) % scale, (a * y + b * x) % scale
            x, y, exponent = (x * x - y * y) % scale, 2 * x * y % scale, exponent // 2
    powers = [f"{x * x + y * y}^{exponent}" for x, y, exponent in pieces]
    return [*powers, f"1/{scale * scale}", "--center", f"{a}/{scale},{b}/{scale}"]


def alike(count, x, y, scale):
    """Primes' pieces that are all in one class."""
    pieces = []
    while len(pieces) < count:
        norm = x * x + y * y
        if all(pow(base, norm - 1, norm) == 1 for base in (2, 3, 5, 7)):
            pieces.append((x, y, 1))
        x += 2 * scale
    return pieces


# Each shape has the arguments for a size, a size that used to take 1 GB or more, and a size that's
# far too large.
shapes = {
    "one-power": (lambda e: [f"5^{e}"], 41000, 10**6),
    "two-powers": (lambda e: [f"5^{e}*13^{e}"], 27000, 10**6),
    "three-powers": (lambda e: [f"5^{e}*13^{e}*17^{e}"], 1200, 10**4),
    "long-prime": (lambda e: [f"{2**255 - 19}^{e}", "--families"], 4000, 10**5),
    "many-primes": (plain, 44, 50),
    "tens": (lambda e: [*plain(15), f"10^{e}"], 37000, 10**6),
    "long-rows": (lambda e: [*plain(16), f"3^{2 * e}"], 4 * 10**6, 10**10),
    "twos": (lambda e: [f"2^{2 * e + 1}"], 26 * 10**7, 10**11),
    "threes": (lambda e: [f"5*3^{2 * e}", "--center", "1,1"], 16 * 10**7, 10**11),
    "scale-power": (lambda e: through_origin([(2, 1, e), (3, 2, 1)], 5), 22 * 10**7, 10**11),
    "thinned-power": (lambda e: through_origin([(2, 1, e)], 997), 41000, 10**6),
    "thinned-powers": (
        lambda e: through_origin([(2, 1, e), (3, 2, e), (4, 1, e)], 997), 900, 10**5
    ),
    "thinned-primes": (
        lambda n: through_origin(alike(n, 2, 101, 101) + alike(20, 10**6 + 4, 1, 101), 101), 40, 50
    ),
}


def is_refused(arguments):
    with start(["points", *arguments], streams=subprocess.DEVNULL) as program:
        try:
            return program.wait(timeout=2) == 2
        except subprocess.TimeoutExpired:
            program.kill()
            return False


for name in sys.argv[1:] or shapes:
    shape, low, high = shapes[name]
    assert is_refused(shape(high)), f"{name}: the size {high} wasn't refused"
    while high > low * 1.01 + 1:
        middle = max(math.isqrt(low * high), low + 1)
        low, high = (low, middle) if is_refused(shape(middle)) else (middle, high)

    run = expect_start(shape(low), 4000 * MB, seconds=1800, read_for=5)
    print(f"{name}: the size {low} took {run.peak // MB} MB", flush=True)

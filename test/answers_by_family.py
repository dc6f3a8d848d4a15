#!/usr/bin/env python3
"""Checks long lists of families from the built program, by grouping its full lists in Python."""
from arithmetic import split_primes
from program import output_lines


def check(norm, a=0, b=0, scale=1):
    """The center is (a, b) / scale, and the squared radius is norm / scale²."""
    arguments = [f"{norm}/{scale * scale}", "--center", f"{a}/{scale},{b}/{scale}"]
    families = {}
    for line in output_lines("points", *arguments):
        x, y = map(int, line.split())
        lengths = frozenset([abs(x * scale - a), abs(y * scale - b)])
        families.setdefault(lengths, []).append(line)
    expected = [f"{family[0]} {len(family)}" for family in families.values()]
    assert output_lines("points", *arguments, "--families") == expected, arguments


# These primes are 1 mod 24, so that the circles below meet the grid around thirds and quarters.
crowded = "*".join([str(p) for p in split_primes(1100) if p % 24 == 1][:16])

# The last family ends a batch, or is in the middle of one.
check(crowded)
check(f"73*{crowded}")
# Several batches, around a center with each other set of mirrors that keep the grid.
for a, b, scale in [(1, -1, 2), (1, 0, 2), (1, 2, 4), (2, 1, 4), (1, 1, 3), (1, 2, 3), (1, 2, 5)]:
    check(f"{a * a + b * b}*{crowded}", a, b, scale)
# Long coordinates, with a family on the axes and then on the diagonals.
check(f"{2**255 - 19}^60 * 5^2")
check(f"{2**255 - 19}^60 * 5^2 * 2", 10**6000, -7)
# Points that crowd around the axes, and then around the diagonals.
near_axes = "*".join(f"{(10**30 + offset) ** 2 + 1}^4" for offset in (44, 50, 126))
check(near_axes)
check(f"2*{near_axes}")

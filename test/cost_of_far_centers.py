#!/usr/bin/env python3
"""Checks that a far center's long lines don't cost the built program much memory."""
import random

from arithmetic import split_primes
from program import MB, expect_start

primes = [str(prime) for prime in split_primes(140)]

far = 10**100000
near_x, near_y = expect_start(primes, 200 * MB).first_line.split()
run = expect_start([*primes, "--center", f"{far},0"], 200 * MB, read_for=2)
assert run.first_line == f"{far + int(near_x)} {near_y}\n"

# Either coordinate may be long, on either side of the origin, whatever the radius and the layout.
# These primes are 1 mod 3, so that the circles meet the grid around thirds.
crowded = [str(prime) for prime in split_primes(400) if prime % 3 == 1]
draw = random.Random(1)
for digits in (300, 3000, 30000, 120000):
    for options in ([], ["--families"]):
        scale = draw.choice([1, 2, 3])
        radius = f"7^{draw.choice([0, 2, 60, 2000])}"
        lengths = draw.sample([digits, draw.randint(1, 4000)], 2)
        x, y = (draw.choice([-1, 1]) * draw.randrange(10**length) * scale for length in lengths)
        n = [*crowded, f"{radius}/{scale * scale}"]
        center = f"{x + 1}/{scale},{y}/{scale}"
        expect_start([*n, "--center", center, *options], 200 * MB, read_for=0.3)

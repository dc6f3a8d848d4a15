# Notes

## Rules that must always hold
These hold around any center.
1. Every listed point is whole, and lies exactly on the circle.
2. A list stands for each of the circle's points exactly once, and so for as many as the prime
   factors predict. A line stands for its own point. With `--families`, it stands for a whole
   family, and gives that family's first point and its number of whole points.
3. The lines come in order of angle around the center, however close two of their points are.
4. When there are no points, a prime that's named really makes them impossible.
5. The circle that's called the smallest has the points that were asked for. If that's at least one,
   no smaller circle around that center has, even with a fractional squared radius.
6. Moving the center by whole steps moves every point by those steps, and changes neither their
   order, their count nor the smallest squared radius.
7. `points` lists a circle within 4 GB, or refuses it before printing anything. That rests on the
   estimate in src/footprint.stet, so run slow/limit.py after changing what a list keeps in memory.

## Other rules
- A product's terms needn't be prime or in order, and may have spaces around them, as may its
  denominator. Anything to the power 0 is 1, even 0.
- A center has no spaces and no plus signs.
- If several primes rule points out, the one that's named is the first that's found, and the rest of
  N isn't factored. If any is below 65,536, that's the smallest, on either side of the `/`.
- Around a whole center, the smallest circle with exactly 0 points has the squared radius 3, the
  least whole one.
- A numerator of over 1,000 digits is shown as a product, which the commands accept as input. A
  denominator is always shown in digits.
- If the reader closes the pipe, as `head` does, the command ends quietly with 141.

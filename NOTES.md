# Notes

## Open questions
None.

## Rules that must always hold
These hold around any center.
1. Every listed point is whole, and lies exactly on the circle.
2. No point is listed twice.
3. No point is missing: the list is as long as the count predicted from the prime factors.
4. The points come in order of angle around the center, however close two of them are.
5. When there are no points, a prime that's named really makes them impossible.
6. The circle that's called the smallest has the points that were asked for. If that's at least one,
   no smaller circle around that center has, even with a fractional squared radius.
7. Moving the center by whole steps moves every point by those steps, and changes neither their
   order, their count nor the smallest squared radius.
8. With `--families`, each line's point is one that's listed without it, and the lines keep that
   order.
9. Each family has exactly one line, which gives its first point and its number of whole points. So
   for rule 3, it's those numbers that add up to the predicted count.
10. `points` lists a circle within 4 GB, or refuses it before printing anything. The estimate in
    src/footprint.stet decides, so run slow/limit.py after changing what a list keeps in memory.

## Other rules
- A product's terms needn't be prime or in order, and may have spaces around them, as may its
  denominator. Anything to the power 0 is 1, even 0.
- A center has no spaces and no plus signs.
- If several primes rule points out, the one that's named is the first that's found, and the rest of
  N isn't factored. If any is below 65,536, that's the smallest, on either side of the `/`.
- Around a whole center, the smallest circle with exactly 0 points has the squared radius 3, the
  least whole one.
- A numerator of over 1,000 digits is shown as a product, which the commands accept as input. A
  denominator is always shown in digits.
- Each exponent, each prime's exponent in N, and the count given to `smallest` have to be below 2^63.
- A circle with no points is never refused as too large, however large it is.
- `points` also refuses any circle with over 2^48 points. With `--families`, that limit is still on
  points and not on lines.
- If the reader closes the pipe, as `head` does, the command ends quietly with 141.

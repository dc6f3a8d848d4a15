# Notes

## Open questions
- What should `--families` print around a center that's neither whole nor the middle of a cell? The
  ticket asks for one line for each family, with any `--center`. It also says that the lines cover
  the first eighth of the turn, and that k is 8 or 4. Around such a center these can't all hold, since
  some mirror images miss the grid: `points 25/4 --center 1/2,0` has a family of 2 at 0°, and one of 4
  that starts at 53°. Stopping at the diagonal would lose points, against rule 3. So every family
  gets its line, at whatever angle, and k counts its whole points, which may be 2 or 1. The other
  choice would be to refuse those centers.

## Rules that must always hold
These hold around any center.
1. Every listed point is whole, and lies exactly on the circle.
2. No point is listed twice.
3. No point is missing: the list is as long as the count predicted from the prime factors.
4. The points come in order of angle around the center, however close two of them are.
5. When there are no points, a prime that's named really makes them impossible.
6. The circle that's called the smallest has the points that were asked for. If that's at least one,
   no smaller circle around that center has, even with a fractional squared radius.
7. Moving the center by whole steps moves every point by those steps, and changes neither their
   order, their count nor the smallest squared radius.
8. With `--families`, each line's point is one that's listed without it, and the lines keep that
   order.
9. Each family has exactly one line, which gives its first point and its number of whole points. So
   for rule 3, it's those numbers that add up to the predicted count.

## Other rules
- A product's terms needn't be prime or in order, and may have spaces around them, as may its
  denominator. Anything to the power 0 is 1, even 0.
- A center has no spaces and no plus signs.
- If several primes rule points out, the one that's named is the first that's found, and the rest of
  N isn't factored. If any is below 65,536, that's the smallest, on either side of the `/`.
- Around a whole center, the smallest circle with exactly 0 points has the squared radius 3, the
  least whole one.
- A numerator of over 1,000 digits is shown as a product, which the commands accept as input. A
  denominator is always shown in digits.
- Each exponent, each prime's exponent in N, and the count given to `smallest` have to be below 2^63.
- `points` refuses a circle with over 2^48 points, or a squared radius of over about 2^48 bits.
  `count` accepts both. With `--families`, the limit is still on points and not on lines.
- If the reader closes the pipe, as `head` does, the command ends quietly with 141.

# Notes

## Open questions
- Does "a requested number of points" mean exactly that many, or at least that many? `smallest`
  takes it as exactly, and `--at-least` gives the other reading.
- Is a radius of 0 a circle? Here it is, with the origin as its one point.
- Is a circle with no points an error? `points` says why on standard error and exits with 1, as
  grep does when it finds nothing. For `count`, 0 is an ordinary answer.

## Rules that must always hold
1. Every listed point lies exactly on the circle.
2. No point is listed twice.
3. No point is missing: the list is as long as the count predicted from the prime factors.
4. The points come in order of angle, however close two of them are.
5. When there are no points, the prime that's named really makes them impossible.
6. The circle that's called the smallest has the points that were asked for, and no smaller one has.

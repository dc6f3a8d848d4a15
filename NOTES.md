# Notes

## Open questions
- Does "a requested number of points" mean exactly that many, or at least that many? `smallest`
  takes it as exactly, and `--at-least` gives the other reading.
- Is a radius of 0 a circle? Here it is, with the origin as its one point.
- Is a circle with no points an error? `points` says why on standard error and exits with 1, as
  grep does when it finds nothing. For `count`, 0 is an ordinary answer.
- Is a probable prime good enough? A factor above 2^64 is taken as prime if it passes the
  Baillie-PSW test, and rules 3 and 5 rest on that. The alternatives are to mark such factors in the
  output, or to prove each one prime, which is much slower and needs much more code.
- Should factoring ever give up? An N with two primes of 40 digits keeps every core busy, silently,
  until it's interrupted. The alternative is a time limit, and a refusal that shows the hard part.
- Does `points` have to list a high power of one prime? It holds that power's points in memory, so
  `5^60000` needs 2.5 GB and `5^1000000` runs out. `smallest` gives such circles for four times a
  large prime. The alternatives are to refuse above a memory limit, or to spread the power over both
  tables, in which case the sweep would have to drop repeats.

## Rules that must always hold
1. Every listed point lies exactly on the circle.
2. No point is listed twice.
3. No point is missing: the list is as long as the count predicted from the prime factors.
4. The points come in order of angle, however close two of them are.
5. When there are no points, the prime that's named really makes them impossible.
6. The circle that's called the smallest has the points that were asked for, and no smaller one has.

## Other rules
- A product's terms needn't be prime or in order, and may have spaces around them. Anything to the
  power 0 is 1, even 0.
- If several primes rule points out, the one that's named is the first that's found, and the rest of
  N isn't factored. If any is below 65,536, that's the smallest.
- The smallest circle with exactly 0 points has the squared radius 3, since only whole ones count.
- A squared radius of over 1,000 digits is shown as a product, which the commands accept as input.
- Each prime's exponent, and the count given to `smallest`, have to be below 2^63.
- `points` refuses a circle with over 2^48 points, or a squared radius of over about 2^48 bits.
  `count` accepts both.
- If the reader closes the pipe, as `head` does, the command ends quietly with 141.

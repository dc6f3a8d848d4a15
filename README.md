# Whole points on a circle

`circle` finds every pair of whole numbers with x² + y² = N. It factors N, splits each suitable
prime into two squares, and multiplies the pieces back together as complex integers.

Build it with `stet release -o out/circle`.

## Using it

`points` lists a circle, counterclockwise from the positive x axis.

    $ out/circle points 5
    2 1
    1 2
    -1 2
    -2 1
    -2 -1
    -1 -2
    1 -2
    2 -1
    $ out/circle points 315
    circle: no points: the prime 7 is 3 mod 4, and its exponent (1) is odd

`count` predicts the length of that list from the primes. In either command, N is a number of any
length or a product. Several arguments are multiplied, so `325`, `'5^2*13'` and `25 13` are the same.

    $ out/circle count '5^2*13'
    points: 24
    squared radius: 325
    factors: 5^2 * 13
      5 = 2^2 + 1^2
      13 = 3^2 + 2^2

`smallest` finds the smallest circle around the origin with exactly so many points, or with
`--at-least`, that many or more.

    $ out/circle smallest 28
    points: 28
    squared radius: 15625
    factors: 5^6
      5 = 2^2 + 1^2
    $ out/circle smallest 28 --at-least
    points: 32
    squared radius: 1105
    factors: 5 * 13 * 17
      5 = 2^2 + 1^2
      13 = 3^2 + 2^2
      17 = 4^2 + 1^2

The exit code is 1 if there are no points to list or no such circle, 2 if the input is refused, and 3
if the output couldn't be written.

## Time and memory

These were measured on four cores.

- Points are printed as they're found. The 268 million points of a product of 26 primes (15 GB) took
  36 s and 15 MB. Memory grows as the square root of the count, unless most of the points come from
  one prime's power: `5^30000` prints 2.5 GB and needs 630 MB.
- Factoring takes a time that depends on N's second largest prime: under a second for 20 digits,
  about ten seconds for 25, and steeply more beyond. It never gives up, so if you know N's primes,
  give it as a product.
- `smallest` took under 0.1 s, even on counts near 2⁶³.

## What's proved, checked and tested

**Proved**
- The pieces are multiplied into two tables. Any entry of one times any entry of the other lies on
  the circle of the factors that were found.
- A number that's named for ruling points out is 3 mod 4, and the exponent given with it is odd. If
  none is named, no factor that was found is like that. The predicted count is 0 just when one is
  named.

**Checked on every run,** which stops with a panic if a check fails
- Each prime equals the two squares that it's split into.
- Before a point is printed, it's on the circle and at a greater angle than the one before, so none
  is repeated. Each quadrant ends with exactly a quarter of the predicted count. These checks use the
  product of the factors that were found, and come before a point gets its quadrant and its digits.

**Only tested**
- Reading N, factoring it, the count's formula and the printed text. Lists are compared with a brute
  force search, and long ones are checked with Python's integers.
- That `smallest` gives the right count and that no smaller circle does, against a tally of all
  circles up to 500,000 and an unpruned search.
- That the factors are prime. This uses the Baillie-PSW test, which is known to be exact below 2⁶⁴.
  No larger number is known to fool it, but one that did could make the count and the list both wrong.

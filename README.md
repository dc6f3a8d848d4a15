# Whole points on a circle

`circle` is for puzzle setters and grid designers, who want circles that pass through many points
with whole coordinates. It finds the smallest circle that has enough of those points, and it counts
or lists them on any circle that you give it.

A circle is given by its squared radius, which is called N here. So N = 25 is the circle of radius
5, and its points are the whole x and y with x² + y² = 25. The command finds them by factoring N,
writing each suitable prime as two squares, and multiplying those pieces together as complex
integers.

## Finding a circle and listing it

Build the command with `stet release -o out/circle`. Say that a puzzle needs a circle with at least
10 points. First ask for the smallest one.

    $ out/circle smallest 10 --at-least
    points: 12
    squared radius: 25
    factors: 5^2
      5 = 2^2 + 1^2

Then give its squared radius to `points`. Each line has a point's x and y, and they go
counterclockwise around the center, from the direction of increasing x.

    $ out/circle points 25
    5 0
    4 3
    3 4
    0 5
    -3 4
    -4 3
    -5 0
    -4 -3
    -3 -4
    0 -5
    3 -4
    4 -3

## More that it can do

Without `--at-least`, `smallest` finds the smallest circle with exactly that many points. That may
be far larger than one with a few more: 32 points only need N = 1105.

    $ out/circle smallest 28
    points: 28
    squared radius: 15625
    factors: 5^6
      5 = 2^2 + 1^2

`count` predicts the number of points from N's primes, without listing them. For `count` and
`points`, N is a number of any length or a product. Several arguments are multiplied, so `325`,
`'5^2*13'` and `25 13` are the same.

    $ out/circle count '5^2*13'
    points: 24
    squared radius: 325
    factors: 5^2 * 13
      5 = 2^2 + 1^2
      13 = 3^2 + 2^2

If a circle has no points, both commands say why.

    $ out/circle points 315
    circle: no points: the prime 7 is 3 mod 4, and its exponent (1) is odd

### Other centers, and fractions

The center is the origin, unless a command is given `--center X,Y`. Each coordinate is a whole
number or a fraction, of any length, and may be negative. Once they're reduced, their least common
denominator can be at most 1,000. Any argument of N may end in `/` and a whole number, as in `25/2`
or `'5^2*13 / 4'`.

    $ out/circle points 25/2 25/9 --center -5/6,13/6
    5 3
    0 8
    -6 5
    -5 -2
    2 -3
    $ out/circle count 29/49 --center 1/7,0
    points: 0
    squared radius: 29/49
    center: 1/7,0
    reason: no whole point is at that distance from the center

A prime in N's denominator can rule points out too, and is named with a negative exponent. A radius
of 0 is a circle, with one point if its center is whole, and otherwise none.

For `smallest`, the coordinates have to be multiples of 1/2. Points come in twos around the middle
of an edge, and in fours around the middle of a cell.

    $ out/circle smallest 12 --center 1/2,1/2
    points: 12
    squared radius: 25/2
    center: 1/2,1/2
    factors: 5^2 / 2
      5 = 2^2 + 1^2

### Families of mirror images

Two points are in one family if mirroring takes one to the other, in one or more of the horizontal,
vertical and diagonal lines through the center. `points --families` prints one line for each family,
as `x y k`: its first point in the usual order, and how many points it has.

    $ out/circle points 325 --families
    18 1 8
    17 6 8
    15 10 8

Around a whole center or the middle of a cell, the lines cover the first eighth of the turn, up to
and including the diagonal. There k is 8, or 4 on a mirror line, or 1 if the radius is 0.

Around any other center, some mirror images miss the grid, and aren't counted. So k is 4, 2 or 1,
and a family may start later in the turn. The k's still add up to the circle's count.

    $ out/circle points 25/4 --center 1/2,0 --families
    3 0 2
    2 2 4

### Exit codes

The exit code is 1 if there are no points to list or no such circle, 2 if the input is refused, and
3 if the output couldn't be written. It's 101 if a check fails, and 102 if memory runs out, unless
the system kills the command first.

## Limits, time and memory

Each exponent, each prime's exponent in N, and the count given to `smallest` have to be below 2⁶³.

`points` refuses a circle that has over 2⁴⁸ points, or whose list would take over 4 GB of memory. It
does so before any line, within seconds of factoring N, around any center and with or without
`--families`. Its estimate of the memory errs on the high side, so a list that would take 1.3 GB or
more may be refused too. A circle with no points is never refused as too large, and `count` and
`smallest` have neither of these limits.

Points are printed as they're found, so a circle with many different primes takes little memory. On
four cores, the 268 million points of a product of 26 primes took 39 s and 21 MB. These circles need
far more:
- A high power of a prime 4k + 1 is costly, even if the center leaves few of its points. `5^30000`
  needs 660 MB, and twice that exponent is refused. `5^1200*13^1200*17^1200` needs 3 GB. A power of
  10 is a power of 5 too.
- A very long N needs about 20 times its own size, however few points it has. Powers of 2 are
  refused from about `2^680000000`.
- Around a fractional center, a few circles need memory in proportion to their number of points.

Factoring never gives up, so give N as a product if you can. For an N of about 60 digits, it takes a
few seconds if the second largest prime has 20 digits, ten or twenty if it has 25, and steeply more
beyond that. A longer N is slower, and a denominator is factored too. Once N is factored, `count`
usually answers at once, though a hundred huge powers around a fine center take a few seconds.
`smallest` takes less than a second.

## What's proved, checked and tested

The proofs measure an answer against the whole points that its circle really has. src/theory defines
those without any primes, in points.stet, spokes.stet, families.stet and listings.stet. The rest of
that folder proves the number theory that they need, including Fermat's and Jacobi's theorems on two
squares. Each command's claims are in src/main.stet.

### What the proofs suppose

Some of the proofs suppose that the factors that were found in N are really prime. Each of them came
from a proved sieve or passed the Baillie-PSW test, which is known to be exact below 2⁶⁴. A larger
one is only a probable prime. No number is known to fool the test, but one that did could make the
count and the list both wrong.

The proofs are all about the answers that are given. No command is proved to finish, or never to
panic or refuse.

### What's proved

These hold around any center.
- The factors that are found, over the denominator, multiply back to the N that was read.
- If those factors are really prime, the count that `count` prints is the circle's true number of
  points.
- A circle that's said to have no points really has none, if the prime that's named is really prime.
  Where none is named, this supposes that all of the factors are.
- A prime that's named as the reason is 3 mod 4, and the exponent given with it is odd. If N is
  whole, that power of it divides N. If it's really prime, that's its true exponent in N, whether or
  not N is whole.
- The circle from `smallest` has the points that were asked for, and the count that's printed is its
  true one. If `smallest` says that no circle has that many, none has.
- If at least one point was asked for, no smaller circle around that center would do, whole or
  fractional. Without `--at-least`, this supposes that the prime test is exact below 2⁶⁴, since it's
  used to factor the count. That's a published result, and isn't proved here.
- Moving the center by whole steps changes neither a circle's true count, nor the distance and angle
  of a point that moves with it.
- The exit code is only 0 after a complete answer to the command that was read, or after help.

### What's checked on every run

The command stops with a panic if one of these checks fails.
- Each divisor that's found leaves no remainder, and no factor divides another.
- Each prime equals the two squares that it's split into.
- The primes that are found in a denominator, N's or the center's, leave nothing over.
- A center is in lowest terms.
- Before a point is printed, it has to be whole, on the circle, and past the last one's angle.
- After the last line, the list has to have as many points as were predicted. With `--families`,
  it's the k's that have to add up to that.

The code that finds the points isn't proved, so a list relies on those last two checks. The checks
themselves are proved, and so are picking the families and writing the lines. So these hold when
`points` exits with 0.
- Every line is a whole point of the circle, none is repeated, and they're in order of angle.
- With `--families`, each line has the first point of its family and that family's true size, and no
  two lines are of the same family.
- If N's factors are really prime, no point is missing, or with `--families`, no family.

Only the check after the last line would notice a missing point. A list that's cut short, as by
`head`, never gets that check.

### What's only tested

- Reading the command line, N and the center is only tested, and so is showing N in lowest terms.
- The prime test is compared with trial division, an exact test for 64-bit numbers, and published
  lists of primes and pseudoprimes.
- Only tests show that valid input gets an answer, and so that the checks above pass. They compare
  lists with a brute force search, and check long ones with Python's integers.
- The limit on memory is only tested, and so is whether a circle that's refused as too large really
  is. slow/limit.py takes about an hour, so it's run by hand. For each of 13 ways that a list can
  grow, it measures the largest one that isn't refused.
- Tests show that families start in the first eighth and have 8 or 4 points, around the centers
  where they do.
- Nothing is proved about how a product is written out, the lines after the count and the squared
  radius, the messages on standard error, or which exit code each refusal gets. Tests cover those.

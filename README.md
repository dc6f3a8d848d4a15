# Whole points on a circle

`circle` finds every pair of whole numbers with (x − X)² + (y − Y)² = N. It factors N, splits each
suitable prime into two squares, and multiplies the pieces back together as complex integers.

Build it with `stet release -o out/circle`.

## Using it

`points` lists a circle, counterclockwise around its center from the direction of increasing x.

    $ out/circle points 5
    2 1
    1 2
    -1 2
    -2 1
    -2 -1
    -1 -2
    1 -2
    2 -1
    $ out/circle points 315
    circle: no points: the prime 7 is 3 mod 4, and its exponent (1) is odd

`count` predicts the length of that list from the primes. In either command, N is a number of any
length or a product. Several arguments are multiplied, so `325`, `'5^2*13'` and `25 13` are the
same.

    $ out/circle count '5^2*13'
    points: 24
    squared radius: 325
    factors: 5^2 * 13
      5 = 2^2 + 1^2
      13 = 3^2 + 2^2

`smallest` finds the smallest circle with exactly so many points, or with `--at-least`, that many or
more.

    $ out/circle smallest 28
    points: 28
    squared radius: 15625
    factors: 5^6
      5 = 2^2 + 1^2
    $ out/circle smallest 28 --at-least
    points: 32
    squared radius: 1105
    factors: 5 * 13 * 17
      5 = 2^2 + 1^2
      13 = 3^2 + 2^2
      17 = 4^2 + 1^2

### Other centers, and fractions

The center is the origin, unless a command is given `--center X,Y`. Each coordinate is a whole
number or a fraction, of any length, and may be negative. Once they're reduced, their least common
denominator can be at most 1,000. Any argument of N may end in `/` and a whole number, as in `25/2`
or `'5^2*13 / 4'`.

    $ out/circle points 25/2 25/9 --center -5/6,13/6
    5 3
    0 8
    -6 5
    -5 -2
    2 -3
    $ out/circle count 29/49 --center 1/7,0
    points: 0
    squared radius: 29/49
    center: 1/7,0
    reason: no whole point is at that distance from the center

A prime in N's denominator can rule points out too, and is named with a negative exponent. A radius
of 0 is a circle, with one point if its center is whole, and otherwise none.

For `smallest`, the coordinates have to be multiples of 1/2. Points come in twos around the middle
of an edge, and in fours around the middle of a cell.

    $ out/circle smallest 12 --center 1/2,1/2
    points: 12
    squared radius: 25/2
    center: 1/2,1/2
    factors: 5^2 / 2
      5 = 2^2 + 1^2

### Families of mirror images

Two points are in one family if mirroring takes one to the other, in one or more of the horizontal,
vertical and diagonal lines through the center. `points --families` prints one line for each family,
as `x y k`: its first point in the usual order, and how many points it has.

    $ out/circle points 325 --families
    18 1 8
    17 6 8
    15 10 8

Around a whole center or the middle of a cell, the lines cover the first eighth of the turn, up to
and including the diagonal. There k is 8, or 4 on a mirror line, or 1 if the radius is 0.

Around any other center, some mirror images miss the grid, and aren't counted. So k is 4, 2 or 1,
and a family may start later in the turn. The k's still add up to the circle's count.

    $ out/circle points 25/4 --center 1/2,0 --families
    3 0 2
    2 2 4

### Exit codes

The exit code is 1 if there are no points to list or no such circle, 2 if the input is refused, and
3 if the output couldn't be written. It's 101 if a check fails, and 102 if memory runs out, unless
the system kills the command first.

## Time and memory

These were measured on four cores.

- No list takes over 4 GB. `points` estimates a list's memory from N's primes, and if that's more,
  it refuses with exit code 2 before any line, within seconds of factoring N. That goes for any
  center, and for `--families`. The estimate errs on the high side, so a list that would take 1.3 GB
  or more may be refused too. `count` and `smallest` have no such limit.
- Points are printed as they're found, from two tables whose products they are. So memory goes as
  the tables' length times the length of a point. With many primes, each table has about the square
  root of the count: the 268 million points of a product of 26 primes (15 GB) took 39 s and 21 MB.
- A prime's power isn't shared between the tables, so a few high powers need far more, all of it
  before the first line. `5^30000` prints 2.5 GB and needs 660 MB, twice that exponent is refused,
  and `5^1200*13^1200*17^1200` needs 3 GB. A power of 10 is a power of 5 too.
- Around a fractional center, the tables only keep what leads to a whole point. They're usually near
  the square root of the count there too, but for some circles they're nearly as long as the list.
  A high power needs its memory even if the center leaves few of its points.
- A very long N needs about 20 times its own size, however few points it has. `2^15000001` took 7 s
  and 50 MB, and powers of 2 are refused from about `2^680000000`.
- A far center takes little memory: 131,072 points around one of 100,000 digits needed about 20 MB.
- Around another center, each listed point takes about half as long again.
- `--families` stops after the last family, which for those 26 primes took 6 s. It needs as much
  memory as the full list.
- `count` lists nothing. Around a center with a denominator near 1,000, 20 primes with
  exponents near 10¹⁸ took 0.3 s, and 100 took 3 or 4 s.
- Factoring takes a time that depends on N's second largest prime, and on luck: a few seconds for 20
  digits, ten or twenty for 25, and steeply more beyond. That's for an N of about 60 digits, and
  longer is slower. Multiplied out, 800 five-digit primes took 1 s, and 100 ten-digit ones 14 s.
  A power of one prime is quick: the 18,001 digits of 1000000009^2000 took 0.1 s.
- Factoring never gives up, so give N as a product if you can. The terms share the time, so a
  hard one doesn't hide a prime in another that rules points out. N's denominator is factored too,
  once anything that it shares with the numerator has been canceled.
- `smallest` took under 0.2 s, even on counts near 2⁶³.

## What's proved, checked and tested

The claims measure an answer against the whole points that its circle really has, which points.stet,
spokes.stet and families.stet in src/theory define without any primes. The rest of that folder proves
the number theory that they need, including Fermat's and Jacobi's theorems on two squares. src/proofs
has the lemmas about the code, and src/main.stet has each command's claims.

**Proved,** around any center
- The factors that are found, over the denominator, multiply back to the N that was read.
- The count that `count` prints is the circle's true number of points.†
- A circle that's said to have no points really has none.†
- A prime that's named as the reason is 3 mod 4, and the exponent given with it is odd. If N is
  whole, that power of the prime divides N. Whole or not, it's the prime's true exponent in N.†
- The circle from `smallest` has the points that were asked for, and the count that's printed is its
  true one. If at least one was asked for, no smaller circle around that center would do, whole or
  fractional.‡ If it says that no circle has that many, none has.
- Moving the center by whole steps changes neither a circle's true count, nor the distance and angle
  of a point that moves with it.
- The exit code is only 0 after a complete answer to the command that was read, or after help.

All of that is about the answers that are given. No command is proved to finish, or never to panic
or refuse.

† If the factors, or the one that's named, are really prime. Each came from a proved sieve or passed
the Baillie-PSW test, which is known to be exact below 2⁶⁴. A larger one is only a probable prime.
No number is known to fool the test, but one that did could make the count and the list both wrong.

‡ Without `--at-least`, this supposes that the prime test is exact below 2⁶⁴, since it's used to
factor the count. That's a published result, and isn't proved here.

**Checked on every run,** which stops with a panic if a check fails
- Each divisor that's found leaves no remainder, and no factor divides another.
- Each prime equals the two squares that it's split into.
- The primes that are found in a denominator, N's or the center's, leave nothing over.
- A center is in lowest terms.
- Before a point is printed: it's whole, it's on the circle, and its angle is past the last one's.
- After the last line: the list has as many points as were predicted. With `--families`, it's the
  k's that have to add up to that.

The code that finds the points isn't proved, so a list relies on those last two checks. The checks
themselves are proved, and so are picking the families and writing the lines. So when `points` exits
with 0:
- Every line is a whole point of the circle, none is repeated, and they're in order of angle.
- With `--families`, each line has the first point of its family and that family's true size, and no
  two lines are of the same family.
- No point is missing, or with `--families`, no family.†

Only the check after the last line would notice a missing point. A list that's cut short, as by
`head`, never gets that check.

**Only tested**
- Reading the command line, N and the center, and that N is shown in lowest terms.
- The prime test, against trial division, an exact test for 64-bit numbers, and published lists of
  primes and pseudoprimes.
- That valid input gets an answer, and so that the checks above pass. Lists are compared with a
  brute force search, and long ones are checked with Python's integers.
- The limit on memory, and that a circle that's refused as too large really is. slow/limit.py, which
  the gate doesn't run, measures the largest list of each of 13 shapes that isn't refused.
- That families start in the first eighth and have 8 or 4 points, around the centers where they do.
- How a product is written out, the lines after the count and the squared radius, the messages on
  standard error, and which exit code each refusal gets.

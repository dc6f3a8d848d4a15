# Reviews

## 2027-01-08, at 22d63c9

No wrong answer and no panic was found. Both bugs are about cost, and need unusual input.

### What was tried
- 6,000 random circles against a brute force search in Python, with `points`, `--families` and
  `count`. The centers had denominators up to 1,000, on and off each mirror line, and up to 10⁴⁰ away.
- 2,500 circles built from known complex primes, with coordinates at the edges of 1 to 5 words and
  of 100 words. Each `factors:` line was read back in, too.
- 1,000 random counts for `smallest`, up to 2⁶³, with each circle that it found given to `count`.
- Strong pseudoprimes, high powers, 5,000 terms, numbers of 100,000 digits and exponents at 2⁶³.
- Malformed numbers and centers, repeated and misplaced options, a full disk and a closed output.

### Bugs
1. **Eight very long points take minutes.** `points '5*2^15000000'`
   - Right: a few seconds. The points are (2, 1) times 2^7500000 and its images, which Python's
     `decimal` writes in 0.4 s. `points '2^15000001'` prints half as much, in 6 s.
   - Seen: the right 8 lines, after 209 s. The time goes as the square of the exponent: 1 s at
     1,000,000, 16 s at 4,000,000 and 96 s at 10,000,000. Likewise `points '5*3^6000000'` took 88 s,
     and `points '3^6000000'` 2 s.
2. **Around a fractional center, memory can grow in proportion to the count.** This input was built
   for the purpose. Its 48 primes each have the exponent 1, and it has 16,777,216 points.

       points --center 52/101,3/101 1/10201 5 10301 19801 20201 21013 21017 41213 41333 41617 \
         41893 102217 103837 162413 163337 164837 165437 185441 186601 202409 202817 205237 \
         206897 263009 263489 267049 267569 344213 346601 347041 347257 348253 348661 366029 \
         367261 368453 369133 508237 508637 511873 512497 530861 531701 588229 589109 595097 \
         595949 690037 690889

   - Right: tens of MB. README.md says that memory grows as the square root of the count, unless
     most of the points come from one prime's power, and gives 15 MB for 268 million points.
   - Seen: 5.6 GB, and 38 s before the first line. Its first 44 primes around `57/101,93/101` took
     1.3 GB for a quarter of the points, and its first 40 around `14/101,56/101` took 318 MB for a
     sixteenth.

### Known gaps, for the owner to decide
- **A high power of one prime needs gigabytes, however few lines it has.**
  `points 5^60000/994009 --center 916/997,0` took 2.5 GB and 29 s for 241 points, and
  `points 5^60000 --families` took 2.5 GB too. `smallest` names such circles whenever a quarter of the
  count is a large prime. Nothing refuses them before memory runs out.
- **Factoring goes on in silence, even where the outcome doesn't depend on it.** With p and q primes
  of 40 digits, and pq multiplied out, `points` was stopped after 15 s on each of these: `1/pq` and
  `pq/2`, which can't have points around the origin, and pq times the first 60 primes 4k + 1, which
  can't be listed.
- **A list that's cut short, as by `head`, isn't checked for missing points.** Only the total at the
  end would show one. None was seen.
- **The open question in NOTES.md stands.** Around a center such as `1/2,0`, `--families` prints lines
  past the first eighth, and a k of 2, or 1 around some others. The ticket allows neither, but
  these lines matched the brute force search, and leaving them out would lose points.

## 2027-01-08, second review, at 0372220

No wrong answer and no panic was found. All three bugs are about cost, and need very long numbers.
The code hasn't changed since the review above, so its two bugs are still open.

### What was tried
- 9,000 numbers, multiplied out from known primes of 5 to 12 digits, with powers up to 7. Many had
  primes of nearly the same size. All were factored rightly, the slowest in 0.5 s.
- 1,500 circles against a model in Python, with `points`, `--families` and `count`. Most centers had
  denominators with repeated primes, such as 625, 845 or 1,000, and N had those primes too, to powers
  of up to 300. The longest list had 442,368 lines.
- `smallest` on 974 counts, around each of its three kinds of center, against a search of every way
  to factor the count. They were small, or had only the primes 2, 3 and 5, and went up to 2⁶³.
- A reader that waits for 130 s, a non-blocking pipe, a terminal, one core, a limit on file size, and
  stopping and resuming in mid-list. Each gave the whole list, except the limit, which gave code 3.
- SIGINT, SIGTERM and SIGHUP while factoring, building tables, listing and waiting for a reader. Each
  ended the command at once.
- Primes of up to 6,000 digits, squares of primes of up to 2,900, 30,000 terms (36 s), and more odd
  spellings of numbers and options.

### Bugs
1. **A power of one ten-digit prime takes minutes to factor, if it's multiplied out.**

       count $(python3 -X int_max_str_digits=0 -c 'print(1000000009**2000)')

   - Right: seconds. N has 18,001 digits and just one prime, and Python finds the root from N's
     logarithm in 0.01 s. README.md does say that a longer N is slower, and advises a product.
   - Seen: the right answer, after 182 s. Twice the exponent takes eight times as long: 3 s at 500
     and 24 s at 1,000. Likewise 65537^20000, multiplied out, took 46 s.
2. **A very long center needs gigabytes, before the first line.** A center may be of any length.

       points 5 13 17 29 37 41 53 61 73 89 97 101 109 113 137 --center $(printf '1%0100000d' 0),0

   - Right: tens of MB. README.md says that memory grows as the square root of the count, and these
     131,072 points take 7 MB around the origin. With `2^664000` in place of the center, the lines
     are twice as long as here, and the first came with 39 MB.
   - Seen: 6.3 GB, and 27 s before the first line. A center of 10,000 digits took 640 MB.
3. **High powers of three primes need far more memory than README.md says.**
   `points '5^1200*13^1200*17^1200' | head -1`
   - Right: a few hundred MB. No one prime gives most of the points, so README.md's square root
     should hold. `5^204*13^204*17^204*29^204` also has 7 billion points, with lines a quarter as
     long, and takes 60 MB.
   - Seen: 2.9 GB, and 9 s before the first line. Half those exponents took 390 MB, for an eighth of
     the points.

### Known gaps, for the owner to decide
- **A power of 10 is a high power of 5, and can use up the machine's memory.** Bug 2's primes times
  `10^200000`, around the origin, ran for 8 minutes with no output, until the system killed the
  command at 24 GB. README.md warns that this may happen, but the command itself gives no warning.
- **Two hard terms that share a prime don't help each other.** With p, q and r primes of 40 digits,
  and pq and pr multiplied out, `count pq pr` was stopped after 30 s. Their greatest common divisor
  would give all three primes at once. Nothing promises that.

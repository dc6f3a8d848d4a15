# Reviews

## 2027-01-08, at 22d63c9

No wrong answer and no panic was found. Both bugs are about cost, and need unusual input.

### What was tried
- 6,000 random circles against a brute force search in Python, with `points`, `--families` and
  `count`. The centers had denominators up to 1,000, on and off each mirror line, and up to 10⁴⁰ away.
- 2,500 circles built from known complex primes, with coordinates at the edges of 1 to 5 words and
  of 100 words. Each `factors:` line was read back in, too.
- 1,000 random counts for `smallest`, up to 2⁶³, with each circle that it found given to `count`.
- Strong pseudoprimes, high powers, 5,000 terms, numbers of 100,000 digits and exponents at 2⁶³.
- Malformed numbers and centers, repeated and misplaced options, a full disk and a closed output.

### Bugs
1. **Eight very long points take minutes.** `points '5*2^15000000'`
   - Right: a few seconds. The points are (2, 1) times 2^7500000 and its images, which Python's
     `decimal` writes in 0.4 s. `points '2^15000001'` prints half as much, in 6 s.
   - Seen: the right 8 lines, after 209 s. The time goes as the square of the exponent: 1 s at
     1,000,000, 16 s at 4,000,000 and 96 s at 10,000,000. Likewise `points '5*3^6000000'` took 88 s,
     and `points '3^6000000'` 2 s.
2. **Around a fractional center, memory can grow in proportion to the count.** This input was built
   for the purpose. Its 48 primes each have the exponent 1, and it has 16,777,216 points.

       points --center 52/101,3/101 1/10201 5 10301 19801 20201 21013 21017 41213 41333 41617 \
         41893 102217 103837 162413 163337 164837 165437 185441 186601 202409 202817 205237 \
         206897 263009 263489 267049 267569 344213 346601 347041 347257 348253 348661 366029 \
         367261 368453 369133 508237 508637 511873 512497 530861 531701 588229 589109 595097 \
         595949 690037 690889

   - Right: tens of MB. README.md says that memory grows as the square root of the count, unless
     most of the points come from one prime's power, and gives 15 MB for 268 million points.
   - Seen: 5.6 GB, and 38 s before the first line. Its first 44 primes around `57/101,93/101` took
     1.3 GB for a quarter of the points, and its first 40 around `14/101,56/101` took 318 MB for a
     sixteenth.

### Known gaps, for the owner to decide
- **A high power of one prime needs gigabytes, however few lines it has.**
  `points 5^60000/994009 --center 916/997,0` took 2.5 GB and 29 s for 241 points, and
  `points 5^60000 --families` took 2.5 GB too. `smallest` names such circles whenever a quarter of the
  count is a large prime. Nothing refuses them before memory runs out.
- **Factoring goes on in silence, even where the outcome doesn't depend on it.** With p and q primes
  of 40 digits, and pq multiplied out, `points` was stopped after 15 s on each of these: `1/pq` and
  `pq/2`, which can't have points around the origin, and pq times the first 60 primes 4k + 1, which
  can't be listed.
- **A list that's cut short, as by `head`, isn't checked for missing points.** Only the total at the
  end would show one. None was seen.
- **The open question in NOTES.md stands.** Around a center such as `1/2,0`, `--families` prints lines
  past the first eighth, and a k of 2, or 1 around some others. The ticket allows neither, but
  these lines matched the brute force search, and leaving them out would lose points.

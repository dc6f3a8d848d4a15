// Finds the smallest circle around the origin with a given number of points, and returns the
// factorization of its squared radius.
//
// Only primes 4k + 1 add points. One with the exponent e offers e + 1 choices, and a quadrant has
// the product of the choices. So the smallest circle uses the first few of those primes, and gives
// no prime more choices than the one before it.
part proofs/at_least, proofs/exactly

import big { Nat, power }
import ./factorization { Factorization, are_prime, choices_in }
import ./factoring { Factoring }
import ./naturals { is_less, nat }
import ./primes { PrimeTable, seems_prime, test_is_exact_on_words }
import ./product { Power, is_rising, multiply_out, product_of }
import ./theory/divisors { divides, exponent_in, is_prime, quotient }
import ./theory/jacobi
import ./theory/points { count_on }
import ./theory/trades { choices_on, is_minimal, is_run, starts_from }

// A circle around the middle of an edge is found from one here that has twice as many points.
type PointCount = i128 where 0 <= it < 1 << 64

// The first primes 4k + 1.
type SplitPrimes { list: List<Int> }
  claim is_run(@list)

fn SplitPrimes.of(table: PrimeTable) -> SplitPrimes {
  SplitPrimes { list: table.list.filter(prime => prime % 4 == 1) }
}

// A count below 2^64 can't use all of these.
const split_primes = SplitPrimes.of(PrimeTable.below(Int(5).pow(5)))

pub spec fn has_only_split_primes(found: Factorization) -> Bool {
  found is :complete(factors)
    and is_rising(factors)
    and every factor in factors { trades.is_split(factor.base.value()) }
}

// Returns none if no circle has that many points.
pub fn with_exactly(count: PointCount) -> Factorization? {
  claim if succeeds { (result is none) == (count != 1 and count % 4 != 0) }
  claim if succeeds and result is none {
    every n: Nat { count_on(n.value()) != count }
  }

  // The circle has the points that were asked for, and no smaller one has.
  claim if succeeds and result is some(found) {
    count_on(found.number()) == count and found.ways() == count
  }

  claim if succeeds and result is some(found) and test_is_exact_on_words() {
    every smaller in 0..found.number() { count_on(smaller) != count }
  }

  claim if succeeds and result is some(found) {
    are_prime(found.primes())
      and if count > 1 { has_only_split_primes(found) } else { found is not :complete(_) }
  }

  proof counts_of_tiny_circles()
  if count == 0 {
    three = Power { base: nat(3), exponent: 1 }
    return :stopped(three, [three])
  }

  if count == 1 { return :zero }
  if count % 4 != 0 {
    prove every n: Nat { count_on(n.value()) != count } by { points_come_in_fours(n.value()) }
    return none
  }

  // Each prime at least doubles the count, which limits how many there can be.
  choices = Int(count / 4)
  factors = cheapest(choices, split_primes.list[..nat(choices).bit_length() - 1])
  proof factorization.prediction_is_right(factors)
  :complete(factors)
}

// The factors are some of these primes, in order, and they offer exactly this many choices.
spec fn offer(factors: [Power], choices: Int, primes: [Int]) -> Bool {
  is_rising(factors)
    and choices_in(factors) == choices
    and every factor in factors { primes.has(factor.base.value()) }
}

// The circle n offers this many choices, and doesn't use a prime 4k + 1 that's before these.
spec fn is_rival(n: Int, choices: Int, primes: [Int]) -> Bool {
  count_on(n) == 4 * choices and starts_from(n, primes.first() else 0)
}

spec fn are_enough(primes: [Int], choices: Int) -> Bool {
  is_run(primes) and 0 < choices < power(2, primes.size + 1)
}

// Returns the smallest product of these primes that offers exactly this many choices.
fn cheapest(choices: Int, primes: [Int]) -> List<Power> {
  proved require are_enough(primes, choices)
  claim if succeeds { offer(result, choices, primes) }
  claim if succeeds and test_is_exact_on_words() {
    every smaller in 1..product_of(result) { not is_rival(smaller, choices, primes) }
  }

  if choices == 1 { return [] }

  // The first prime takes the largest share, which is at least this.
  least_share = largest_prime_factor(choices)
  var best = starting_with(least_share, choices, primes)
  shares = composite_shares(primes)

  // If some circle beats that one, the least of them has one of these shares.
  spec ideal = least_rival(choices, primes, product_of(best))
  spec ideal_share = exponent_in(ideal, primes[0]) + 1
  prove if test_is_exact_on_words() and ideal < product_of(best) {
    ideal_share >= least_share and choices % ideal_share == 0 and shares.has(ideal_share)
  } by {
    first_share_is_tried(ideal, choices, primes, least_share)
  }

  for at, share in shares {
    invariant if test_is_exact_on_words() and ideal < product_of(best) {
      is_rival(ideal, choices, primes)
        and ideal_share >= least_share
        and choices % ideal_share == 0
        and shares[at..].has(ideal_share)
    }

    if share < least_share or choices % share != 0 { continue }

    // Composite shares are small, so both products are short enough to be multiplied out.
    rival = starting_with(share, choices, primes)
    if is_less(multiply_out(rival), multiply_out(best)) { best = rival }
  }

  best
}

fn starting_with(share: Int, choices: Int, primes: [Int]) -> List<Power> {
  proved require are_enough(primes, choices), share > 1, choices % share == 0
  claim if succeeds { offer(result, choices, primes) }
  claim if succeeds and test_is_exact_on_words() {
    every smaller in 1..product_of(result) {
      not is_rival(smaller, choices, primes) or exponent_in(smaller, primes[0]) + 1 != share
    }
  }

  var factors = cheapest(choices / share, primes[1..])
  first = Power { base: nat(primes[0]), exponent: share - 1 }
  proof first_factor_fits(first, factors, choices, primes)
  factors.insert(0, first)
  factors
}

// Returns the composite shares that may be best for the first prime, p. A share of ab leaves the
// last prime q unused, and p^(b - 1) q^(a - 1) offers as many choices as p^(ab - 1) does. That's
// smaller unless p^b < q, which leaves only a handful to try.
fn composite_shares(primes: [Int]) -> List<Int> {
  proved require primes.size > 0, primes[0] > 1
  claim every b: Int {
    b < 2 or power(primes[0], b) >= primes[primes.size - 1] or has_multiples(result, b)
  }

  var shares = List<Int>(), b = 2
  while primes[0].pow(b) < primes[primes.size - 1] {
    invariant b >= 2 and every done in 2..b { has_multiples(shares, done) }

    for a in 2..b + 1 {
      invariant every done in 2..b { has_multiples(shares, done) }
      invariant every done in 2..a { shares.has(done * b) }

      shares.push(a * b)
    }

    b += 1
  }

  prove every later: Int {
    if later >= b { power(primes[0], later) >= primes[0].power(b) }
  } by {
    powers_grow(primes[0], b, later)
  }

  shares
}

fn largest_prime_factor(n: Int) -> Int {
  claim if succeeds { result > 1 and n % result == 0 }
  claim if succeeds and test_is_exact_on_words() { is_largest_prime_factor(result, n) }

  var factoring = Factoring([Power { base: nat(n), exponent: 1 }])
  while not factoring.is_complete() {
    invariant factoring.number() == n

    factoring.advance()
  }

  factors = factoring.found
  largest = factors[factors.size - 1].base
  proof last_factor_is_largest(factors, n)
  Int(largest.to_u64() else panic("a factor is larger than its number"))
}

// A count below 2^64 leaves some prime below 5^5 unused. Trading five or more 5s for that prime
// shrinks the circle, and loses no points if that's half of them, rounded up.
const highest_power_of_five = 8

// A product of the first few primes, and how many choices the later ones have to offer.
type Partial { value: Nat, factors: List<Power>, needed: Int }

// Its fields agree, in a search for `wanted` choices that has tried this many primes.
spec fn Partial.is_sound(self, wanted: Int, round: Int) -> Bool {
  opaque

  claim if result { @needed > 0 and @value.value() > 0 }

  has_first_primes(@factors)
    and (@needed == 1 or @factors.size == round)
    and @value.value() == product_of(@factors)
    and @needed > 0
    and (@needed - 1) * choices_in(@factors) < wanted <= @needed * choices_in(@factors)
}

spec fn Partial.beats(self, other: Partial) -> Bool {
  @value.value() <= other.value.value() and @needed <= other.needed
}

// This adds a prime at a time, and keeps only the partial products that might still be best.
pub fn with_at_least(count: PointCount) -> Factorization {
  // The circle has enough points, and no smaller one has.
  claim count_on(result.number()) == result.ways() >= count
  claim every smaller in 0..result.number() { count_on(smaller) < count }
  claim are_prime(result.primes()) and if count > 1 { has_only_split_primes(result) }

  proof counts_of_tiny_circles()
  if count <= 1 { return :zero }

  wanted = Int((count + 3) / 4)
  var partials: List<Partial> = [Partial { value: nat(1), factors: [], needed: wanted }]
  spec ideal = first_with(wanted)
  spec var round = 0
  while partials[0].needed > 1 {
    invariant every partial in partials {
      partial.is_sound(wanted, round) and partials[0].value.value() <= partial.value.value()
    }

    // The start of the ideal circle is never dropped.
    invariant any partial in partials { partial.leads_to(ideal) }

    var longer = List<Partial>()
    for at, partial in partials {
      invariant every next in longer { next.is_sound(wanted, round + 1) }
      invariant (any next in longer { next.leads_to(ideal) })
        or any later in partials[at..] { later.leads_to(ideal) }

      more = extensions(partial)
      proof an_extension_leads_on(partial, more, ideal, wanted, round)
      longer.append(more)
    }

    spec round += 1
    spec all = longer
    partials = unbeaten(longer)
    proof a_winner_leads_on(all, partials, ideal, wanted, round)
  }

  proof partial_has_its_count(partials[0].factors)
  :complete(partials[0].factors)
}

// The list has the partial product times each power of the next prime, up to the last one's
// exponent. A finished product stays as it is.
spec fn are_extensions(list: [Partial], partial: Partial) -> Bool {
  if partial.needed == 1 { return list == [partial] }
  list.size == (partial.factors.last()?.exponent else highest_power_of_five)
    and every at, next in list { next.follows(partial, at + 1) }
}

// Returns each useful way to add the next prime.
fn extensions(partial: Partial) -> List<Partial> {
  claim are_extensions(result, partial)

  if partial.needed == 1 { return [partial] }

  highest_exponent = partial.factors.last()?.exponent else highest_power_of_five
  List.filled_by(highest_exponent, below => partial.times_next_prime(below + 1))
}

fn Partial.times_next_prime(self, exponent: Size) -> Partial {
  claim result.follows(self, exponent)

  prime = nat(split_primes.list[@factors.size])
  Partial {
    value: @value.mul(prime.pow(exponent)),
    factors: @factors + [Power { base: prime, exponent }],
    needed: @needed.ceil_div(exponent + 1),
  }
}

// Sorts the products, and drops each that needs at least as many choices as a smaller one does.
fn unbeaten(take partials: List<Partial>) -> List<Partial> {
  claim every winner in result {
    (old partials).has(winner) and result[0].value.value() <= winner.value.value()
  }

  claim every partial in old partials {
    any winner in result { winner.beats(partial) }
  }

  partials.sort_with((a, b) => is_less(a.value, b.value))
  spec sorted = partials
  var kept = List<Partial>()
  for at, partial in take partials {
    invariant every winner in kept {
      sorted[..at].has(winner) and kept[0].value.value() <= winner.value.value()
    }

    invariant every seen in sorted[..at] {
      any winner in kept { winner.beats(seen) }
    }

    if kept.last() is some(smaller) and smaller.needed <= partial.needed { continue }
    kept.push(partial)
  }

  kept
}

// Lemmas for the claims on `with_exactly`. The least circle with some count gives its first prime
// one of the shares that `cheapest` tries, since with any other, a trade would make it smaller.
part of smallest

proof fn counts_of_tiny_circles() {
  claim count_on(0) == 1 and count_on(1) == 4 and count_on(2) == 4 and count_on(3) == 0
}

proof fn points_come_in_fours(n: Int) {
  claim n <= 0 or count_on(n) % 4 == 0

  prove n <= 0 or count_on(n) == 4 * choices_on(n)
}

spec fn has_multiples(shares: [Int], b: Int) -> Bool {
  every a in 2..b + 1 { shares.has(a * b) }
}

proof fn powers_grow(base: Int, low: Int, high: Int) {
  require base > 0, low <= high
  decreases high
  claim power(base, high) >= base.power(low)

  if high > 0 { powers_grow(base, low - 1, high - 1) }
}

spec fn is_largest_prime_factor(prime: Int, n: Int) -> Bool {
  is_prime(prime)
    and divides(prime, n)
    and every larger in prime + 1..n + 1 { not (is_prime(larger) and divides(larger, n)) }
}

proof fn last_factor_is_largest(factors: [Power], n: Int) {
  require factors.size > 0, is_rising(factors), product_of(factors) == n, n < 1 << 64
  require every factor in factors { factor.exponent > 0 and seems_prime(factor.base) }

  spec last = factors[factors.size - 1].base.value()
  claim n % last == 0
  claim if test_is_exact_on_words() { is_largest_prime_factor(last, n) }

  if test_is_exact_on_words() {
    prove every larger in last + 1..n + 1 {
      if is_prime(larger) { not divides(larger, n) }
    } by {
      product.prime_divides_a_term(larger, factors)
    }
  }
}

// This is the limit itself if there's no rival below it.
spec fn least_rival(choices: Int, primes: [Int], limit: Int) -> Int {
  opaque

  decreases limit
  claim result == limit or (0 < result < limit and is_rival(result, choices, primes))
  claim every smaller in 1..result { not is_rival(smaller, choices, primes) }

  if limit <= 1 { return limit }
  least = least_rival(choices, primes, limit - 1)
  if is_rival(least, choices, primes) { least } else { limit }
}

// The share is ab for some a <= b, and the first prime's bth power is below the last prime.
spec fn is_worth_trying(share: Int, primes: [Int]) -> Bool {
  require primes.size > 0

  any b in 2..share {
    power(primes[0], b) < primes[primes.size - 1] and any a in 2..b + 1 { a * b == share }
  }
}

proof fn first_share_is_tried(n: Int, choices: Int, primes: [Int], least_share: Int) {
  require primes.size > 0,
    are_enough(primes, choices),
    is_largest_prime_factor(least_share, choices)
  require is_minimal(n, primes[0]), count_on(n) == 4 * choices

  spec share = exponent_in(n, primes[0]) + 1
  claim least_share <= share <= choices and choices % share == 0
  claim share == least_share or is_worth_trying(share, primes)

  divisors.divides_multiple(share, choices_on(trades.without(n, primes[0])), choices)
  trades.exponents_never_rise(n, primes[0], primes[0], trades.holder_of(n, least_share))
  if not is_prime(share) {
    a = divisors.least_prime_factor(share)
    divisors.least_factor_is_the_smaller(share)
    composite_share_is_small(n, primes, a, quotient(share, a))
  }
}

proof fn composite_share_is_small(n: Int, primes: [Int], a: Int, b: Int) {
  require primes.size > 0, is_minimal(n, primes[0]), are_enough(primes, choices_on(n))
  require 2 <= a <= b, exponent_in(n, primes[0]) + 1 == a * b
  claim power(primes[0], b) < primes[primes.size - 1]

  (first, later) = (primes[0], primes[1..])
  if later.first_where(prime => exponent_in(n, prime) == 0) is some(unused) {
    trades.no_trade_pays(n, first, first, b - 1, unused, a - 1)
    divisors.product_is_not_prime(first, power(first, b - 1))
    if unused < power(first, b) { sharing_is_cheaper(first, unused, a, b) }
  } else {
    rest = trades.without(n, first)
    prove choices_on(n) == a * b * choices_on(rest) and a * b >= 4
    prove choices_on(n) >= 4 * choices_on(rest) > 0
    trades.others_stay(n, first, 0, primes[primes.size - 1] + 1)
    trades.used_primes_double(rest, later, later.size)
  }
}

proof fn sharing_is_cheaper(p: Int, q: Int, a: Int, b: Int) {
  require 2 <= a, 1 <= b, 0 < p, 0 < q < power(p, b)
  decreases a
  claim power(p, b - 1) * power(q, a - 1) < power(p, a * b - 1)

  if a > 2 { sharing_is_cheaper(p, q, a - 1, b) }
  big.exponents_add(p, b, (a - 1) * b - 1)
}

proof fn choices_after_first(first: Power, rest: [Power]) {
  claim choices_in([first] + rest) == choices_in([first]) * choices_in(rest)
}

proof fn first_factor_fits(first: Power, rest: [Power], choices: Int, primes: [Int]) {
  require primes.size > 0, is_run(primes), first.base.value() == primes[0]
  require choices % (first.exponent + 1) == 0,
    offer(rest, choices / (first.exponent + 1), primes[1..])

  spec share = first.exponent + 1
  claim offer([first] + rest, choices, primes)
  claim if every smaller in 1..product_of(rest) {
    not is_rival(smaller, choices / share, primes[1..])
  } {
    every smaller in 1..product_of([first] + rest) {
      not is_rival(smaller, choices, primes) or exponent_in(smaller, primes[0]) + 1 != share
    }
  }

  choices_after_first(first, rest)
  product.product_of_joined([first], rest)
  prove every n in 1..product_of([first] + rest) {
    if is_rival(n, choices, primes) and exponent_in(n, primes[0]) + 1 == share {
      trades.without(n, primes[0]) < product_of(rest)
        and is_rival(trades.without(n, primes[0]), choices / share, primes[1..])
    }
  } by {
    rest_is_a_rival(n, choices / share, primes)
  }
}

proof fn rest_is_a_rival(n: Int, choices_left: Int, primes: [Int]) {
  require n > 0, primes.size > 0, is_run(primes)
  require is_rival(n, (exponent_in(n, primes[0]) + 1) * choices_left, primes)
  claim is_rival(trades.without(n, primes[0]), choices_left, primes[1..])

  trades.others_stay(n, primes[0], 0, primes[primes.size - 1])
}

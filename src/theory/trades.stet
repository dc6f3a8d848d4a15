// Changing the exponents of a squared radius's primes, which is how a circle is shown not to be the
// smallest of its kind. A prime 4k + 1 with the exponent e has a share of e + 1 in the count.
import big { power }
import ./divisors { cofactor, divides, exponent_in, is_prime, least_prime_factor }
import ./jacobi { choices_of }
import ./points { count_on }

pub spec fn is_split(n: Int) -> Bool { is_prime(n) and n % 4 == 1 }

// These are primes 4k + 1, in order, and none between them is skipped.
pub spec fn is_run(primes: [Int]) -> Bool {
  (every j, prime in primes {
    is_split(prime) and every i in 0..j { primes[i] < prime }
  })
    and (primes.is_empty()
      or every n in primes[0]..primes[primes.size - 1] { not is_split(n) or primes.has(n) })
}

// No prime 4k + 1 that's below `low` divides n.
pub spec fn starts_from(n: Int, low: Int) -> Bool {
  every prime in 0..low { not is_split(prime) or exponent_in(n, prime) == 0 }
}

pub spec fn with_exponent(n: Int, prime: Int, exponent: Int) -> Int {
  opaque

  require n > 0, is_prime(prime), exponent >= 0
  claim result > 0 and exponent_in(result, prime) == exponent
  claim result * power(prime, exponent_in(n, prime)) == n * power(prime, exponent)
  claim count_on(result) * choices_of(prime, exponent_in(n, prime))
    == count_on(n) * choices_of(prime, exponent)

  proof divisors.exponent_is_unique(prime, exponent, cofactor(n, prime))
  proof jacobi.count_of_prime_power(prime, exponent, cofactor(n, prime))
  proof jacobi.count_of_prime_power(prime, exponent_in(n, prime), cofactor(n, prime))

  power(prime, exponent) * cofactor(n, prime)
}

// A quantifier needs a range, so this covers the other primes up to any `limit`.
pub proof fn others_stay(n: Int, prime: Int, exponent: Int, limit: Int) {
  require n > 0, is_prime(prime), exponent >= 0
  claim every other in 0..limit {
    if is_prime(other) and other != prime {
      exponent_in(with_exponent(n, prime, exponent), other) == exponent_in(n, other)
    }
  } by {
    divisors.other_exponent_stays(other, prime, exponent, cofactor(n, prime))
    divisors.other_exponent_stays(other, prime, exponent_in(n, prime), cofactor(n, prime))
  }
}

pub spec fn without(n: Int, prime: Int) -> Int {
  require n > 0, is_prime(prime)
  claim 0 < result <= n and (result < n or not divides(prime, n))
  claim n == result * power(prime, exponent_in(n, prime))
  claim count_on(n) == count_on(result) * choices_of(prime, exponent_in(n, prime))

  with_exponent(n, prime, 0)
}

// The number of points in each quadrant, which is the product of the shares.
pub spec fn choices_on(n: Int) -> Int {
  opaque

  require n > 0
  decreases n
  claim result >= 0 and count_on(n) == 4 * result

  proof jacobi.count_on_unit_circle()

  if n == 1 { return 1 }
  prime = least_prime_factor(n)
  choices_on(without(n, prime)) * choices_of(prime, exponent_in(n, prime))
}

// Each prime factor of the choices is part of some prime's share.
pub spec fn holder_of(n: Int, part: Int) -> Int {
  opaque

  require n > 0, choices_on(n) > 0, is_prime(part), divides(part, choices_on(n))
  decreases n
  claim is_split(result) and exponent_in(n, result) + 1 >= part

  prove n > 1 by { jacobi.count_on_unit_circle() }

  prime = least_prime_factor(n)
  (share, rest) = (choices_of(prime, exponent_in(n, prime)), without(n, prime))
  prove choices_on(n) == share * choices_on(rest)
  if divides(part, share) { return prime }
  proof divisors.prime_divides_a_factor(part, share, choices_on(rest))
  holder = holder_of(rest, part)
  proof others_stay(n, prime, 0, holder + 1)
  holder
}

// Each prime that's used at least doubles the choices.
pub proof fn used_primes_double(n: Int, primes: [Int], used: Int) {
  require n > 0, choices_on(n) > 0, is_run(primes), 0 <= used <= primes.size
  require every at in 0..used { exponent_in(n, primes[at]) > 0 }
  decreases used
  claim choices_on(n) >= power(2, used)

  if used > 0 {
    last = primes[used - 1]
    others_stay(n, last, 0, last)
    used_primes_double(without(n, last), primes, used - 1)
  }
}

// Gives two primes new exponents.
pub spec fn traded(n: Int, p: Int, e: Int, q: Int, f: Int) -> Int {
  opaque

  require n > 0, is_split(p), is_split(q), p < q, e >= 0, f >= 0
  claim result > 0
  claim if power(p, e) * power(q, f) < power(p, exponent_in(n, p)) * power(q, exponent_in(n, q)) {
    result < n
  }

  claim count_on(result) * ((exponent_in(n, p) + 1) * (exponent_in(n, q) + 1))
    == count_on(n) * ((e + 1) * (f + 1))
  claim every other in 0..p {
    if is_prime(other) { exponent_in(result, other) == exponent_in(n, other) }
  }

  halfway = with_exponent(n, p, e)
  done = with_exponent(halfway, q, f)
  proof others_stay(n, p, e, q + 1)
  proof others_stay(halfway, q, f, p)
  (old_e, old_f) = (exponent_in(n, p), exponent_in(n, q))
  prove exponent_in(halfway, q) == old_f
  proof ratios_multiply(
    n,
    halfway,
    done,
    power(p, old_e),
    power(p, e),
    power(q, old_f),
    power(q, f),
  )
  proof ratios_multiply(
    count_on(n),
    count_on(halfway),
    count_on(done),
    old_e + 1,
    e + 1,
    old_f + 1,
    f + 1,
  )
  done
}

proof fn ratios_multiply(start: Int, middle: Int, end: Int, a: Int, b: Int, c: Int, d: Int) {
  require middle * a == start * b, end * c == middle * d, a > 0, c > 0
  claim end * (a * c) == start * (b * d)
  claim if start > 0 and b * d < a * c { end < start }
}

// No smaller circle that starts from `low` has the same count.
pub spec fn is_minimal(n: Int, low: Int) -> Bool {
  n > 0 and starts_from(n, low) and every smaller in 1..n {
    not starts_from(smaller, low) or count_on(smaller) != count_on(n)
  }
}

// In a minimal circle, no other way to divide two primes' shares between them is cheaper.
pub proof fn no_trade_pays(n: Int, low: Int, p: Int, e: Int, q: Int, f: Int) {
  require is_minimal(n, low), is_split(p), is_split(q), low <= p < q, e >= 0, f >= 0
  require (e + 1) * (f + 1) == (exponent_in(n, p) + 1) * (exponent_in(n, q) + 1)
  claim power(p, e) * power(q, f) >= power(p, exponent_in(n, p)) * power(q, exponent_in(n, q))

  rival = traded(n, p, e, q, f)
  prove count_on(rival) == count_on(n) and starts_from(rival, low)
}

pub proof fn exponents_never_rise(n: Int, low: Int, p: Int, q: Int) {
  require is_minimal(n, low), is_split(p), is_split(q), low <= p <= q
  claim exponent_in(n, q) <= exponent_in(n, p)

  (e, f) = (exponent_in(n, p), exponent_in(n, q))
  if e < f {
    no_trade_pays(n, low, p, f, q, e)
    swap_is_cheaper(p, q, e, f)
  }
}

proof fn swap_is_cheaper(p: Int, q: Int, e: Int, f: Int) {
  require 0 < p < q, 0 <= e < f
  claim power(p, f) * power(q, e) < power(p, e) * power(q, f)

  big.exponents_add(p, e, f - e)
  big.exponents_add(q, e, f - e)
  larger_base_wins(p, q, f - e)
}

pub proof fn larger_base_wins(low: Int, high: Int, exponent: Int) {
  require 0 < low < high, exponent > 0
  claim power(low, exponent) < power(high, exponent)

  if exponent > 1 { larger_base_wins(low, high, exponent - 1) }
}

// Lemmas for the claims in primes.stet.
part of primes

// No prime is marked, and every other number is, unless it has no prime factor below `next`.
spec fn is_sieved(is_unmarked: [Bool], next: Int) -> Bool {
  every n in 0..is_unmarked.size {
    if divisors.is_prime(n) {
      is_unmarked[n]
    } else {
      not is_unmarked[n] or (n >= 2 and least_prime_factor(n) >= next)
    }
  }
}

proof fn root_is_far_enough(n: Int, root: Int) {
  require root >= 0
  claim if 2 <= n < root * root and not divisors.is_prime(n) { least_prime_factor(n) < root }

  if n >= 2 and not divisors.is_prime(n) { divisors.least_factor_is_the_smaller(n) }
}

proof fn next_multiple(n: Int, multiple: Int) {
  require divides(n, multiple), 2 <= n < multiple
  claim divides(n, multiple + n) and not divisors.is_prime(multiple)
  claim every between in multiple + 1..multiple + n { not divides(n, between) }
}

// What a prime is, and the facts about division that the other proofs build on. Like the rest of
// this folder, it's only for proofs, and none of it is compiled.
import big { power }

pub spec fn divides(divisor: Int, n: Int) -> Bool {
  opaque

  divisor > 0 and n % divisor == 0
}

pub spec fn is_prime(n: Int) -> Bool {
  opaque

  claim if result { n >= 2 }

  n >= 2 and every divisor in 2..n { not divides(divisor, n) }
}

pub proof fn divides_multiple(divisor: Int, times: Int, n: Int) {
  require divisor > 0, n == divisor * times
  claim divides(divisor, n) and quotient(n, divisor) == times
}

pub spec fn quotient(n: Int, divisor: Int) -> Int {
  opaque

  claim if divides(divisor, n) { divisor > 0 and n == divisor * result }
  claim if divides(divisor, n) and n > 0 {
    0 < result <= n and divisor <= n and (divisor == 1 or result < n)
  }

  if divisor > 0 { n / divisor } else { 0 }
}

proof fn divides_product(divisor: Int, a: Int, b: Int) {
  require divides(divisor, a)
  claim divides(divisor, a * b)
}

internal proof fn divides_in_turn(a: Int, b: Int, c: Int) {
  require divides(a, b), divides(b, c)
  claim divides(a, c)
}

pub proof fn divisors_of_prime(divisor: Int, prime: Int) {
  require is_prime(prime), divisor > 1
  claim divides(divisor, prime) == (divisor == prime)
}

pub proof fn product_is_not_prime(a: Int, b: Int) {
  require a > 1, b > 1
  claim not is_prime(a * b)

  divides_multiple(a, b, a * b)
}

// The least divisor of n from `start` up.
spec fn least_divisor(n: Int, start: Int) -> Int {
  require 2 <= start <= n
  decreases n - start
  claim start <= result <= n and divides(result, n)
  claim every smaller in start..result { not divides(smaller, n) }

  if start == n or divides(start, n) { start } else { least_divisor(n, start + 1) }
}

pub spec fn least_prime_factor(n: Int) -> Int {
  opaque

  require n >= 2
  claim is_prime(result) and divides(result, n)
  claim every smaller in 2..result { not divides(smaller, n) }

  least = least_divisor(n, 2)
  prove every smaller in 2..least { not divides(smaller, least) } by {
    if divides(smaller, least) { divides_in_turn(smaller, least, n) }
  }

  least
}

pub proof fn least_factor_is_the_smaller(n: Int) {
  require n >= 2, not is_prime(n)
  claim least_prime_factor(n) <= quotient(n, least_prime_factor(n))

  divides_multiple(quotient(n, least_prime_factor(n)), least_prime_factor(n), n)
}

pub spec data Weights { first: Int, second: Int }

// Bezout's identity: some sum of multiples of a and b divides them both.
spec fn bezout(a: Int, b: Int) -> Weights {
  require a > 0, b >= 0
  decreases b

  if b == 0 { return Weights { first: 1, second: 0 } }
  next = bezout(b, a % b)
  Weights { first: next.second, second: next.first - a / b * next.second }
}

proof fn bezout_divides_both(a: Int, b: Int, sum: Int) {
  require a > 0, b >= 0, sum == bezout(a, b).first * a + bezout(a, b).second * b
  decreases b
  claim divides(sum, a) and divides(sum, b)

  if b > 0 { bezout_divides_both(b, a % b, sum) }
}

// A number that a prime doesn't divide has an inverse modulo that prime.
pub spec fn inverse(n: Int, prime: Int) -> Weights {
  opaque

  require is_prime(prime), not divides(prime, n)
  claim result.first * n + result.second * prime == 1

  size = if n < 0 { -n } else { n }
  weights = bezout(prime, size)
  sum = weights.first * prime + weights.second * size
  prove sum == 1 by {
    bezout_divides_both(prime, size, sum)
    if sum > 1 { divisors_of_prime(sum, prime) }
    if divides(prime, size) { divides_product(prime, size, -1) }
  }

  Weights { first: if n < 0 { -weights.second } else { weights.second }, second: weights.first }
}

// Euclid's lemma.
pub proof fn prime_divides_a_factor(prime: Int, a: Int, b: Int) {
  require is_prime(prime)
  claim divides(prime, a * b) == (divides(prime, a) or divides(prime, b))

  if divides(prime, a) {
    divides_product(prime, a, b)
  } else if divides(prime, b) {
    divides_product(prime, b, a)
  } else if divides(prime, a * b) {
    weights = inverse(a, prime)
    multiply_both_sides(weights.first * a + weights.second * prime, 1, b)
    multiply_both_sides(a * b, prime * quotient(a * b, prime), weights.first)
    divides_multiple(prime, weights.first * quotient(a * b, prime) + weights.second * b, b)
  }
}

pub proof fn prime_divides_power(prime: Int, base: Int, exponent: Int) {
  require is_prime(prime)
  decreases exponent
  claim divides(prime, power(base, exponent)) == (exponent > 0 and divides(prime, base))

  if exponent > 0 {
    prime_divides_power(prime, base, exponent - 1)
    prime_divides_a_factor(prime, base, power(base, exponent - 1))
  }
}

// How many times a base divides a positive number.
pub spec fn exponent_in(n: Int, base: Int) -> Int {
  decreases n
  claim result >= 0
  claim if n > 0 and base > 1 { (result > 0) == divides(base, n) }

  if n > 0 and base > 1 and divides(base, n) { exponent_in(quotient(n, base), base) + 1 } else { 0 }
}

// What's left of a number when all the copies of a base are divided out.
pub spec fn cofactor(n: Int, base: Int) -> Int {
  opaque

  require n > 0, base > 1
  decreases n
  claim 0 < result <= n and not divides(base, result)
  claim n == power(base, exponent_in(n, base)) * result

  if divides(base, n) { cofactor(quotient(n, base), base) } else { n }
}

pub proof fn exponent_is_unique(base: Int, exponent: Int, rest: Int) {
  require base > 1, exponent >= 0, rest > 0, not divides(base, rest)
  claim exponent_in(power(base, exponent) * rest, base) == exponent

  if exponent > 0 {
    exponent_is_unique(base, exponent - 1, rest)
    divides_multiple(base, power(base, exponent - 1) * rest, power(base, exponent) * rest)
  }
}

pub proof fn exponent_of_product(prime: Int, a: Int, b: Int) {
  require is_prime(prime), a > 0, b > 0
  claim exponent_in(a * b, prime) == exponent_in(a, prime) + exponent_in(b, prime)

  (in_a, in_b) = (exponent_in(a, prime), exponent_in(b, prime))
  rest = cofactor(a, prime) * cofactor(b, prime)
  big.exponents_add(prime, in_a, in_b)
  prime_divides_a_factor(prime, cofactor(a, prime), cofactor(b, prime))
  exponent_is_unique(prime, in_a + in_b, rest)
}

pub proof fn other_exponent_stays(other: Int, prime: Int, exponent: Int, rest: Int) {
  require is_prime(other), is_prime(prime), other != prime, rest > 0
  claim exponent_in(power(prime, exponent) * rest, other) == exponent_in(rest, other)

  prime_divides_power(other, prime, exponent)
  exponent_of_product(other, power(prime, exponent), rest)
}

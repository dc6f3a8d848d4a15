// Factors a whole number just far enough to tell in how many ways it's a sum of two squares.
import big { Nat }
import ./factoring { Factoring }
import ./naturals { nat }
import ./primes { seems_prime }
import ./product { Power, is_rising, product_of }
import ./theory/divisors { divides, exponent_in, is_prime }
import ./theory/jacobi
import ./theory/obstacles
import ./theory/points { count_on }
import ./two_squares { kind }

pub type Factorization =
  | zero
  // A prime 4k + 3 has an odd exponent, so there's no way. The terms are as they were given.
  | stopped(obstacle: Power, terms: List<Power>)
  // These are all the prime factors, in order, and none of them is an obstacle.
  | complete(List<Power>)

pub spec fn Factorization.number(self) -> Int {
  match self {
    :zero => 0
    :stopped(_, terms) | :complete(terms) => product_of(terms)
  }
}

// The powers whose bases it takes for primes.
pub spec fn Factorization.primes(self) -> List<Power> {
  match self {
    :zero => []
    :stopped(obstacle, _) => [obstacle]
    :complete(factors) => factors
  }
}

// Each base is a prime, or else it passed the prime test.
pub spec fn seem_prime(factors: [Power]) -> Bool {
  every factor in factors { seems_prime(factor.base) }
}

// No composite has been taken for a prime. The prime test isn't a proof, so claims suppose this.
pub spec fn are_prime(factors: [Power]) -> Bool {
  every factor in factors { is_prime(factor.base.value()) }
}

// The number of whole x and y with x² + y² equal to the number, as its primes predict it.
pub spec fn Factorization.ways(self) -> Int {
  match self {
    :zero => 1
    :stopped(_, _) => 0
    :complete(factors) => 4 * choices_in(factors)
  }
}

pub spec fn choices_in(factors: [Power]) -> Int {
  last = factors.last() else return 1
  choices_in(factors[..factors.size - 1])
    * if last.base.value() % 4 == 1 { last.exponent + 1 } else { 1 }
}

// Jacobi's two-square theorem.
pub proof fn prediction_is_right(factors: [Power]) {
  require is_rising(factors), are_prime(factors)
  require every factor in factors { factor.base.value() % 4 != 3 or factor.exponent % 2 == 0 }
  claim count_on(product_of(factors)) == 4 * choices_in(factors)

  if factors.last() is some(last) {
    (front, prime) = (factors[..factors.size - 1], last.base.value())
    prediction_is_right(front)
    product.prime_divides_a_term(prime, front)
    jacobi.count_of_prime_power(prime, last.exponent, product_of(front))
  } else {
    jacobi.count_on_unit_circle()
  }
}

// This stops at the first obstacle, since the rest may be too hard to factor.
pub fn Factorization.of(number: [Power]) -> Factorization {
  // The factors multiply back to the number that was given.
  claim if succeeds { result.number() == product_of(number) }

  // The claims below say little of a composite, so one mustn't get here without fooling the test.
  claim if succeeds { seem_prime(result.primes()) }

  claim if succeeds and result is :stopped(factor, _) {
    factor.base.value() % 4 == 3 and factor.exponent % 2 == 1
  }

  // The obstacle divides that number. If it's really prime, it has just the exponent that's given
  // with it, and the number isn't a sum of two squares.
  claim if succeeds and result is :stopped(factor, _) {
    (n, prime) = (product_of(number), factor.base.value())
    divides(factor.value(), n)
      and if is_prime(prime) {
        exponent_in(n, prime) == factor.exponent and count_on(n) == 0
      }
  }

  claim if succeeds and result is :complete(factors) {
    is_rising(factors)
      and every factor in factors { factor.base.value() % 4 != 3 or factor.exponent % 2 == 0 }
  }

  // The number of ways that's predicted is the true one.
  claim if succeeds and are_prime(result.primes()) { result.ways() == count_on(product_of(number)) }

  proof jacobi.count_on_origin()
  terms = product.without_ones(number)
  if terms.any(term => term.base.is_zero()) { return :zero }

  var factoring = Factoring(terms)
  loop {
    invariant factoring.number() == product_of(number)

    found = factoring.found
    if found.first_where(is_obstacle) is some(obstacle) {
      proof factoring.exponent_is_final(obstacle)
      proof obstacles.odd_exponent_leaves_no_points(obstacle.base.value(), factoring.number())
      return :stopped(obstacle, terms)
    }

    if factoring.is_complete() {
      prove if are_prime(found) { count_on(product_of(found)) == 4 * choices_in(found) } by {
        prediction_is_right(found)
      }

      return :complete(found)
    }

    factoring.advance()
  }
}

fn is_obstacle(factor: Power) -> Bool { kind(factor.base) == :inert and factor.exponent % 2 == 1 }

// Works out the `ways` of a complete factorization.
pub fn count_ways(factors: [Power]) -> Nat {
  claim result.value() == 4 * choices_in(factors) and result.value() > 0

  var count = nat(4)
  for factor in factors {
    if kind(factor.base) == :split { count = count.mul(nat(factor.exponent).add(nat(1))) }
  }

  count
}

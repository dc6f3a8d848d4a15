// What the prime factors of a squared radius say about its circle.
import big { Nat }
import ./factoring { Factoring }
import ./naturals { nat }
import ./primes { seems_prime }
import ./product { Power, is_rising, product_of }
import ./theory/divisors { divides, exponent_in, is_prime }
import ./theory/jacobi
import ./theory/obstacles
import ./theory/points { count_on }

pub type Circle =
  // The radius is 0.
  | origin
  // A prime factor rules out every point. The squared radius is as it was given.
  | empty(obstacle: Power, squared_radius: List<Power>)
  // These are all the prime factors, in order, and none of them rules points out.
  | factored(List<Power>)

pub spec fn Circle.squared_radius(self) -> Int {
  match self {
    :origin => 0
    :empty(_, terms) | :factored(terms) => product_of(terms)
  }
}

// Each number that it calls prime is one, or else it passed the prime test.
pub spec fn Circle.has_tested_primes(self) -> Bool {
  match self {
    :origin => true
    :empty(obstacle, _) => seems_prime(obstacle.base)
    :factored(factors) => every factor in factors { seems_prime(factor.base) }
  }
}

// No composite has been taken for a prime. The prime test isn't a proof, so claims suppose this.
pub spec fn Circle.has_true_primes(self) -> Bool {
  match self {
    :origin => true
    :empty(obstacle, _) => is_prime(obstacle.base.value())
    :factored(factors) => are_prime(factors)
  }
}

pub spec fn are_prime(factors: [Power]) -> Bool {
  every factor in factors { is_prime(factor.base.value()) }
}

pub spec fn Circle.predicted_count(self) -> Int {
  match self {
    :origin => 1
    :empty(_, _) => 0
    :factored(factors) => 4 * choices_in(factors)
  }
}

pub spec fn choices_in(factors: [Power]) -> Int {
  last = factors.last() else return 1
  choices_in(factors[..factors.size - 1])
    * if last.base.value() % 4 == 1 { last.exponent + 1 } else { 1 }
}

// Jacobi's two-square theorem.
pub proof fn prediction_is_right(factors: [Power]) {
  require is_rising(factors), are_prime(factors)
  require every factor in factors { factor.base.value() % 4 != 3 or factor.exponent % 2 == 0 }
  claim count_on(product_of(factors)) == 4 * choices_in(factors)

  if factors.last() is some(last) {
    (front, prime) = (factors[..factors.size - 1], last.base.value())
    prediction_is_right(front)
    product.prime_divides_a_term(prime, front)
    jacobi.count_of_prime_power(prime, last.exponent, product_of(front))
  } else {
    jacobi.count_on_unit_circle()
  }
}

// What a prime does among the complex integers.
pub type Kind =
  | ramified  // 2 is (1 + i)(1 - i), and those are a right angle apart, so it adds no points.
  | split     // A prime 4k + 1 is (a + bi)(a - bi), so each copy of it offers a choice.
  | inert     // A prime 4k + 3 stays whole, so a pair of copies can only scale the circle.

pub fn kind(prime: Nat) -> Kind {
  claim (result == :split) == (prime.value() % 4 == 1)
  claim (result == :inert) == (prime.value() % 4 == 3)

  if not prime.has_bit(0) { :ramified } else if prime.has_bit(1) { :inert } else { :split }
}

// This stops at the first prime that rules points out, since the rest may be too hard to factor.
pub fn Circle.of(squared_radius: [Power]) -> Circle {
  // The factors multiply back to the number that was given.
  claim if succeeds { result.squared_radius() == product_of(squared_radius) }

  // The claims below say little of a composite, so one mustn't get here without fooling the test.
  claim if succeeds { result.has_tested_primes() }

  claim if succeeds and result is :empty(factor, _) {
    factor.base.value() % 4 == 3 and factor.exponent % 2 == 1
  }

  // The obstacle divides that number. If it's really prime, it has just the exponent that's given
  // with it, and the circle has no points.
  claim if succeeds and result is :empty(factor, _) {
    (n, prime) = (product_of(squared_radius), factor.base.value())
    divides(factor.value(), n)
      and if is_prime(prime) {
        exponent_in(n, prime) == factor.exponent and count_on(n) == 0
      }
  }

  claim if succeeds and result is :factored(factors) {
    is_rising(factors)
      and every factor in factors { factor.base.value() % 4 != 3 or factor.exponent % 2 == 0 }
  }

  // The count that's predicted is the number of whole points that the circle really has.
  claim if succeeds and result.has_true_primes() {
    result.predicted_count() == count_on(product_of(squared_radius))
  }

  proof jacobi.count_on_origin()
  terms = product.without_ones(squared_radius)
  if terms.any(term => term.base.is_zero()) { return :origin }

  var factoring = Factoring(terms)
  loop {
    invariant factoring.number() == product_of(squared_radius)

    found = factoring.found
    if found.first_where(rules_points_out) is some(obstacle) {
      proof factoring.exponent_is_final(obstacle)
      proof obstacles.odd_exponent_leaves_no_points(obstacle.base.value(), factoring.number())
      return :empty(obstacle, terms)
    }

    if factoring.is_complete() {
      prove if are_prime(found) { count_on(product_of(found)) == 4 * choices_in(found) } by {
        prediction_is_right(found)
      }

      return :factored(found)
    }

    factoring.advance()
  }
}

fn rules_points_out(factor: Power) -> Bool {
  kind(factor.base) == :inert and factor.exponent % 2 == 1
}

// Predicts the number of points, by Jacobi's two-square theorem.
pub fn Circle.point_count(self) -> Nat {
  claim result.value() == @predicted_count()
  claim (result.value() == 0) == (self is :empty(_, _))
  claim result.value() == 1 or result.value() % 4 == 0

  match self {
    :origin => nat(1)
    :empty(_, _) => nat(0)
    :factored(factors) => {
      var count = nat(4)
      for factor in factors {
        if kind(factor.base) == :split { count = count.mul(nat(factor.exponent).add(nat(1))) }
      }

      count
    }
  }
}

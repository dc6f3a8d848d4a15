// A circle around any center, whose squared radius may be a fraction.
part proofs/circle

import big { Nat }
import ./center { Center, Offset, Scale }
import ./factorization { Factorization, are_prime }
import ./crowding
import ./factoring { divide_out }
import ./fraction { Fraction }
import ./naturals { exact_quotient, is_one, modulo, nat }
import ./primes { seems_prime }
import ./product { Power, is_rising, product_of }
import ./tally
import ./theory/divisors { divides, exponent_in, is_prime }
import ./theory/jacobi
import ./theory/obstacles
import ./theory/spokes { count_around, is_spoke_norm, spoke_norm }

// The squared radius is in lowest terms. Its numerator is a product of primes, in order, unless
// it's 0 or a prime rules points out.
pub type Circle {
  pub readonly squared_radius: Fraction,
  pub readonly center: Center,
  pub readonly points: Points,
}
  claim if @points is :center_alone { @squared_radius.top() == 0 and @center.offset.is_whole() }
  claim if @points is :spokes(_, factors) {
    is_spoke_norm(product_of(factors), @squared_radius, @center.offset)
  }

pub type Points =
  | empty(Reason)
  // The radius is 0, and the center is whole.
  | center_alone
  // This many spokes end on the grid. The factors are the primes of a spoke's squared length.
  | spokes(count: Nat, factors: List<Power>)

pub type Reason =
  // A prime 4k + 3 has an odd exponent, which is negative if it's in the denominator.
  | obstacle(prime: Nat, exponent: Int)
  | misses_grid

pub spec fn Circle.predicted_count(self) -> Int {
  match @points {
    :empty(_) => 0
    :center_alone => 1
    :spokes(count, _) => count.value()
  }
}

// Each number that it calls prime is one, or else it passed the prime test.
pub spec fn Circle.has_tested_primes(self) -> Bool {
  if @points is :empty(:obstacle(prime, _)) { return seems_prime(prime) }
  @squared_radius.top() == 0
    or every factor in @squared_radius.numerator { seems_prime(factor.base) }
}

// No composite has been taken for a prime.
pub spec fn Circle.has_true_primes(self) -> Bool {
  if @points is :empty(:obstacle(prime, _)) { return is_prime(prime.value()) }
  @squared_radius.top() == 0 or are_prime(@squared_radius.numerator)
}

pub data TooManyPoints {}

// If the circle has more than `most_points`, this may fail, to save the time of counting them.
pub fn Circle.of(n: Fraction, center: Center, most_points: Int? = none) -> Circle {
  claim if succeeds { result.squared_radius.equals(n) and result.center == center }
  claim if succeeds { result.has_tested_primes() }

  // If the obstacle is really prime, it has just the exponent that's given with it.
  claim if succeeds and result.points is :empty(:obstacle(base, exponent)) {
    prime = base.value()
    prime % 4 == 3
      and exponent % 2 != 0
      and if is_prime(prime) {
        exponent == exponent_in(n.top(), prime) - exponent_in(n.bottom(), prime)
      }
  }

  // Prime or not, that power of it divides a whole squared radius.
  claim if succeeds
      and result.points is :empty(:obstacle(base, exponent))
      and result.squared_radius.bottom() == 1 {
    exponent > 0 and divides(big.power(base.value(), exponent), result.squared_radius.top())
  }

  // The count that's predicted is the number of whole points that the circle really has.
  claim if succeeds and result.has_true_primes() {
    result.predicted_count() == count_around(n, center.offset)
  }

  reduced = n.in_lowest_terms()
  denominator = reduced.denominator
  proof spokes.equal_radii_have_one_count(reduced, n, center.offset)

  // Both sides are factored together, so that a hard one can't hide an obstacle in the other.
  both_sides = reduced.numerator + [Power { base: denominator, exponent: 1 }]
  prove product_of(both_sides) == reduced.top() * reduced.bottom()
  match Factorization.of(both_sides) {
    :zero => {
      point = Circle.of_radius_zero(center)
      point
    }
    :stopped(obstacle, _) => {
      proof obstacle_rules_out(obstacle.base.value(), reduced, n, center.offset)
      Circle.empty(reduced, center, with_sign(obstacle, denominator))
    }
    :complete(factors) => {
      factored = Fraction { numerator: without(factors, denominator), denominator }
      prove factored.top() == reduced.top() > 0
      if most_points is some(most) and is_plainly_over(factored, center.offset, most) {
        fail TooManyPoints {}
      }

      Circle.of_primes(factored, center)
    }
  }
}

fn is_plainly_over(n: Fraction, offset: Offset, count: Int) -> Bool {
  if offset.is_whole() { return false }  // Its exact count is just as quick.
  stretch = stretch_of(n, offset) else return false
  factors = n.numerator + factor_stretch(stretch, offset.scale)
  crowding.least_count(factors, offset) > F64(count)
}

// A spoke's squared length is n times the scale squared, and it has to be whole. This returns that
// length over n's numerator.
fn stretch_of(n: Fraction, offset: Offset) -> Nat? {
  exact_quotient(nat(offset.scale * offset.scale), n.denominator)
}

// The denominator's copies of the prime were added to its exponent, and should have been taken off.
fn with_sign(obstacle: Power, take denominator: Nat) -> Reason {
  claim result is :obstacle(prime, exponent)
    and prime == obstacle.base
    and exponent == obstacle.exponent - 2 * exponent_in((old denominator).value(), prime.value())

  copies = divide_out(edit denominator, obstacle.base)
  proof divisors.exponent_is_unique(obstacle.base.value(), copies, denominator.value())
  :obstacle(obstacle.base, obstacle.exponent - 2 * copies)
}

// Takes the denominator's primes out of those of both sides.
fn without(factors: [Power], denominator: Nat) -> List<Power> {
  claim product_of(result) * denominator.value() == product_of(factors)
  claim none_divides(result, denominator.value()) and every factor in result { factors.has(factor) }
  claim if is_rising(factors) { is_rising(result) }

  var above = List<Power>(), below = List<Power>()
  for at, factor in factors {
    invariant product_of(above) * product_of(below) == product_of(factors[..at])
    invariant none_divides(above, denominator.value())
      and every kept in above { factors[..at].has(kept) }
    invariant if is_rising(factors) { is_rising(above) }

    if modulo(denominator, factor.base).is_zero() { below.push(factor) } else { above.push(factor) }
  }

  if product.multiply_out(below) != denominator { panic("a fraction isn't in lowest terms") }
  above
}

pub fn Circle.empty(n: Fraction, center: Center, reason: Reason) -> Circle {
  Circle { squared_radius: n, center, points: :empty(reason) }
}

pub fn Circle.of_radius_zero(center: Center) -> Circle {
  claim result.squared_radius.top() == 0 and result.center == center
  claim result.has_tested_primes() and result.points is not :empty(:obstacle(_, _))
  claim result.predicted_count()
      == Int(center.offset.is_whole())
      == count_around(result.squared_radius, center.offset) by {
    count_of_radius_zero(result.squared_radius, center.offset)
  }

  Circle {
    squared_radius: Fraction {
      numerator: [Power { base: nat(0), exponent: 1 }],
      denominator: nat(1),
    },
    center,
    points: if center.offset.is_whole() { :center_alone } else { :empty(:misses_grid) },
  }
}

pub spec fn none_divides(factors: [Power], n: Int) -> Bool {
  every factor in factors { not divides(factor.base.value(), n) }
}

// These are primes, in order, of which none rules points out.
pub spec fn allow_points(factors: [Power]) -> Bool {
  is_rising(factors)
    and are_prime(factors)
    and every factor in factors { factor.base.value() % 4 != 3 or factor.exponent % 2 == 0 }
}

pub fn Circle.of_primes(n: Fraction, center: Center) -> Circle {
  claim result.squared_radius == n and result.center == center
  claim result.points is not :empty(:obstacle(_, _))
  claim if allow_points(n.numerator) and none_divides(n.numerator, n.bottom()) {
    result.predicted_count() == count_around(n, center.offset)
  }

  offset = center.offset
  stretch = stretch_of(n, offset) else {
    proof denominator_divides_area(n, offset)
    return Circle.empty(n, center, :misses_grid)
  }

  extra = factor_stretch(stretch, offset.scale)
  proof product.product_of_joined(n.numerator, extra)
  factors = n.numerator + extra
  proof spokes.count_by_norm(product_of(factors), n, offset)
  count = if offset.is_whole() {
    prove factors == n.numerator
    proof spokes.every_spoke_lands_from_the_grid(n.top(), offset)
    prove if allow_points(factors) {
      count_around(n, offset) == 4 * factorization.choices_in(factors)
    } by {
      factorization.prediction_is_right(factors)
    }

    factorization.count_ways(factors)
  } else {
    tally.count_landings(factors, offset)
  }

  if count.is_zero() { return Circle.empty(n, center, :misses_grid) }
  Circle { squared_radius: n, center, points: :spokes(count, factors) }
}

// Factors a number that has no primes but the scale's. They aren't merged with the numerator's,
// whose exponents may be at their limit already.
fn factor_stretch(take stretch: Nat, scale: Scale) -> List<Power> {
  claim product_of(result) == (old stretch).value()
  claim every factor in result {
    is_prime(factor.base.value()) and divides(factor.base.value(), scale)
  }

  var factors = List<Power>()
  for prime in primes.small_primes.list {
    invariant product_of(factors) * stretch.value() == (old stretch).value()

    if prime > scale { break }
    if scale % prime != 0 { continue }
    exponent = divide_out(edit stretch, nat(prime))
    if exponent > 0 { factors.push(Power { base: nat(prime), exponent }) }
  }

  if not is_one(stretch) {
    panic("the scale's square has a prime that the scale doesn't")
  }

  factors
}

pub fn Circle.point_count(self) -> Nat {
  claim result.value() == @predicted_count()

  match @points {
    :empty(_) => nat(0)
    :center_alone => nat(1)
    :spokes(count, _) => count
  }
}

// A circle around any center, whose squared radius may be a fraction. Making one factors that
// radius. Counting its points is a step of its own, since around a fine center it can take minutes.
part proofs/circle

import big { Nat }
import ./center { Center, Offset, Scale }
import ./factoring { divide_out }
import ./factorization { Factorization, are_prime, seem_prime }
import ./fraction { Fraction }
import ./naturals { exact_quotient, is_one, modulo, nat }
import ./primes { seems_prime }
import ./product { Power, is_rising, product_of }
import ./tally
import ./theory/divisors { divides, exponent_in, is_prime }
import ./theory/obstacles
import ./theory/spokes { count_around, is_spoke_norm, spoke_norm }

// The squared radius is in lowest terms. Its numerator is a product of primes, in order, unless
// it's 0 or a prime rules points out.
pub type Circle {
  pub readonly squared_radius: Fraction,
  pub readonly center: Center,
  pub readonly spokes: Spokes,
}
  claim if @spokes is :ruled_out(_) and @has_true_primes() {
    count_around(@squared_radius, @center.offset) == 0
  }
  claim if @spokes is :zero_length { @squared_radius.top() == 0 and @center.offset.is_whole() }
  claim if @spokes is :factored(factors) {
    is_spoke_norm(product_of(factors), @squared_radius, @center.offset)
      and if @has_true_primes() { can_count(factors, @center.offset) }
  }

// What factoring shows about the spokes, which go from the center to the circle.
pub type Spokes =
  // None of them can end on the grid.
  | ruled_out(Reason)
  // The radius is 0, and the center is whole.
  | zero_length
  // These are the primes of their squared length. They may still all miss the grid.
  | factored(List<Power>)

pub type Reason =
  // A prime 4k + 3 has an odd exponent, which is negative if it's in the denominator.
  | obstacle(prime: Nat, exponent: Int)
  | misses_grid

// Each number that it calls prime is one, or else it passed the prime test.
pub spec fn Circle.has_tested_primes(self) -> Bool {
  if @spokes is :ruled_out(:obstacle(prime, _)) { return seems_prime(prime) }
  @squared_radius.top() == 0 or seem_prime(@squared_radius.numerator)
}

// No composite has been taken for a prime.
pub spec fn Circle.has_true_primes(self) -> Bool {
  if @spokes is :ruled_out(:obstacle(prime, _)) { return is_prime(prime.value()) }
  @squared_radius.top() == 0 or are_prime(@squared_radius.numerator)
}

pub fn Circle.of(n: Fraction, center: Center) -> Circle {
  claim if succeeds { result.squared_radius.equals(n) and result.center == center }
  claim if succeeds { result.has_tested_primes() }
  claim if succeeds {
    count_around(result.squared_radius, center.offset) == count_around(n, center.offset)
  } by {
    spokes.equal_radii_have_one_count(result.squared_radius, n, center.offset)
  }

  // If the obstacle is really prime, it has just the exponent that's given with it.
  claim if succeeds and result.spokes is :ruled_out(:obstacle(base, exponent)) {
    prime = base.value()
    prime % 4 == 3
      and exponent % 2 != 0
      and if is_prime(prime) {
        exponent == exponent_in(n.top(), prime) - exponent_in(n.bottom(), prime)
      }
  }

  // Prime or not, that power of it divides a whole squared radius.
  claim if succeeds
      and result.spokes is :ruled_out(:obstacle(base, exponent))
      and result.squared_radius.bottom() == 1 {
    exponent > 0 and divides(big.power(base.value(), exponent), result.squared_radius.top())
  }

  // The numerator times the denominator has the primes of both. They're factored together, so that
  // a hard one can't hide an obstacle in the other.
  reduced = n.in_lowest_terms()
  denominator = reduced.denominator
  both_sides = reduced.numerator + [Power { base: denominator, exponent: 1 }]
  proof product.product_of_joined(reduced.numerator, [Power { base: denominator, exponent: 1 }])
  prove product_of(both_sides) == reduced.top() * reduced.bottom()
  match Factorization.of(both_sides) {
    :zero => Circle.of_radius_zero(center)
    :stopped(obstacle, _) => {
      proof obstacle_rules_out(obstacle.base.value(), reduced, n, center.offset)
      exponent = exponent_in_fraction(obstacle, denominator)
      Circle.with_obstacle(reduced, center, obstacle.base, exponent)
    }
    :complete(factors) => {
      factored = Fraction { numerator: numerator_primes(factors, denominator), denominator }
      prove factored.top() == reduced.top() > 0
      Circle.of_primes(factored, center)
    }
  }
}

// `factor` has a prime's copies on both sides. Its exponent in the fraction is those above the line
// less those below.
fn exponent_in_fraction(factor: Power, denominator: Nat) -> Int {
  claim result == factor.exponent - 2 * exponent_in(denominator.value(), factor.base.value())

  var rest = copy denominator
  below = divide_out(edit rest, factor.base)
  proof divisors.exponent_is_unique(factor.base.value(), below, rest.value())
  above = factor.exponent - below
  above - below
}

// Takes the denominator's primes out of those of both sides.
fn numerator_primes(factors: [Power], denominator: Nat) -> List<Power> {
  claim product_of(result) * denominator.value() == product_of(factors)
  claim none_divides(result, denominator.value()) and every factor in result { factors.has(factor) }
  claim if is_rising(factors) { is_rising(result) }

  var above = List<Power>(), below = List<Power>()
  for at, factor in factors {
    invariant product_of(above) * product_of(below) == product_of(factors[..at])
    invariant none_divides(above, denominator.value())
      and every kept in above { factors[..at].has(kept) }
    invariant if is_rising(factors) { is_rising(above) }

    if modulo(denominator, factor.base).is_zero() { below.push(factor) } else { above.push(factor) }
  }

  if product.multiply_out(below) != denominator { panic("a fraction isn't in lowest terms") }
  above
}

pub fn Circle.with_obstacle(n: Fraction, center: Center, prime: Nat, exponent: Int) -> Circle {
  proved require if is_prime(prime.value()) { count_around(n, center.offset) == 0 }

  Circle { squared_radius: n, center, spokes: :ruled_out(:obstacle(prime, exponent)) }
}

pub fn Circle.of_radius_zero(center: Center) -> Circle {
  claim result.squared_radius.top() == 0 and result.center == center
  claim result.has_tested_primes() and result.spokes is not :ruled_out(:obstacle(_, _))
  claim count_around(result.squared_radius, center.offset) == Int(center.offset.is_whole())

  zero = Fraction { numerator: [Power { base: nat(0), exponent: 1 }], denominator: nat(1) }
  proof count_of_radius_zero(zero, center.offset)
  Circle {
    squared_radius: zero,
    center,
    spokes: if center.offset.is_whole() { :zero_length } else { :ruled_out(:misses_grid) },
  }
}

pub spec fn none_divides(factors: [Power], n: Int) -> Bool {
  every factor in factors { not divides(factor.base.value(), n) }
}

// These are primes, in order, of which none rules points out.
pub spec fn allow_points(factors: [Power]) -> Bool {
  is_rising(factors)
    and are_prime(factors)
    and every factor in factors { factor.base.value() % 4 != 3 or factor.exponent % 2 == 0 }
}

// `point_count` is right for spokes with these factors.
pub spec fn can_count(factors: [Power], offset: Offset) -> Bool {
  if offset.is_whole() { allow_points(factors) } else { tally.can_tally(factors, offset) }
}

// For a squared radius whose numerator is already factored, and has no obstacle.
pub fn Circle.of_primes(n: Fraction, center: Center) -> Circle {
  proved require n.top() > 0,
    if are_prime(n.numerator) {
      allow_points(n.numerator) and none_divides(n.numerator, n.bottom())
    }

  claim result.squared_radius == n and result.center == center
  claim result.spokes is not :ruled_out(:obstacle(_, _))

  // A spoke's squared length is n times the scale squared, and it has to be whole. The stretch is
  // that length over n's numerator.
  scale = center.offset.scale
  stretch = exact_quotient(nat(scale * scale), n.denominator) else {
    proof denominator_divides_area(n, center.offset)
    return Circle { squared_radius: n, center, spokes: :ruled_out(:misses_grid) }
  }

  extra = factor_stretch(stretch, scale)
  proof product.product_of_joined(n.numerator, extra)
  Circle { squared_radius: n, center, spokes: :factored(n.numerator + extra) }
}

// Factors a number that has no primes but the scale's. They aren't merged with the numerator's,
// whose exponents may be at their limit already.
fn factor_stretch(take stretch: Nat, scale: Scale) -> List<Power> {
  claim product_of(result) == (old stretch).value()
  claim every factor in result {
    is_prime(factor.base.value()) and divides(factor.base.value(), scale)
  }

  var factors = List<Power>()
  for prime in primes.small_primes.list {
    invariant product_of(factors) * stretch.value() == (old stretch).value()

    if prime > scale { break }
    if scale % prime != 0 { continue }
    exponent = divide_out(edit stretch, nat(prime))
    if exponent > 0 { factors.push(Power { base: nat(prime), exponent }) }
  }

  if not is_one(stretch) {
    panic("the scale's square has a prime that the scale doesn't")
  }

  factors
}

pub fn Circle.point_count(self) -> Nat {
  // The count that's predicted is the number of whole points that the circle really has.
  claim if @has_true_primes() {
    result.value() == count_around(@squared_radius, @center.offset)
  }

  offset = @center.offset
  match @spokes {
    :ruled_out(_) => nat(0)
    :zero_length => {
      proof count_of_radius_zero(@squared_radius, offset)
      nat(1)
    }
    :factored(factors) => {
      proof spokes.count_by_norm(product_of(factors), @squared_radius, offset)
      if not offset.is_whole() { return tally.count_landings(factors, offset) }
      proof every_way_lands(factors, offset)
      factorization.count_ways(factors)
    }
  }
}

// The reason to give if its count is 0.
pub fn Circle.why_empty(self) -> Reason {
  if @spokes is :ruled_out(reason) { reason } else { :misses_grid }
}

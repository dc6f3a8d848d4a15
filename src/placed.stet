// A circle around any center, whose squared radius may be a fraction.
import big { Nat }
import ./center { Center, Offset, Scale }
import ./circle { Circle, are_prime }
import ./factoring { divide_out }
import ./fraction { Fraction }
import ./naturals { exact_quotient, is_one, modulo, nat }
import ./primes { seems_prime }
import ./product { Power, product_of }
import ./tally
import ./theory/divisors { exponent_in, is_prime }
import ./theory/spokes { count_around }

// The squared radius is in lowest terms. Its numerator is a product of primes, in order, unless
// it's 0 or a prime rules points out.
pub data Placed { squared_radius: Fraction, center: Center, points: Points }

pub type Points =
  | empty(Reason)
  // The radius is 0, and the center is whole.
  | center_alone
  // This many spokes end on the grid. The factors are the primes of a spoke's squared length.
  | spokes(count: Nat, factors: List<Power>)

pub type Reason =
  // A prime 4k + 3 has an odd exponent, which is negative if it's in the denominator.
  | obstacle(prime: Nat, exponent: Int)
  | misses_grid

pub spec fn Placed.predicted_count(self) -> Int {
  match @points {
    :empty(_) => 0
    :center_alone => 1
    :spokes(count, _) => count.value()
  }
}

// Each number that it calls prime is one, or else it passed the prime test.
pub spec fn Placed.has_tested_primes(self) -> Bool {
  if @points is :empty(:obstacle(prime, _)) { return seems_prime(prime) }
  @squared_radius.top() == 0
    or every factor in @squared_radius.numerator { seems_prime(factor.base) }
}

// No composite has been taken for a prime.
pub spec fn Placed.has_true_primes(self) -> Bool {
  if @points is :empty(:obstacle(prime, _)) { return is_prime(prime.value()) }
  @squared_radius.top() == 0 or are_prime(@squared_radius.numerator)
}

pub fn Placed.of(n: Fraction, center: Center) -> Placed {
  claim if succeeds { result.squared_radius.equals(n) and result.center == center }
  claim if succeeds { result.has_tested_primes() }

  // If the obstacle is really prime, it has just the exponent that's given with it.
  claim if succeeds and result.points is :empty(:obstacle(base, exponent)) {
    prime = base.value()
    prime % 4 == 3
      and exponent % 2 != 0
      and if is_prime(prime) {
        exponent == exponent_in(n.top(), prime) - exponent_in(n.bottom(), prime)
      }
  }

  // The count that's predicted is the number of whole points that the circle really has.
  claim if succeeds and result.has_true_primes() {
    result.predicted_count() == count_around(n, center.offset)
  }

  reduced = n.in_lowest_terms()
  denominator = reduced.denominator

  // Both sides are factored together, so that a hard one can't hide an obstacle in the other.
  match Circle.of(reduced.numerator + [Power { base: denominator, exponent: 1 }]) {
    :origin => Placed.of_radius_zero(center)
    :empty(obstacle, _) => Placed {
      squared_radius: reduced,
      center,
      points: :empty(with_sign(obstacle, denominator)),
    }
    :factored(factors) =>
      Placed.of_primes(Fraction { numerator: without(factors, denominator), denominator }, center)
  }
}

// The denominator's copies of the prime were added to its exponent, and should have been taken off.
fn with_sign(obstacle: Power, take denominator: Nat) -> Reason {
  :obstacle(obstacle.base, obstacle.exponent - 2 * divide_out(edit denominator, obstacle.base))
}

// Takes the denominator's primes out of those of both sides.
fn without(factors: [Power], denominator: Nat) -> List<Power> {
  var above = List<Power>(), below = List<Power>()
  for factor in factors {
    if modulo(denominator, factor.base).is_zero() { below.push(factor) } else { above.push(factor) }
  }

  if product.multiply_out(below) != denominator { panic("a fraction isn't in lowest terms") }
  above
}

pub fn Placed.of_radius_zero(center: Center) -> Placed {
  Placed {
    squared_radius: Fraction {
      numerator: [Power { base: nat(0), exponent: 1 }],
      denominator: nat(1),
    },
    center,
    points: if center.offset.is_whole() { :center_alone } else { :empty(:misses_grid) },
  }
}

// The numerator is a product of primes, in order, of which none rules points out.
pub fn Placed.of_primes(n: Fraction, center: Center) -> Placed {
  Placed { squared_radius: n, center, points: find_spokes(n, center.offset) }
}

fn find_spokes(n: Fraction, offset: Offset) -> Points {
  // A spoke's squared length is n times the scale squared, and it has to be whole.
  stretch =
    exact_quotient(nat(offset.scale * offset.scale), n.denominator) else return :empty(:misses_grid)
  factors = n.numerator + factor_stretch(stretch, offset.scale)
  count = if offset.is_whole() {
    Circle.factored(factors).point_count()
  } else {
    tally.count_landings(factors, offset)
  }

  if count.is_zero() { :empty(:misses_grid) } else { :spokes(count, factors) }
}

// Factors a number that has no primes but the scale's. They aren't merged with the numerator's,
// whose exponents may be at their limit already.
fn factor_stretch(take stretch: Nat, scale: Scale) -> List<Power> {
  var factors = List<Power>()
  for prime in primes.small_primes.list {
    if prime > scale { break }
    if scale % prime != 0 { continue }
    exponent = divide_out(edit stretch, nat(prime))
    if exponent > 0 { factors.push(Power { base: nat(prime), exponent }) }
  }

  if not is_one(stretch) {
    panic("the scale's square has a prime that the scale doesn't")
  }

  factors
}

pub fn Placed.point_count(self) -> Nat {
  claim result.value() == @predicted_count()

  match @points {
    :empty(_) => nat(0)
    :center_alone => nat(1)
    :spokes(count, _) => count
  }
}

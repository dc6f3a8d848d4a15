// Counts the spokes that end on the grid, without listing them. There's no formula for that, so it
// takes a prime at a time, and keeps the number of spokes in each class. A circle only meets a few
// thousand classes at most.
import big { Nat }
import ./center { Offset, Scale }
import ./circle { kind }
import ./classes { Class }
import ./gaussian { Gaussian }
import ./naturals { nat }
import ./product { Power }
import ./two_squares

type Tally { counts: Map<Class, Nat> = Map() }

// `factors` are powers of primes, whose product is a spoke's squared length. A prime may only come
// twice if it divides the scale. The spokes that are then counted twice are multiples of that
// prime, and those never end on the grid.
pub fn count_landings(factors: [Power], offset: Offset) -> Nat {
  var tally = Tally.of_unit_circle(offset.scale)
  for factor in factors { tally = tally.times_power(factor, offset.scale) }
  tally.counts.get(Class.landing(offset)) else nat(0)
}

fn Tally.of_unit_circle(scale: Scale) -> Tally {
  var tally = Tally {}
  for unit in classes.units(scale) { tally.add(unit, nat(1)) }
  tally
}

fn Tally.add(edit self, class: Class, count: Nat) {
  edit total = @counts.get_or_insert(class, Nat.zero())
  total = total.add(count)
}

// Adds the other tally's spokes, each multiplied by z.
fn Tally.add_multiples(edit self, other: Tally, z: Class, scale: Scale) {
  for class, count in other.counts { @add(z.mul(class, scale), count) }
}

fn Tally.times(self, z: Class, scale: Scale) -> Tally {
  var product = Tally {}
  product.add_multiples(self, z, scale)
  product
}

// Returns the tally of the circle whose squared radius is larger by this power of a prime.
fn Tally.times_power(self, factor: Power, scale: Scale) -> Tally {
  Power { base: prime, exponent } = factor
  match kind(prime) {
    :ramified => @times(Class.of(two_squares.split(prime), scale).pow(exponent, scale), scale)
    :inert if exponent % 2 == 1 => Tally {}
    :inert => @times(Class.of(Gaussian.real(prime), scale).pow(exponent / 2, scale), scale)
    :split => @times_mixtures(Class.of(two_squares.split(prime), scale), exponent, scale)
  }
}

// Multiplies each spoke by each product of `count` numbers, of which some are z and the rest are
// its conjugate. If a + b + 1 is the count, such a product has either more than b copies of z or
// more than a of the conjugate. Taking a = b halves the count, so the time goes as its logarithm.
fn Tally.times_mixtures(self, z: Class, count: Int, scale: Scale) -> Tally {
  require count >= 0

  if count == 0 { return copy self }
  (a, b) = if count % 2 == 1 { (count / 2, count / 2) } else { (count - 1, 0) }
  shorter = @times_mixtures(z, a, scale)
  var all = shorter.times(z.pow(b + 1, scale), scale)
  all.add_multiples(
    if b == a { shorter } else { self },
    z.conjugate(scale).pow(a + 1, scale),
    scale,
  )
  all
}

// Counts the spokes that end on the grid, without listing them. There's no formula for that, so it
// takes a prime at a time, and keeps the number of spokes in each class. A circle only meets a few
// thousand classes at most.
import big { Nat, power }
import ./center { Offset }
import ./classes { Class }
import ./gaussian { Gaussian }
import ./naturals { nat }
import ./product { Power, product_of }
import ./theory/congruence
import ./theory/divisors { divides, is_prime }
import ./theory/landings { can_join, hits, lands_after, real }
import ./theory/points { Point }
import ./theory/spokes { landings_on }
import ./two_squares { kind }

type Tally { counts: Map<Class, Nat> = Map() }

// How many of its spokes end on the grid once they're multiplied by m.
spec fn Tally.hits(self, m: Point, offset: Offset) -> Int {
  hits_among(@counts.entry_list(), m, offset)
}

spec fn hits_among(entries: [MapEntry<Class, Nat>], m: Point, offset: Offset) -> Int {
  entries.sum(entry => hits_in(entry.key, entry.value, m, offset))
}

spec fn hits_in(class: Class, count: Nat, m: Point, offset: Offset) -> Int {
  if lands_after(m, class.point(), offset) { count.value() } else { 0 }
}

// It agrees with the circle n, whatever the primes that are still to come multiply its spokes by.
spec fn Tally.is_of(self, n: Int, offset: Offset) -> Bool {
  every m: Point { @hits(m, offset) == hits(n, m, offset) }
}

// A prime may only come twice if it divides the scale. The spokes that are then counted twice are
// multiples of that prime, and those never end on the grid.
pub spec fn can_tally(factors: [Power], offset: Offset) -> Bool {
  every j, factor in factors {
    is_prime(factor.base.value())
      and (divides(factor.base.value(), offset.scale)
        or every i in 0..j { factors[i].base.value() < factor.base.value() })
  }
}

pub fn count_landings(factors: [Power], offset: Offset) -> Nat {
  claim if can_tally(factors, offset) { result.value() == landings_on(product_of(factors), offset) }

  var tally = Tally.of_unit_circle(offset)
  for at, factor in factors {
    invariant if can_tally(factors, offset) { tally.is_of(product_of(factors[..at]), offset) }

    prove if can_tally(factors, offset) {
      can_join(factor.base.value(), product_of(factors[..at]), offset)
    } by {
      product.prime_divides_a_term(factor.base.value(), factors[..at])
    }

    tally = tally.times_power(factor, offset, proof_only(Norm { value: product_of(factors[..at]) }))
  }

  proof landings.landings_are_hits(product_of(factors), offset)
  tally.landings(offset)
}

fn Tally.landings(self, offset: Offset) -> Nat {
  claim result.value() == @hits(real(1), offset)

  var total = nat(0)
  for class, count in @counts {
    if class.lands(offset) { total = total.add(count) }
  }

  total
}

fn Tally.of_unit_circle(offset: Offset) -> Tally {
  claim result.is_of(1, offset)

  var tally = Tally {}
  for at, unit in classes.units(offset.scale) {
    invariant every m: Point {
      tally.hits(m, offset) == points.units()[..at].count(point => lands_after(m, point, offset))
    }

    prove every m: Point {
      lands_after(m, unit.point(), offset) == lands_after(m, points.units()[at], offset)
    } by {
      landings.congruent_spokes_land_alike(m, unit.point(), points.units()[at], offset)
    }

    tally.add(unit, nat(1))
  }

  prove every m: Point { tally.hits(m, offset) == hits(1, m, offset) } by {
    landings.hits_on_unit_circle(m, offset)
  }

  tally
}

fn Tally.add(edit self, class: Class, count: Nat) {
  claim every m: Point {
    every offset: Offset {
      @hits(m, offset) == (old self).hits(m, offset) + hits_in(class, count, m, offset)
    }
  }

  edit total = @counts.get_or_insert(class, Nat.zero())
  total = total.add(count)
}

// Adds the other tally's spokes, each multiplied by a power of z.
fn Tally.add_multiples(edit self, other: Tally, z: Gaussian, exponent: Int, offset: Offset) {
  claim every m: Point {
    @hits(m, offset)
      == (old self).hits(m, offset) + other.hits(m.times(z.point().power(exponent)), offset)
  }

  step = Class.of_power(z, exponent, offset.scale)
  spec var done = 0
  spec exact = z.point().power(exponent)
  for class, count in other.counts {
    invariant every m: Point {
      @hits(m, offset)
        == (old self).hits(m, offset)
          + hits_among(other.counts.entry_list()[..done], m.times(exact), offset)
    }

    moved = step.mul(class, offset.scale)
    prove every m: Point {
      lands_after(m, moved.point(), offset) == lands_after(m.times(exact), class.point(), offset)
    } by {
      congruence.congruent_multiples(class.point(), step.point(), exact, offset.scale)
      congruence.congruent_in_turn(
        moved.point(),
        step.point().times(class.point()),
        exact.times(class.point()),
        offset.scale,
      )
      landings.congruent_spokes_land_alike(m, moved.point(), exact.times(class.point()), offset)
      landings.multipliers_join(m, exact, class.point(), offset)
    }

    @add(moved, count)
    spec done += 1
  }
}

fn Tally.times(self, z: Gaussian, exponent: Int, offset: Offset) -> Tally {
  claim every m: Point {
    result.hits(m, offset) == @hits(m.times(z.point().power(exponent)), offset)
  }

  var multiples = Tally {}
  multiples.add_multiples(self, z, exponent, offset)
  multiples
}

// The squared radius that a tally stands for, which may be far too long to work out.
spec data Norm { value: Int }

// Returns the tally of the circle whose squared radius is larger by this power of a prime.
fn Tally.times_power(self, factor: Power, offset: Offset, n: ProofOnly<Norm>) -> Tally {
  spec is_sound = @is_of(n.value, offset) and can_join(factor.base.value(), n.value, offset)
  claim every m: Point {
    if is_sound {
      result.hits(m, offset) == hits(factor.value() * n.value, m, offset)
    }
  } by {
    if factor.base.value() % 4 == 3 {
      landings.hits_after_inert(factor.base.value(), factor.exponent, n.value, m, offset)
    }

    if factor.base.value() % 2 == 0 {
      divisors.divisors_of_prime(2, factor.base.value())
      landings.hits_after_twos(Point { x: 1, y: 1 }, factor.exponent, n.value, m, offset)
    }
  }

  Power { base: prime, exponent } = factor
  match kind(prime) {
    :ramified => @times(Gaussian(1, 1), exponent, offset)
    :inert if exponent % 2 == 1 => Tally {}
    :inert => @times(Gaussian.real(prime), exponent / 2, offset)
    :split => @times_mixtures(two_squares.of(prime), exponent, offset, n)
  }
}

// Multiplies each spoke by each product of `count` numbers, of which some are z and the rest are
// its conjugate. If a + b + 1 is the count, such a product has either more than b copies of z or
// more than a of the conjugate. Taking a = b halves the count, so the time goes as its logarithm.
fn Tally.times_mixtures(
  self,
  z: Gaussian,
  count: Int,
  offset: Offset,
  n: ProofOnly<Norm>,
) -> Tally {
  require count >= 0

  spec is_sound = @is_of(n.value, offset) and can_join(z.norm(), n.value, offset) and z.norm() > 2
  claim if is_sound { result.is_of(power(z.norm(), count) * n.value, offset) }

  if count == 0 { return copy self }
  (a, b) = if count % 2 == 1 { (count / 2, count / 2) } else { (count - 1, 0) }
  shorter = @times_mixtures(z, a, offset, n)
  var all = shorter.times(z, b + 1, offset)
  all.add_multiples(if b == a { shorter } else { self }, z.conjugate(), a + 1, offset)
  prove every m: Point {
    if is_sound {
      all.hits(m, offset) == hits(power(z.norm(), count) * n.value, m, offset)
    }
  } by {
    landings.mixtures_divide(z.point(), z.norm(), a, b, n.value, m, offset)
  }

  all
}

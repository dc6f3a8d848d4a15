// What a prime does to the number of spokes that end on the grid. This follows jacobi.stet, but a
// pairing now changes which spokes land, so every count is taken after some multiplier.
import big { power }
import ../center { Offset }
import ./congruence { are_congruent, regroup }
import ./divisors { divides, divides_multiple, is_prime }
import ./jacobi { divided, is_multiple, is_scaled }
import ./obstacles
import ./points { Point, is_on_its_circle, points_on }
import ./spokes { landings_on, lands }

pub spec fn lands_after(m: Point, spoke: Point, offset: Offset) -> Bool {
  opaque

  lands(m.times(spoke), offset)
}

// The number of points of the circle n that end on the grid once they're multiplied by m.
pub spec fn hits(n: Int, m: Point, offset: Offset) -> Int {
  opaque

  claim result >= 0

  points_on(n).count(spoke => lands_after(m, spoke, offset))
}

pub spec fn real(x: Int) -> Point { Point { x, y: 0 } }

pub proof fn multipliers_join(m: Point, z: Point, spoke: Point, offset: Offset) {
  claim lands_after(m, z.times(spoke), offset) == lands_after(m.times(z), spoke, offset)
}

pub proof fn congruent_spokes_land_alike(m: Point, a: Point, b: Point, offset: Offset) {
  require are_congruent(a, b, offset.scale)
  claim lands_after(m, a, offset) == lands_after(m, b, offset)

  congruent_points_land_alike(m.times(a), m.times(b), offset)
}

proof fn congruent_points_land_alike(a: Point, b: Point, offset: Offset) {
  require are_congruent(a, b, offset.scale)
  claim lands(a, offset) == lands(b, offset)
}

pub proof fn landings_are_hits(n: Int, offset: Offset) {
  claim landings_on(n, offset) == hits(n, real(1), offset)
}

pub proof fn hits_on_unit_circle(m: Point, offset: Offset) {
  claim hits(1, m, offset) == points.units().count(unit => lands_after(m, unit, offset))

  listed = points.units().filter(unit => lands_after(m, unit, offset))
  all = points_on(1).filter(unit => lands_after(m, unit, offset))
  prove every unit in points.units() { points_on(1).has(unit) } by { is_on_its_circle(unit) }
  prove every unit in points_on(1) { points.units().has(unit) }
  pigeonhole(listed, unit => unit, all)
  pigeonhole(all, unit => unit, listed)
}

proof fn hits_of_multiples(z: Point, n: Int, m: Point, offset: Offset) {
  require z.norm() > 0
  claim points_on(z.norm() * n)
      .count(point => is_multiple(point, z) and lands_after(m, point, offset))
    == hits(n, m.times(z), offset)

  outer =
    points_on(z.norm() * n).filter(point => is_multiple(point, z) and lands_after(m, point, offset))
  inner = points_on(n).filter(point => lands_after(m.times(z), point, offset))
  prove every point in inner {
    outer.has(z.times(point)) and divided(z.times(point), z) == point
  } by {
    jacobi.division_undoes_product(z, point)
    is_on_its_circle(z.times(point))
  }

  prove every point in outer {
    inner.has(divided(point, z)) and z.times(divided(point, z)) == point
  } by {
    jacobi.product_undoes_division(z, point, n)
    is_on_its_circle(divided(point, z))
    multipliers_join(m, z, divided(point, z), offset)
  }

  pigeonhole(inner, point => z.times(point), outer)
  pigeonhole(outer, point => divided(point, z), inner)
}

// The hits of the circle prime * n that are multiples of the prime.
spec fn scaled_hits(prime: Int, n: Int, m: Point, offset: Offset) -> Int {
  opaque

  points_on(prime * n).count(point => is_scaled(point, prime) and lands_after(m, point, offset))
}

proof fn hits_of_scaled(prime: Int, n: Int, m: Point, offset: Offset) {
  require prime > 0
  claim scaled_hits(prime, prime * n, m, offset) == hits(n, m.times(real(prime)), offset)

  prove real(prime).norm() * n == prime * (prime * n)

  hits_of_multiples(real(prime), n, m, offset)
  prove every point in points_on(prime * (prime * n)) {
    is_scaled(point, prime) == is_multiple(point, real(prime))
  } by {
    jacobi.scaling_keeps_divisors(prime, point.x, prime)
    jacobi.scaling_keeps_divisors(prime, point.y, prime)
  }
}

// The prime is new to n, or else its multiples never land. Either way, no hit is counted twice.
pub spec fn can_join(prime: Int, n: Int, offset: Offset) -> Bool {
  is_prime(prime) and (not divides(prime, n) or divides(prime, offset.scale))
}

// This is why an offset has to be in lowest terms.
proof fn scaled_spoke_misses(spoke: Point, prime: Int, offset: Offset) {
  require prime > 1, divides(prime, offset.scale), is_scaled(spoke, prime)
  claim not lands(spoke, offset)

  if lands(spoke, offset) {
    // The prime would then divide all three of the offset's numbers.
    prove offset.x.gcd(offset.y).gcd(offset.scale) % prime == 0
  }
}

proof fn no_scaled_hits(prime: Int, n: Int, m: Point, offset: Offset) {
  require can_join(prime, n, offset)
  claim scaled_hits(prime, n, m, offset) == 0

  prove every point in points_on(prime * n) {
    if is_scaled(point, prime) { not lands_after(m, point, offset) }
  } by {
    jacobi.scale_divides_twice(point, prime, n)
    scaled_spoke_misses(m.times(point), prime, offset)
  }
}

pub proof fn hits_after_twos(z: Point, exponent: Int, n: Int, m: Point, offset: Offset) {
  require z == Point { x: 1, y: 1 }
  decreases exponent
  claim hits(power(2, exponent) * n, m, offset) == hits(n, m.times(z.power(exponent)), offset)

  if exponent > 0 {
    below = power(2, exponent - 1) * n
    prove every point in points_on(2 * below) { is_multiple(point, z) } by {
      jacobi.diagonal_divides(point)
    }

    hits_of_multiples(z, below, m, offset)
    prove hits(2 * below, m, offset) == hits(below, m.times(z), offset)
    hits_after_twos(z, exponent - 1, n, m.times(z), offset)
    regroup(m, z, z.power(exponent - 1))
  }
}

proof fn inert_prime_scales(prime: Int, n: Int, m: Point, offset: Offset) {
  require is_prime(prime), prime % 4 == 3
  claim hits(prime * n, m, offset) == scaled_hits(prime, n, m, offset)

  divides_multiple(prime, n, prime * n)
  prove every point in points_on(prime * n) { is_scaled(point, prime) } by {
    inner = obstacles.scaled_down(point, prime)
    divides_multiple(prime, inner.x, point.x)
    divides_multiple(prime, inner.y, point.y)
  }
}

pub proof fn hits_after_inert(prime: Int, exponent: Int, n: Int, m: Point, offset: Offset) {
  require can_join(prime, n, offset), prime % 4 == 3, exponent >= 0
  decreases exponent
  claim hits(power(prime, exponent) * n, m, offset)
    == if exponent % 2 == 1 { 0 } else { hits(n, m.times(real(prime).power(exponent / 2)), offset) }

  if exponent == 1 {
    inert_prime_scales(prime, n, m, offset)
    no_scaled_hits(prime, n, m, offset)
  } else if exponent > 1 {
    below = power(prime, exponent - 2) * n
    prove power(prime, exponent) * n == prime * (prime * below)
    inert_prime_scales(prime, prime * below, m, offset)
    hits_of_scaled(prime, below, m, offset)
    hits_after_inert(prime, exponent - 2, n, m.times(real(prime)), offset)
    regroup(m, real(prime), real(prime).power(exponent / 2 - 1))
  }
}

proof fn one_split_prime(z: Point, prime: Int, n: Int, m: Point, offset: Offset) {
  require is_prime(prime), prime > 2, z.norm() == prime
  claim hits(prime * n, m, offset) + scaled_hits(prime, n, m, offset)
    == hits(n, m.times(z), offset) + hits(n, m.times(z.conjugate()), offset)

  divides_multiple(prime, n, prime * n)
  prove every point in points_on(prime * n) { has_a_piece(point, z, prime) } by {
    jacobi.a_piece_divides(z, point, prime)
  }

  hits_of_multiples(z, n, m, offset)
  hits_of_multiples(z.conjugate(), n, m, offset)
  overlap_is_counted_twice(points_on(prime * n), z, prime, m, offset)
}

spec fn has_a_piece(point: Point, z: Point, prime: Int) -> Bool {
  (is_multiple(point, z) or is_multiple(point, z.conjugate()))
    and (is_multiple(point, z) and is_multiple(point, z.conjugate())) == is_scaled(point, prime)
}

proof fn overlap_is_counted_twice(all: [Point], z: Point, prime: Int, m: Point, offset: Offset) {
  require every point in all { has_a_piece(point, z, prime) }
  claim all.count(point => is_multiple(point, z) and lands_after(m, point, offset))
      + all.count(point => is_multiple(point, z.conjugate()) and lands_after(m, point, offset))
    == all.count(point => lands_after(m, point, offset))
      + all.count(point => is_scaled(point, prime) and lands_after(m, point, offset))
}

// A mixture has a copy of z, or else it's all conjugates.
proof fn one_more_piece(z: Point, prime: Int, exponent: Int, n: Int, m: Point, offset: Offset) {
  require can_join(prime, n, offset), prime > 2, z.norm() == prime, exponent >= 0
  decreases exponent
  claim hits(power(prime, exponent + 1) * n, m, offset)
    == hits(power(prime, exponent) * n, m.times(z), offset)
      + hits(n, m.times(z.conjugate().power(exponent + 1)), offset)

  other = z.conjugate()
  one_split_prime(z, prime, power(prime, exponent) * n, m, offset)
  prove power(prime, exponent + 1) * n == prime * (power(prime, exponent) * n)
  regroup(m, other, other.power(exponent))
  if exponent == 0 {
    no_scaled_hits(prime, n, m, offset)
  } else {
    one_more_piece(z, prime, exponent - 1, n, m.times(other), offset)
    hits_of_scaled(prime, power(prime, exponent - 1) * n, m, offset)
    prove power(prime, exponent) * n == prime * (power(prime, exponent - 1) * n)
    prove m.times(other).times(z) == m.times(real(prime))
  }
}

pub proof fn mixtures_divide(
  z: Point,
  prime: Int,
  a: Int,
  b: Int,
  n: Int,
  m: Point,
  offset: Offset,
) {
  require can_join(prime, n, offset), prime > 2, z.norm() == prime, a >= 0, b >= 0
  decreases b
  claim hits(power(prime, a + b + 1) * n, m, offset)
    == hits(power(prime, a) * n, m.times(z.power(b + 1)), offset)
      + hits(power(prime, b) * n, m.times(z.conjugate().power(a + 1)), offset)

  others = z.conjugate().power(a + 1)
  one_more_piece(z, prime, a + b, n, m, offset)
  regroup(m, z, z.power(b))
  if b > 0 {
    mixtures_divide(z, prime, a, b - 1, n, m.times(z), offset)
    one_more_piece(z, prime, b - 1, n, m.times(others), offset)
    regroup(m, z, others)
    regroup(m, others, z.conjugate().power(b))
    congruence.powers_multiply(z.conjugate(), a + 1, b)
  }
}

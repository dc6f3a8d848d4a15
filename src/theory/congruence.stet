// Products and powers of complex integers, modulo a scale.
import ./divisors { divides }
import ./points { Point }

pub spec fn are_congruent(a: Point, b: Point, scale: Int) -> Bool {
  opaque

  divides(scale, a.x - b.x) and divides(scale, a.y - b.y)
}

pub proof fn divides_sum(divisor: Int, a: Int, b: Int) {
  require divides(divisor, a)
  claim divides(divisor, a + b) == divides(divisor, b)
}

pub proof fn congruent_in_turn(a: Point, b: Point, c: Point, scale: Int) {
  require are_congruent(a, b, scale), are_congruent(b, c, scale)
  claim are_congruent(a, c, scale)
}

pub proof fn congruent_multiples(m: Point, a: Point, b: Point, scale: Int) {
  require are_congruent(a, b, scale)
  claim are_congruent(m.times(a), m.times(b), scale)
    and are_congruent(a.times(m), b.times(m), scale)
}

pub proof fn congruent_products(a: Point, b: Point, c: Point, d: Point, scale: Int) {
  require are_congruent(a, b, scale), are_congruent(c, d, scale)
  claim are_congruent(a.times(c), b.times(d), scale)
}

pub proof fn congruent_powers(a: Point, b: Point, exponent: Int, scale: Int) {
  require are_congruent(a, b, scale)
  decreases exponent
  claim are_congruent(a.power(exponent), b.power(exponent), scale)

  if exponent > 0 {
    congruent_powers(a, b, exponent - 1, scale)
    congruent_products(a, b, a.power(exponent - 1), b.power(exponent - 1), scale)
  }
}

pub proof fn regroup(a: Point, b: Point, c: Point) {
  claim a.times(b).times(c) == a.times(b.times(c)) and a.times(b).times(c) == a.times(c).times(b)
}

pub proof fn powers_multiply(z: Point, a: Int, b: Int) {
  require a >= 0, b >= 0
  decreases a
  claim z.power(a).times(z.power(b)) == z.power(a + b)

  if a > 0 { powers_multiply(z, a - 1, b) }
}

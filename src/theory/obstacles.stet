// Why a circle has no points if a prime 4k + 3 has an odd exponent in its squared radius.
import ./divisors { divides, divides_multiple, exponent_in, is_prime, quotient }
import ./points { Point, count_on, points_on }

// By descent: for an even x below m, (x² + 1) / m would be a smaller divisor of the same form.
proof fn minus_one_is_no_square(m: Int, x: Int, times: Int) {
  require m > 0, m % 4 == 3
  decreases m
  claim x * x + 1 != m * times

  if x * x + 1 == m * times {
    steps = x.floor_div(m) + x.floor_mod(m) % 2
    even = x - steps * m
    smaller = times - 2 * x * steps + steps * steps * m

    // Moving x by a multiple of m leaves x² + 1 a multiple of m.
    prove even * even + 1 == smaller * m
    other_factor_is_smaller(m, even / 2, smaller)
    minus_one_is_no_square(smaller, even, m)
  }
}

proof fn other_factor_is_smaller(m: Int, half: Int, other: Int) {
  require -m < 2 * half < m, m % 4 == 3, 4 * half * half + 1 == other * m
  claim 0 < other < m and other % 4 == 3
}

// Otherwise y / x would be a square root of -1, modulo the prime.
proof fn divides_x(prime: Int, x: Int, y: Int) {
  require is_prime(prime), prime % 4 == 3, divides(prime, x * x + y * y)
  claim divides(prime, x)

  if not divides(prime, x) {
    weights = divisors.inverse(x, prime)
    (u, v, times) = (weights.first, weights.second, quotient(x * x + y * y, prime))
    minus_one_is_no_square(prime, u * y, u * u * times + 2 * v - v * v * prime)
  }
}

// A prime 4k + 3 that divides a point's norm divides both of its coordinates.
pub spec fn scaled_down(point: Point, prime: Int) -> Point {
  opaque

  require is_prime(prime), prime % 4 == 3, divides(prime, point.norm())
  claim point.x == prime * result.x and point.y == prime * result.y
  claim point.norm() == prime * prime * result.norm()

  proof divides_x(prime, point.x, point.y)
  proof divides_x(prime, point.y, point.x)

  Point { x: quotient(point.x, prime), y: quotient(point.y, prime) }
}

proof fn exponent_is_even(prime: Int, point: Point) {
  require is_prime(prime), prime % 4 == 3
  decreases exponent_in(point.norm(), prime)
  claim exponent_in(point.norm(), prime) % 2 == 0

  if point.norm() > 0 and divides(prime, point.norm()) {
    inner = scaled_down(point, prime)
    divides_multiple(prime, prime * inner.norm(), point.norm())
    divides_multiple(prime, inner.norm(), prime * inner.norm())
    prove exponent_in(point.norm(), prime) == exponent_in(inner.norm(), prime) + 2
    exponent_is_even(prime, inner)
  }
}

pub proof fn odd_exponent_leaves_no_points(prime: Int, n: Int) {
  claim if is_prime(prime) and prime % 4 == 3 and exponent_in(n, prime) % 2 == 1 {
    count_on(n) == 0
  }

  if is_prime(prime) and prime % 4 == 3 and count_on(n) > 0 {
    exponent_is_even(prime, points_on(n)[0])
  }
}

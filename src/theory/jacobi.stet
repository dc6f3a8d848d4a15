// Jacobi's two-square theorem, which gives a circle's number of points from its prime factors.
//
// Multiplying by a complex integer z pairs the points of the circle n with those points of the
// circle n * z.norm() that z divides. Each kind of prime is counted by some such pairings.
import big { power }
import ./divisors { divides, divides_multiple, is_prime, quotient }
import ./fermat
import ./obstacles
import ./points { Point, count_on, is_on_its_circle, points_on }

// What a power of a prime multiplies a circle's count by.
pub spec fn choices_of(prime: Int, exponent: Int) -> Int {
  if prime % 4 == 1 { exponent + 1 } else if prime % 4 == 3 and exponent % 2 == 1 { 0 } else { 1 }
}

pub proof fn count_of_prime_power(prime: Int, exponent: Int, rest: Int) {
  require is_prime(prime), exponent >= 0, rest > 0, not divides(prime, rest)
  decreases exponent
  claim count_on(power(prime, exponent) * rest) == choices_of(prime, exponent) * count_on(rest)

  if exponent > 0 {
    below = power(prime, exponent - 1) * rest
    count_of_prime_power(prime, exponent - 1, rest)
    count_after_prime(prime, below)
    if exponent > 1 {
      count_of_prime_power(prime, exponent - 2, rest)
      divides_multiple(prime, power(prime, exponent - 2) * rest, below)
    }
  }
}

pub proof fn count_on_origin() { claim count_on(0) == 1 }

pub proof fn count_on_unit_circle() { claim count_on(1) == 4 }

// What one more copy of a prime does to a count.
pub proof fn count_after_prime(prime: Int, n: Int) {
  require is_prime(prime)
  claim count_on(prime * n)
    == if prime % 4 == 1 {
      2 * count_on(n) - count_before(prime, n)
    } else if prime % 4 == 3 {
      count_before(prime, n)
    } else {
      count_on(n)
    }

  all = points_on(prime * n)
  divides_multiple(prime, n, prime * n)
  count_of_scaled(prime, n)
  if prime % 4 == 1 {
    z = fermat.two_squares(prime)
    prove every point in all {
      (is_multiple(point, z) or is_multiple(point, z.conjugate()))
        and (is_multiple(point, z) and is_multiple(point, z.conjugate())) == is_scaled(point, prime)
    } by {
      a_piece_divides(z, point, prime)
    }

    count_of_multiples(z, n)
    count_of_multiples(z.conjugate(), n)
    overlap_is_counted_twice(all, z, prime)
  } else if prime % 4 == 3 {
    prove every point in all { is_scaled(point, prime) } by {
      inner = obstacles.scaled_down(point, prime)
      divides_multiple(prime, inner.x, point.x)
      divides_multiple(prime, inner.y, point.y)
    }
  } else {
    divisors.divisors_of_prime(2, prime)
    prove prime == 2
    z = Point { x: 1, y: 1 }
    prove every point in all { is_multiple(point, z) } by { diagonal_divides(point) }
    count_of_multiples(z, n)
  }
}

pub spec fn count_before(prime: Int, n: Int) -> Int {
  if divides(prime, n) { count_on(quotient(n, prime)) } else { 0 }
}

internal spec fn is_scaled(point: Point, scale: Int) -> Bool {
  divides(scale, point.x) and divides(scale, point.y)
}

internal spec fn is_multiple(point: Point, z: Point) -> Bool {
  opaque

  is_scaled(z.conjugate().times(point), z.norm())
}

internal spec fn divided(point: Point, z: Point) -> Point {
  opaque

  scaled = z.conjugate().times(point)
  Point { x: quotient(scaled.x, z.norm()), y: quotient(scaled.y, z.norm()) }
}

internal proof fn division_undoes_product(z: Point, point: Point) {
  require z.norm() > 0
  claim is_multiple(z.times(point), z) and divided(z.times(point), z) == point

  scaled = z.conjugate().times(z.times(point))
  divides_multiple(z.norm(), point.x, scaled.x)
  divides_multiple(z.norm(), point.y, scaled.y)
}

internal proof fn product_undoes_division(z: Point, point: Point, n: Int) {
  require is_multiple(point, z), point.norm() == z.norm() * n
  claim z.times(divided(point, z)) == point and divided(point, z).norm() == n

  (scaled, inner) = (z.conjugate().times(point), divided(point, z))
  prove z.norm() > 0 and scaled.x == z.norm() * inner.x and scaled.y == z.norm() * inner.y
  prove z.norm() * z.times(inner).x == z.norm() * point.x
}

proof fn count_of_multiples(z: Point, n: Int) {
  require z.norm() > 0
  claim points_on(z.norm() * n).count(point => is_multiple(point, z)) == count_on(n)

  multiples = points_on(z.norm() * n).filter(point => is_multiple(point, z))
  prove every point in points_on(n) {
    multiples.has(z.times(point)) and divided(z.times(point), z) == point
  } by {
    division_undoes_product(z, point)
    is_on_its_circle(z.times(point))
  }

  prove every point in multiples {
    points_on(n).has(divided(point, z)) and z.times(divided(point, z)) == point
  } by {
    product_undoes_division(z, point, n)
  }

  pigeonhole(points_on(n), point => z.times(point), multiples)
  pigeonhole(multiples, point => divided(point, z), points_on(n))
}

proof fn count_of_scaled(scale: Int, n: Int) {
  require scale > 0
  claim points_on(scale * n).count(point => is_scaled(point, scale)) == count_before(scale, n)

  z = Point { x: scale, y: 0 }
  if divides(scale, n) {
    prove z.norm() * quotient(n, scale) == scale * n
    count_of_multiples(z, quotient(n, scale))
    prove every point in points_on(scale * n) {
      is_scaled(point, scale) == is_multiple(point, z)
    } by {
      scaling_keeps_divisors(scale, point.x, scale)
      scaling_keeps_divisors(scale, point.y, scale)
    }
  } else {
    prove every point in points_on(scale * n) { not is_scaled(point, scale) } by {
      if is_scaled(point, scale) { scale_divides_twice(point, scale, n) }
    }
  }
}

internal proof fn scaling_keeps_divisors(divisor: Int, n: Int, scale: Int) {
  require divisor > 0, scale > 0
  claim divides(scale * divisor, scale * n) == divides(divisor, n)
}

internal proof fn scale_divides_twice(point: Point, scale: Int, n: Int) {
  require is_scaled(point, scale), point.norm() == scale * n
  claim divides(scale, n)

  inner = Point { x: quotient(point.x, scale), y: quotient(point.y, scale) }
  prove scale * n == scale * (scale * inner.norm())
}

internal proof fn diagonal_divides(point: Point) {
  require point.norm() % 2 == 0
  claim is_multiple(point, Point { x: 1, y: 1 })

  prove (point.x + point.y) % 2 == 0
}

// One of a split prime's two pieces divides each point whose norm the prime divides. Both do just
// if the prime itself does.
internal proof fn a_piece_divides(z: Point, point: Point, prime: Int) {
  require is_prime(prime), prime > 2, z.norm() == prime, divides(prime, point.norm())
  claim is_multiple(point, z) or is_multiple(point, z.conjugate())
  claim (is_multiple(point, z) and is_multiple(point, z.conjugate())) == is_scaled(point, prime)

  (left, right) = (z.conjugate().times(point), z.times(point))
  divides_multiple(
    prime,
    point.x * point.x - z.y * z.y * quotient(point.norm(), prime),
    left.x * right.x,
  )

  // The prime divides the product of the two real parts, so it divides one of them.
  divisors.prime_divides_a_factor(prime, left.x, right.x)
  y_follows_x(prime, left, point.norm())
  y_follows_x(prime, right, point.norm())

  if is_scaled(point, prime) {
    product_is_scaled(z, point, prime)
  } else if is_scaled(left, prime) and is_scaled(right, prime) {
    // The two products add up to the point times 2 z.x, and the prime doesn't divide 2 z.x.
    y_follows_x(prime, z, 1)
    if is_scaled(z, prime) { scale_divides_twice(z, prime, 1) }
    divisors.prime_divides_a_factor(prime, 2, z.x)
    prove not divides(prime, 2 * z.x)
    divides_multiple(prime, quotient(left.x, prime) + quotient(right.x, prime), 2 * z.x * point.x)
    divides_multiple(prime, quotient(left.y, prime) + quotient(right.y, prime), 2 * z.x * point.y)
    divisors.prime_divides_a_factor(prime, 2 * z.x, point.x)
    divisors.prime_divides_a_factor(prime, 2 * z.x, point.y)
  }
}

proof fn y_follows_x(prime: Int, point: Point, n: Int) {
  require is_prime(prime), point.norm() == prime * n
  claim divides(prime, point.x) == is_scaled(point, prime)

  if divides(prime, point.x) { divisors.prime_divides_a_factor(prime, point.y, point.y) }
}

internal proof fn product_is_scaled(z: Point, point: Point, scale: Int) {
  require is_scaled(point, scale)
  claim is_scaled(z.times(point), scale)
}

proof fn overlap_is_counted_twice(all: [Point], z: Point, prime: Int) {
  require every point in all {
    (is_multiple(point, z) or is_multiple(point, z.conjugate()))
      and (is_multiple(point, z) and is_multiple(point, z.conjugate())) == is_scaled(point, prime)
  }

  claim all.count(point => is_multiple(point, z))
      + all.count(point => is_multiple(point, z.conjugate()))
    == all.size + all.count(point => is_scaled(point, prime))
}

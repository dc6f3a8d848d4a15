// Lemmas for the claims in circle.stet.
part of circle

proof fn count_of_radius_zero(n: Fraction, offset: Offset) {
  require n.top() == 0
  claim count_around(n, offset) == Int(offset.scale == 1)

  spokes.empty_spoke_lands_from_the_grid(offset)
}

proof fn every_way_lands(factors: [Power], offset: Offset) {
  require offset.scale == 1
  claim if allow_points(factors) {
    spokes.landings_on(product_of(factors), offset) == 4 * factorization.choices_in(factors)
  }

  if allow_points(factors) { factorization.prediction_is_right(factors) }
}

// An obstacle of the two sides multiplied together is one of a spoke's squared length too.
proof fn obstacle_rules_out(prime: Int, reduced: Fraction, n: Fraction, offset: Offset) {
  require reduced.equals(n), prime % 4 == 3

  spec total = exponent_in(reduced.top() * reduced.bottom(), prime)
  claim if is_prime(prime) and total % 2 == 1 {
    count_around(reduced, offset) == 0
      and total - 2 * exponent_in(reduced.bottom(), prime)
        == exponent_in(n.top(), prime) - exponent_in(n.bottom(), prime)
  }

  if is_prime(prime) and total % 2 == 1 {
    divisors.exponent_of_product(prime, reduced.top(), reduced.bottom())
    divisors.exponent_of_product(prime, reduced.top(), n.bottom())
    divisors.exponent_of_product(prime, n.top(), reduced.bottom())
    if count_around(reduced, offset) > 0 {
      norm = spoke_norm(reduced, offset)
      divisors.exponent_of_product(prime, offset.scale, offset.scale)
      divisors.exponent_of_product(prime, reduced.top(), offset.scale * offset.scale)
      divisors.exponent_of_product(prime, norm, reduced.bottom())
      obstacles.odd_exponent_leaves_no_points(prime, norm)
    }
  }
}

proof fn denominator_divides_area(n: Fraction, offset: Offset) {
  spec has_points =
    are_prime(n.numerator) and none_divides(n.numerator, n.bottom()) and count_around(n, offset) > 0
  claim if has_points { divides(n.bottom(), offset.scale * offset.scale) }

  if has_points {
    primes_cancel(n.numerator, n.bottom(), spoke_norm(n, offset), offset.scale * offset.scale)
  }
}

proof fn primes_cancel(factors: [Power], divisor: Int, times: Int, rest: Int) {
  require are_prime(factors), none_divides(factors, divisor), divisor > 0
  require times * divisor == product_of(factors) * rest
  decreases factors.size
  claim divides(divisor, rest)

  if factors.last() is some(last) {
    primes_cancel(factors[..factors.size - 1], divisor, times, last.value() * rest)
    power_cancels(last.base.value(), last.exponent, divisor, rest)
  }
}

proof fn power_cancels(prime: Int, exponent: Int, divisor: Int, rest: Int) {
  require is_prime(prime),
    not divides(prime, divisor),
    divides(divisor, big.power(prime, exponent) * rest)
  decreases exponent
  claim divides(divisor, rest)

  if exponent > 0 {
    below = big.power(prime, exponent - 1) * rest
    times = divisors.quotient(big.power(prime, exponent) * rest, divisor)
    divisors.divides_multiple(prime, below, divisor * times)
    divisors.prime_divides_a_factor(prime, divisor, times)
    divisors.divides_multiple(divisor, divisors.quotient(times, prime), below)
    power_cancels(prime, exponent - 1, divisor, rest)
  }
}

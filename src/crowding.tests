import ./center { Center }
import ./gaussian { Gaussian }
import ./helpers { center_behind }
import ./naturals { nat }
import ./primes
import ./tally

fn expect_bound(factors: [Power], offset: Offset) {
  count = tally.count_landings(factors, offset).to_integer().to_float() else panic("it fits")
  least = least_count(factors, offset)
  expect least <= count and (least == 0.0) == (count == 0.0)
}

test "the bound is never above the count, and is only 0 if that is" (
  scale: Scale,
  twos: Bool,
  exponents: [u8; 4],
  chosen: [u8; 4],
) {
  var factors: List<Power> = [Power { base: nat(2), exponent: Int(twos) }]
  for at, prime in [5, 13, 17, 29] {
    factors.push(Power { base: nat(prime), exponent: exponents[at] % 40 + 1 })
  }

  // The center is chosen so that a spoke is likely to land, and then moved so that it isn't.
  var spoke = piece_classes(factors[0], scale)[0]
  for at, factor in factors[1..] {
    choices = piece_classes(factor, scale)
    spoke = spoke.mul(choices[chosen[at] % choices.size], scale)
  }

  for nudge in 0..2 {
    expect_bound(factors, center_behind(Gaussian(spoke.x + nudge, spoke.y), scale).offset)
  }
}

fn expect_bound_everywhere(n: Str, scale: Scale) {
  for x in 0..scale {
    for y in 0..scale {
      offset = Center.parse("{x}/{scale},{y}/{scale}").offset
      if offset.scale == scale { expect_bound(product.parse(n), offset) }
    }
  }
}

test "the bound holds around every center of a small scale" {
  expect_bound_everywhere(each("2 * 3^2 * 13 * 17^4 * 29 * 37", "5^9"), each(2, 3, 5, 7, 10, 13))
}

test "the bound holds if a prime of the scale comes twice" {
  expect_bound_everywhere("5^3 * 13^2 * 5^2", each(5, 10, 15))
}

test "the bound is large for high powers, and for many primes" {
  offset = Offset { x: 1, y: 0, scale: 3 }
  expect least_count(product.parse("13^9223372036854775807"), offset) > 1e18
  many = primes.small_primes.list.filter(prime => prime % 12 == 1)[..60]
  expect least_count(many.map(prime => Power { base: nat(prime), exponent: 1 }), offset) > 1e18
}

import ./center { Center }
import ./helpers { points_by_search }

fn landings(factors: Str, center: Str) -> Nat {
  count_landings(product.parse(factors), Center.parse(center).offset)
}

type Few = Int where 0 <= it <= 2
type Several = Int where 0 <= it <= 7

test "the tally matches a search, in each class" (scale: Scale, fives: Several, others: [Few; 3]) {
  factors = product.parse("2^{others[0]} * 3^{others[1]} * 5^{fives} * 13^{others[2]}")
  var found = Tally.of_unit_circle(scale), expected = Tally {}
  for factor in factors { found = found.times_power(factor, scale) }
  for (x, y) in points_by_search(Int(product.multiply_out(factors).limbs[0])) {
    expected.add(Class { x: x.floor_mod(scale), y: y.floor_mod(scale) }, nat(1))
  }

  expect found == expected
}

// Schinzel found these, to show that some circle has any given number of points.
test "Schinzel's circles have their counts, at any size" (exponent: u64) {
  k = Int(exponent >> 1)
  expect landings("5^{k}", "1/2,0") == nat(k).add(nat(1)).mul(nat(2))
  expect landings("5^{k / 2 * 2}", "1/3,0") == nat(k / 2 * 2 + 1)
}

test "a prime that divides the scale may come twice" {
  expect landings(each("5^5 * 13", "5^3 * 13 * 5^2"), "1/5,2/5") == nat(2)
  expect landings("5^9223372036854775807 * 5^2", "1/5,2/5") == nat(1)
}

test "a huge circle's classes add up to Jacobi's count" {
  scale = each(924, 997, 1000)
  var tally = Tally.of_unit_circle(scale), total = nat(0)
  for factor in product.parse("13^999999999999 * 17^999999999999") {
    tally = tally.times_power(factor, scale)
  }

  for _, count in tally.counts { total = total.add(count) }
  expect total == nat(4).mul(nat(10).pow(24))
}

import ./center { Center, Scale }
import ./helpers { ZeroToSeven, ZeroToTwo, points_by_search }

fn count_from(factors: Str, center: Str) -> Nat {
  count_landings(product.parse(factors), Center.parse(center).offset)
}

fn tally_of(factors: [Power], scale: Scale) -> Tally {
  offset = Center.parse("1/{scale},0").offset
  var tally = Tally.of_unit_circle(offset)
  for factor in factors {
    tally = tally.times_power(factor, offset, proof_only(Norm { value: 0 }))
  }

  tally
}

test "the tally matches a search, in each class" (
  scale: Scale,
  fives: ZeroToSeven,
  others: [ZeroToTwo; 3],
) {
  factors = product.parse("2^{others[0]} * 3^{others[1]} * 5^{fives} * 13^{others[2]}")
  var expected = Tally {}
  for (x, y) in points_by_search(Int(product.multiply_out(factors).limbs[0])) {
    expected.add(Class { x: x.floor_mod(scale), y: y.floor_mod(scale) }, nat(1))
  }

  expect tally_of(factors, scale) == expected
}

// Schinzel found these, to show that some circle has any given number of points.
test "Schinzel's circles have their counts, at any size" (exponent: u64) {
  k = Int(exponent >> 1)
  expect count_from("5^{k}", "1/2,0") == nat(k).add(nat(1)).mul(nat(2))
  expect count_from("5^{k / 2 * 2}", "1/3,0") == nat(k / 2 * 2 + 1)
}

test "a prime that divides the scale may come twice" {
  expect count_from(each("5^5 * 13", "5^3 * 13 * 5^2"), "1/5,2/5") == nat(2)
  expect count_from("5^9223372036854775807 * 5^2", "1/5,2/5") == nat(1)
}

test "a huge circle's classes add up to Jacobi's count" {
  tally = tally_of(product.parse("13^999999999999 * 17^999999999999"), each(924, 997, 1000))
  var total = nat(0)
  for _, count in tally.counts { total = total.add(count) }
  expect total == nat(4).mul(nat(10).pow(24))
}

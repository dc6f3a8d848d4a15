import ./helpers { SmallCircle, Through, mersenne, small_circles }

fn circle_of(n: Text, center: Str) -> Circle {
  Circle.of(fraction.parse([n]), Center.parse(center))
}

fn expect_same_as_search(circle: SmallCircle) {
  expect circle_of(circle.squared_radius(), circle.center()).point_count()
    == nat(circle.search().size)
}

test "every small circle's count matches a search, around every center" {
  for circle in small_circles(each(1, 2, 3, 4, 5, 6, 10)) { expect_same_as_search(circle) }
}

test "the count of a circle through a point matches a search" (through: Through) {
  expect_same_as_search(through.circle())
}

test "the smallest obstacle is named, on either side, with its exponent in lowest terms" {
  expect circle_of("7/27", "1/3,0").spokes == :ruled_out(:obstacle(nat(3), -3))
  expect circle_of("3^5/63", "1/3,0").spokes == :ruled_out(:obstacle(nat(3), 3))
  expect circle_of("21/3", "0,0").spokes == :ruled_out(:obstacle(nat(7), 1))
}

test "a side that's too hard to factor doesn't hide an obstacle in the other" {
  hard = mersenne(521).mul(mersenne(607))
  expect circle_of("{hard}/1000000007", "0,0").spokes
    == :ruled_out(:obstacle(nat(1_000_000_007), -1))
  expect circle_of("1000000007/{hard}", "0,0").spokes
    == :ruled_out(:obstacle(nat(1_000_000_007), 1))
}

test "the scale's primes don't count toward the limit on an exponent" {
  expect circle_of("5^9223372036854775807", "1/5,2/5").point_count() == nat(1)
  missing = circle_of("2^9223372036854775807", "1/2,0")
  expect missing.point_count() == nat(0) and missing.why_empty() == :misses_grid
}

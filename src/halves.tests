import big { Nat }
import ./naturals
import ./product

// Four times a circle's squared radius.
fn quarters(circle: Circle) -> Nat? {
  n = circle.squared_radius
  naturals.exact_quotient(product.multiply_out(n.numerator).mul(nat(4)), n.denominator)
}

// Says how many points each circle around (x / 2, y / 2) has, by its quarters. It visits them all.
fn tally_around(x: Int, y: Int) -> List<Int> {
  var counts = List.filled(300 * 300, 0)
  for across in -160..=160 {
    for up in -160..=160 {
      distance = (2 * across - x).pow(2) + (2 * up - y).pow(2)
      if distance < counts.size { counts[distance] += 1 }
    }
  }

  counts
}

test "around each kind of center, the smallest circles are the ones that a tally finds" {
  (x, y) = each((4, -6), (1, 0), (-2, 7), (-3, 1))
  center = Center.parse("{x}/2,{y}/2")
  var seen = Set<Int>(), record = -1
  for n, count in tally_around(x, y) {
    for wanted in record + 1..=count {
      found = with_at_least(wanted, center)
      expect quarters(found) == nat(n) and found.point_count() == nat(count)
    }

    record = max(record, count)
    if count == 0 or seen.has(count) { continue }
    seen.add(count)
    exact = with_exactly(count, center)
    expect quarters(exact) == nat(n) and exact.point_count() == nat(count)
  }

  for count in 1..=16 {
    if not seen.has(count) {
      expect with_exactly(count, center) fails Refusal.impossible(_, _, _)
    }
  }
}

test "no points takes the radius 0, unless the center is whole" {
  expect quarters(with_exactly(0, Center.parse(each("1/2,0", "1/2,1/2")))) == nat(0)
  expect quarters(with_exactly(0, Center.parse("5,-7"))) == nat(12)
}

test "an edge takes the largest counts, although the origin's circle has twice as many points" {
  center = Center.parse("1/2,0")
  count = each(1 << 62, Int.max_value() - 1)
  expect with_exactly(count, center).point_count() == nat(count)
  expect with_at_least(count + 1, center).point_count().compare(nat(count)) > 0
}

import ./gaussian { Gaussian }
import ./naturals { nat }

fn batch(points: [(Int, Int)]) -> Packed { Packed.of(points.map(((x, y)) => Gaussian(x, y))) }

test "a right quadrant is accepted and counted" {
  var audit = Audit(nat(25), center.origin.offset, 1)
  expect audit.accepts(batch([(5, 0), (4, 3)]))
  expect audit.accepts(batch([(3, 4)]))
  expect audit.count == 3
}

test "a point that's off the circle, repeated, out of order or at 90° is refused" {
  var audit = Audit(nat(25), center.origin.offset, 1)
  expect audit.accepts(batch([(4, 3)]))
  expect not audit.accepts(batch([each((4, 4), (4, 3), (5, 0), (0, 5))]))
}

test "a spoke that doesn't end on the grid is refused" {
  var audit = Audit(nat(65), Offset { x: 2, y: 1, scale: 3 }, 1)
  expect not audit.accepts(batch([each((8, 1), (7, 4), (4, 7))]))
  expect audit.accepts(batch([(1, 8)]))
}

// What it means for a circle around any center to have some number of whole points. Like
// points.stet, this doesn't mention primes.
import ../center { Center, Offset }
import ../fraction { Fraction }
import ./divisors { divides, divides_multiple, quotient }
import ./points { Point, points_on }

// The way from the center to a point, in steps of 1 / scale.
pub spec fn spoke_to(point: Point, center: Center) -> Point {
  Point {
    x: center.offset.scale * (point.x - center.corner.x.value()) - center.offset.x,
    y: center.offset.scale * (point.y - center.corner.y.value()) - center.offset.y,
  }
}

// A spoke of this squared length is a radius of the circle n.
pub spec fn is_spoke_norm(norm: Int, n: Fraction, offset: Offset) -> Bool {
  norm * n.bottom() == n.top() * (offset.scale * offset.scale)
}

// This is (x - X)² + (y - Y)² = n, with the denominators cleared.
pub spec fn is_on(point: Point, n: Fraction, center: Center) -> Bool {
  is_spoke_norm(spoke_to(point, center).norm(), n, center.offset)
}

// The spoke ends on the grid.
pub spec fn lands(spoke: Point, offset: Offset) -> Bool {
  divides(offset.scale, spoke.x + offset.x) and divides(offset.scale, spoke.y + offset.y)
}

pub spec fn all_land(spokes: [Point], offset: Offset) -> Bool {
  every spoke in spokes { lands(spoke, offset) }
}

pub spec fn end_of(spoke: Point, center: Center) -> Point {
  Point {
    x: center.corner.x.value() + quotient(spoke.x + center.offset.x, center.offset.scale),
    y: center.corner.y.value() + quotient(spoke.y + center.offset.y, center.offset.scale),
  }
}

pub spec fn landings_on(norm: Int, offset: Offset) -> Int {
  points_on(norm).count(spoke => lands(spoke, offset))
}

// The number of whole points on a circle. It doesn't depend on which cell the center is in.
pub spec fn count_around(n: Fraction, offset: Offset) -> Int {
  opaque

  norm = quotient(n.top() * (offset.scale * offset.scale), n.bottom())
  if is_spoke_norm(norm, n, offset) { landings_on(norm, offset) } else { 0 }
}

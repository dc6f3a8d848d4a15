// What it means for a circle around any center to have some number of whole points. Like
// points.stet, this doesn't mention primes.
import ../center { Center, Offset }
import ../fraction { Fraction }
import ./divisors { divides, divides_multiple, quotient }
import ./points { Point, is_on_its_circle, points_on }

// The way from the center to a point, in steps of 1 / scale.
pub spec fn spoke_to(point: Point, center: Center) -> Point {
  Point {
    x: center.offset.scale * (point.x - center.corner.x.value()) - center.offset.x,
    y: center.offset.scale * (point.y - center.corner.y.value()) - center.offset.y,
  }
}

// A spoke of this squared length is a radius of the circle n.
pub spec fn is_spoke_norm(norm: Int, n: Fraction, offset: Offset) -> Bool {
  norm * n.bottom() == n.top() * (offset.scale * offset.scale)
}

// This is (x - X)² + (y - Y)² = n, with the denominators cleared.
pub spec fn is_on(point: Point, n: Fraction, center: Center) -> Bool {
  is_spoke_norm(spoke_to(point, center).norm(), n, center.offset)
}

// The spoke ends on the grid.
pub spec fn lands(spoke: Point, offset: Offset) -> Bool {
  divides(offset.scale, spoke.x + offset.x) and divides(offset.scale, spoke.y + offset.y)
}

pub spec fn all_land(spokes: [Point], offset: Offset) -> Bool {
  every spoke in spokes { lands(spoke, offset) }
}

pub spec fn end_of(spoke: Point, center: Center) -> Point {
  Point {
    x: center.corner.x.value() + quotient(spoke.x + center.offset.x, center.offset.scale),
    y: center.corner.y.value() + quotient(spoke.y + center.offset.y, center.offset.scale),
  }
}

pub spec fn landings_on(norm: Int, offset: Offset) -> Int {
  points_on(norm).count(spoke => lands(spoke, offset))
}

// This is only exact if the spokes' squared length is whole.
pub spec fn spoke_norm(n: Fraction, offset: Offset) -> Int {
  opaque

  quotient(n.top() * (offset.scale * offset.scale), n.bottom())
}

// The number of whole points on a circle, as `count_is_exact` shows. It doesn't depend on which
// cell the center is in.
pub spec fn count_around(n: Fraction, offset: Offset) -> Int {
  opaque

  claim result >= 0 and (result == 0 or is_spoke_norm(spoke_norm(n, offset), n, offset))

  norm = spoke_norm(n, offset)
  if is_spoke_norm(norm, n, offset) { landings_on(norm, offset) } else { 0 }
}

pub proof fn count_by_norm(norm: Int, n: Fraction, offset: Offset) {
  require is_spoke_norm(norm, n, offset)
  claim norm == spoke_norm(n, offset) and count_around(n, offset) == landings_on(norm, offset)

  divides_multiple(n.bottom(), norm, n.top() * (offset.scale * offset.scale))
}

pub proof fn equal_radii_have_one_norm(norm: Int, a: Fraction, b: Fraction, offset: Offset) {
  require a.equals(b)
  claim is_spoke_norm(norm, a, offset) == is_spoke_norm(norm, b, offset)
}

pub proof fn equal_radii_have_one_count(a: Fraction, b: Fraction, offset: Offset) {
  require a.equals(b)
  claim count_around(a, offset) == count_around(b, offset)

  norm = spoke_norm(if count_around(a, offset) > 0 { a } else { b }, offset)
  equal_radii_have_one_norm(norm, a, b, offset)
  if is_spoke_norm(norm, a, offset) { count_by_norm(norm, a, offset) }
}

pub proof fn spoke_ends_at_its_point(point: Point, center: Center) {
  claim lands(spoke_to(point, center), center.offset)
    and end_of(spoke_to(point, center), center) == point

  (spoke, offset) = (spoke_to(point, center), center.offset)
  divides_multiple(offset.scale, point.x - center.corner.x.value(), spoke.x + offset.x)
}

pub proof fn end_has_its_spoke(spoke: Point, center: Center) {
  require lands(spoke, center.offset)
  claim spoke_to(end_of(spoke, center), center) == spoke
}

pub spec fn has_all(points: [Point], n: Fraction, center: Center) -> Bool {
  every point: Point { not is_on(point, n, center) or points.has(point) }
}

// A list of different points on a circle has them all just if its length is the count.
pub proof fn count_is_exact(points: [Point], n: Fraction, center: Center) {
  require points.all_distinct(point => point), every point in points { is_on(point, n, center) }
  claim (points.size == count_around(n, center.offset)) == has_all(points, n, center)

  all = points_around(n, center)
  pigeonhole(points, point => point, all)
  if has_all(points, n, center) { pigeonhole(all, point => point, points) }
}

spec fn points_around(n: Fraction, center: Center) -> List<Point> {
  opaque

  claim result.size == count_around(n, center.offset) and result.all_distinct(point => point)
  claim has_all(result, n, center) and every point in result { is_on(point, n, center) }

  norm = spoke_norm(n, center.offset)
  spokes = points_on(norm).filter(spoke => lands(spoke, center.offset))
  ends = spokes.map(spoke => end_of(spoke, center))
  prove every at, end in ends { spoke_to(end, center) == spokes[at] } by {
    end_has_its_spoke(spokes[at], center)
  }

  prove every point: Point {
    if is_on(point, n, center) { is_spoke_norm(norm, n, center.offset) and ends.has(point) }
  } by {
    spoke_ends_at_its_point(point, center)
    count_by_norm(spoke_to(point, center).norm(), n, center.offset)
    is_on_its_circle(spoke_to(point, center))
    prove spokes.has(spoke_to(point, center))
  }

  if is_spoke_norm(norm, n, center.offset) { ends } else { [] }
}

// A point that moves with the center keeps its spoke, and so its circle and its angle.
pub proof fn whole_steps_keep_spokes(point: Point, from: Center, to: Center) {
  require from.offset == to.offset

  spec moved = Point {
    x: point.x + to.corner.x.value() - from.corner.x.value(),
    y: point.y + to.corner.y.value() - from.corner.y.value(),
  }

  claim spoke_to(moved, to) == spoke_to(point, from)
}

pub proof fn every_spoke_lands_from_the_grid(norm: Int, offset: Offset) {
  require offset.scale == 1
  claim landings_on(norm, offset) == points.count_on(norm)
}

pub proof fn empty_spoke_lands_from_the_grid(offset: Offset) {
  claim landings_on(0, offset) == Int(offset.scale == 1)

  zero = Point { x: 0, y: 0 }
  prove points_on(0) == [zero]
}

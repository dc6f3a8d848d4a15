// The order of angle, in whole numbers, and how four quadrants join into a whole circle.
import ./points { Point }

// The upper half has the angles from 0° up to just under 180°.
spec fn is_in_upper_half(point: Point) -> Bool { point.y > 0 or (point.y == 0 and point.x > 0) }

// Angles go counterclockwise from the positive x axis. Within a half, the cross product decides.
pub spec fn has_smaller_angle(a: Point, b: Point) -> Bool {
  opaque

  claim if result { a != b }

  if is_in_upper_half(a) == is_in_upper_half(b) {
    a.x * b.y > a.y * b.x
  } else {
    is_in_upper_half(a)
  }
}

// The points are all on the circle, and each has a greater angle than every one before it.
pub spec fn go_around(points: [Point], n: Int) -> Bool {
  every j, point in points {
    point.norm() == n and every i in 0..j { has_smaller_angle(points[i], point) }
  }
}

// The points are all in the circle's first quadrant, and each is higher than every one before it.
pub spec fn climb(points: [Point], n: Int) -> Bool {
  every j, point in points {
    point.norm() == n and point.x > 0 and point.y >= 0 and every i in 0..j { points[i].y < point.y }
  }
}

// Turns a point counterclockwise by some right angles.
pub spec fn turn(point: Point, turns: Int) -> Point {
  decreases turns

  if turns <= 0 { return point }
  before = turn(point, turns - 1)
  Point { x: -before.y, y: before.x }
}

pub spec fn turn_all(points: [Point], turns: Int) -> List<Point> {
  points.map(point => turn(point, turns))
}

// The number of whole right angles in a point's angle.
pub spec fn quadrant_of(point: Point) -> Int {
  if is_in_upper_half(point) { Int(point.x <= 0) } else { 2 + Int(point.x >= 0) }
}

proof fn higher_has_greater_angle(a: Point, b: Point, turns: Int) {
  require a.norm() == b.norm(), a.x > 0, b.x > 0, 0 <= a.y < b.y, 0 <= turns < 4
  claim has_smaller_angle(turn(a, turns), turn(b, turns))

  prove a.x > b.x
}

pub proof fn next_quadrant_follows(listed: [Point], climbing: [Point], turns: Int, n: Int) {
  require go_around(listed, n), climb(climbing, n), 0 <= turns < 4
  require every point in listed { quadrant_of(point) < turns }
  claim go_around(listed + turn_all(climbing, turns), n)
  claim every point in listed + turn_all(climbing, turns) { quadrant_of(point) <= turns }

  next = turn_all(climbing, turns)
  prove every point in next { point.norm() == n and n > 0 and quadrant_of(point) == turns }
  prove every j, point in next {
    (every i in 0..j { has_smaller_angle(next[i], point) })
      and every earlier in listed { has_smaller_angle(earlier, point) }
  } by {
    prove every i in 0..j { has_smaller_angle(next[i], point) } by {
      higher_has_greater_angle(climbing[i], climbing[j], turns)
    }
  }
}

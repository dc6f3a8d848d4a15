// The order of angle, in whole numbers, and how four quadrants join into a whole circle.
import ./points { Point }

// The points are all in the circle's first quadrant, and each is higher than every one before it.
pub spec fn climb(points: [Point], n: Int) -> Bool {
  every j, point in points {
    point.norm() == n and point.x > 0 and point.y >= 0 and every i in 0..j { points[i].y < point.y }
  }
}

// Turns a point counterclockwise by some right angles.
pub spec fn turn(point: Point, turns: Int) -> Point {
  decreases turns

  if turns <= 0 { return point }
  before = turn(point, turns - 1)
  Point { x: -before.y, y: before.x }
}

pub spec fn turn_all(points: [Point], turns: Int) -> List<Point> {
  points.map(point => turn(point, turns))
}

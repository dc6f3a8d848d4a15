// What it means for a circle to have some number of whole points. This doesn't mention primes, so
// it's what the claims on counts, lists and searches are measured against.

pub spec data Point { x: Int, y: Int }

// The squared radius of the circle that the point is on.
pub spec fn Point.norm(self) -> Int { @x * @x + @y * @y }

pub spec fn Point.conjugate(self) -> Point { Point { x: @x, y: -@y } }

// The product of two points, as complex numbers.
pub spec fn Point.times(self, other: Point) -> Point {
  claim result.norm() == @norm() * other.norm()

  Point { x: @x * other.x - @y * other.y, y: @x * other.y + @y * other.x }
}

pub spec fn units() -> List<Point> {
  [Point { x: 1, y: 0 }, Point { x: 0, y: 1 }, Point { x: -1, y: 0 }, Point { x: 0, y: -1 }]
}

pub spec fn Point.power(self, exponent: Int) -> Point {
  decreases exponent

  if exponent <= 0 { Point { x: 1, y: 0 } } else { @times(@power(exponent - 1)) }
}

// Every point of a circle, found by trying all those of a square around it.
pub spec fn points_on(n: Int) -> List<Point> {
  opaque

  claim every point in result { point.norm() == n }
  claim result.all_distinct(point => point)

  square(n, n + 1).filter(point => point.norm() == n)
}

pub spec fn count_on(n: Int) -> Int { points_on(n).size }

// The points with x from -n to just below `end`, and y from -n to n.
pub spec fn square(n: Int, end: Int) -> List<Point> {
  decreases end + n
  claim every point in result { point.x < end }
  claim result.all_distinct(point => point)

  if end <= -n { return [] }
  square(n, end - 1) + range_list(-n, n + 1).map(y => Point { x: end - 1, y })
}

pub proof fn square_has(n: Int, end: Int, point: Point) {
  require -n <= point.x < end, -n <= point.y <= n
  decreases end + n
  claim square(n, end).has(point)

  if point.x < end - 1 {
    square_has(n, end - 1, point)
  } else {
    prove square(n, end)[square(n, end - 1).size + point.y + n] == point
  }
}

// The square is large enough.
pub proof fn is_on_its_circle(point: Point) {
  claim points_on(point.norm()).has(point)

  square_has(point.norm(), point.norm() + 1, point)
}

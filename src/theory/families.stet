// What a family of mirror images is. Its points are given as spokes from the center.
import ../center { Offset }
import ./angles { has_smaller_angle }
import ./points { Point, is_on_its_circle, points_on }
import ./spokes { lands }

// Mirroring in the horizontal, vertical and diagonal lines can change signs, and swap x with y.
pub spec fn are_mirror_images(a: Point, b: Point) -> Bool {
  opaque

  claim if result { a.norm() == b.norm() }

  (a.x.abs() == b.x.abs() and a.y.abs() == b.y.abs())
    or (a.x.abs() == b.y.abs() and a.y.abs() == b.x.abs())
}

// The images that miss the grid aren't points of the circle, so they aren't in the family.
pub spec fn family_of(spoke: Point, offset: Offset) -> List<Point> {
  opaque

  claim result.all_distinct(other => other)
  claim every other: Point {
    result.has(other) == (are_mirror_images(spoke, other) and lands(other, offset))
  } by {
    is_on_its_circle(other)
  }

  points_on(spoke.norm()).filter(other => are_mirror_images(spoke, other) and lands(other, offset))
}

pub spec fn starts_family(spoke: Point, offset: Offset) -> Bool {
  opaque

  every other in family_of(spoke, offset) { other == spoke or has_smaller_angle(spoke, other) }
}

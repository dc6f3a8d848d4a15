// What a family of mirror images is. Its points are given as spokes from the center.
import ../center { Offset }
import ./angles { has_smaller_angle }
import ./points { Point, is_on_its_circle, points_on }
import ./spokes { landings_on, lands }

// Mirroring in the horizontal, vertical and diagonal lines can change signs, and swap x with y.
pub spec fn are_mirror_images(a: Point, b: Point) -> Bool {
  opaque

  claim if result { a.norm() == b.norm() }

  (a.x.abs() == b.x.abs() and a.y.abs() == b.y.abs())
    or (a.x.abs() == b.y.abs() and a.y.abs() == b.x.abs())
}

// The images that miss the grid aren't points of the circle, so they aren't in the family.
pub spec fn family_of(spoke: Point, offset: Offset) -> List<Point> {
  opaque

  claim result.all_distinct(other => other)
  claim every other: Point {
    result.has(other) == (are_mirror_images(spoke, other) and lands(other, offset))
  } by {
    is_on_its_circle(other)
  }

  points_on(spoke.norm()).filter(other => are_mirror_images(spoke, other) and lands(other, offset))
}

pub spec fn starts_family(spoke: Point, offset: Offset) -> Bool {
  opaque

  every other in family_of(spoke, offset) { other == spoke or has_smaller_angle(spoke, other) }
}

// No two of the spokes are of the same family.
pub spec fn are_unrelated(spokes: [Point]) -> Bool {
  every j, spoke in spokes {
    every i in 0..j { not are_mirror_images(spokes[i], spoke) }
  }
}

pub proof fn family_starts_once(a: Point, b: Point, offset: Offset) {
  require lands(a, offset), has_smaller_angle(a, b), starts_family(b, offset)
  claim not are_mirror_images(a, b)

  prove are_mirror_images(a, b) == family_of(b, offset).has(a)
  prove not has_smaller_angle(b, a)
}

pub proof fn center_is_its_own_family(offset: Offset) {
  require offset.scale == 1

  spec zero = Point { x: 0, y: 0 }
  claim family_of(zero, offset).size == 1 and starts_family(zero, offset)
}

proof fn images_in_turn(a: Point, b: Point, image: Point) {
  claim if are_mirror_images(a, image) and are_mirror_images(b, image) { are_mirror_images(a, b) }
}

// All the spokes of some different families.
spec fn members_of(firsts: [Point], offset: Offset) -> List<Point> {
  opaque

  require are_unrelated(firsts)
  decreases firsts.size
  claim result.size == firsts.sum(first => family_of(first, offset).size)
  claim every member in result {
    lands(member, offset) and any first in firsts { are_mirror_images(first, member) }
  }

  claim result.all_distinct(member => member)

  last = firsts.last() else return []
  earlier = firsts[..firsts.size - 1]
  prove every member in family_of(last, offset) {
    lands(member, offset)
      and are_mirror_images(last, member)
      and every first in earlier { not are_mirror_images(first, member) }
  } by {
    prove family_of(last, offset).has(member)
    prove every first in earlier { not are_mirror_images(first, member) } by {
      images_in_turn(first, last, member)
    }
  }

  members_of(earlier, offset) + family_of(last, offset)
}

// If different families have as many spokes as their circle, each of its spokes is in one of them.
pub proof fn families_fill_circle(firsts: [Point], spoke: Point, offset: Offset) {
  require are_unrelated(firsts), lands(spoke, offset)
  require every first in firsts { first.norm() == spoke.norm() }
  require firsts.sum(first => family_of(first, offset).size) == landings_on(spoke.norm(), offset)
  claim any first in firsts { are_mirror_images(first, spoke) }

  all = points_on(spoke.norm()).filter(other => lands(other, offset))
  members = members_of(firsts, offset)
  prove every member in members { all.has(member) } by { is_on_its_circle(member) }
  pigeonhole(members, member => member, all)
  is_on_its_circle(spoke)
}

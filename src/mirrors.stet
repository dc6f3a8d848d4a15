// Sorts a circle's points into families of mirror images. Which point of a family comes first, and
// how many it has, depend only on the center's offset and on roughly which way the spoke points.
part proofs/mirrors

import big { limbs_value }
import ./center { Offset }
import ./theory/angles { has_smaller_angle, quadrant_of, turn }
import ./theory/congruence { divides_sum }
import ./theory/divisors { divides }
import ./theory/families { are_mirror_images, family_of, starts_family }
import ./theory/points { Point }
import ./theory/spokes { lands }
import ./words

// The lines through the center, in order of angle, 45° apart.
type Mirror = horizontal | rising | vertical | falling

// The mirror lines cut the turn into sectors, which are numbered in order of angle. An even one is
// half of a line, and an odd one is all that lies between two of those.
pub type Sector = Int where 0 <= it < 16

// The sector of a spoke of the first quadrant, once it's been turned by some right angles.
pub inline fn sector(x: [u64], y: [u64], turns: Int) -> Sector {
  require x.size == y.size, 0 <= turns < 4
  claim if limbs_value(x) > 0 {
    is_in_sector(turn(Point { x: limbs_value(x), y: limbs_value(y) }, turns), result)
  }

  proof words.equal_values_have_equal_words(x, y)
  step = if words.is_zero(y) { 0 } else if words.is_less(y, x) { 1 } else if x == y { 2 } else { 3 }
  4 * turns + step
}

// A mirror takes either every whole point to a whole point, or none.
fn Mirror.keeps_grid(self, offset: Offset) -> Bool {
  Offset { x, y, scale } = offset
  match self {
    :horizontal => y == 0 or 2 * y == scale
    :rising => x == y
    :vertical => x == 0 or 2 * x == scale
    :falling => x + y == 0 or x + y == scale
  }
}

fn Mirror.reflect(self, sector: Sector) -> Sector { (4 * Int(self) - sector).floor_mod(16) }

// The size of the family that starts with a whole point in this sector, or 0 if an image of that
// point comes before it.
pub fn family_size(sector: Sector, offset: Offset) -> Int {
  claim every spoke: Point {
    if is_in_sector(spoke, sector) and lands(spoke, offset) {
      (result != 0) == starts_family(spoke, offset)
        and if result != 0 { result == family_of(spoke, offset).size }
    }
  } by {
    mirrors_decide_start(spoke, sector, offset)
    mirrors_decide_size(spoke, sector, offset)
  }

  var mirror_count = 0, is_on_mirror = false
  for mirror in Mirror.all {
    if not mirror.keeps_grid(offset) { continue }
    if mirror.reflect(sector) < sector { return 0 }
    if mirror.reflect(sector) == sector { is_on_mirror = true }
    mirror_count += 1
  }

  // Each wedge between those mirrors has one of the points. A point on a mirror is in two wedges.
  wedge_count = max(2 * mirror_count, 1)
  if is_on_mirror { wedge_count / 2 } else { wedge_count }
}

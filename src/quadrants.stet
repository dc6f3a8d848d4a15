// Only the first quadrant is swept, so each spoke that it yields has to be turned into its own.
part proofs/quadrants

import big { limbs_value }
import ./center { Offset }
import ./sweep { Packed }
import ./theory/angles { turn, turn_all }
import ./theory/congruence { divides_sum }
import ./theory/divisors { divides }
import ./theory/points { Point }
import ./theory/spokes { all_land, lands }

// How each quadrant's points are made from those of the first.
pub table Quadrant | is_swapped: Bool | is_left: Bool | is_below: Bool {
  first            | false            | false         | false
  second           | true             | true          | false
  third            | false            | true          | true
  fourth           | true             | false         | true
}

// The sizes of a spoke's coordinates, in words, and their signs.
pub data Spoke { x: [u64], y: [u64], is_left: Bool, is_below: Bool }

pub spec fn Spoke.point(self) -> Point {
  (x, y) = (limbs_value(@x), limbs_value(@y))
  Point { x: if @is_left { -x } else { x }, y: if @is_below { -y } else { y } }
}

pub inline fn Spoke.turned_into(quadrant: Quadrant, points: Packed, at: Size) -> Spoke {
  claim result.point() == turn(points.value_at(at), Int(quadrant))

  (x, y) = (points.x(at), points.y(at))
  Spoke {
    x: if quadrant.is_swapped { y } else { x },
    y: if quadrant.is_swapped { x } else { y },
    is_left: quadrant.is_left,
    is_below: quadrant.is_below,
  }
}

// A spoke lands from the turned offset just if it lands from the true one once it's turned forward.
pub spec fn is_turned_back(turned: Offset, offset: Offset, turns: Int) -> Bool {
  opaque

  every spoke: Point { lands(spoke, turned) == lands(turn(spoke, turns), offset) }
}

// Only the first quadrant is swept, so each spoke that it yields has to be turned into its own.
import big { limbs_value }
import ./sweep { Packed }
import ./theory/angles { turn }
import ./theory/points { Point }

// How each quadrant's points are made from those of the first.
pub table Quadrant | is_swapped: Bool | is_left: Bool | is_below: Bool {
  first            | false            | false         | false
  second           | true             | true          | false
  third            | false            | true          | true
  fourth           | true             | false         | true
}

// The sizes of a spoke's coordinates, in words, and their signs.
pub data Spoke { x: [u64], y: [u64], is_left: Bool, is_below: Bool }

pub spec fn Spoke.point(self) -> Point {
  (x, y) = (limbs_value(@x), limbs_value(@y))
  Point { x: if @is_left { -x } else { x }, y: if @is_below { -y } else { y } }
}

pub inline fn Spoke.turned_into(quadrant: Quadrant, points: Packed, at: Size) -> Spoke {
  claim result.point() == turn(points.value_at(at), Int(quadrant))

  (x, y) = (points.x(at), points.y(at))
  Spoke {
    x: if quadrant.is_swapped { y } else { x },
    y: if quadrant.is_swapped { x } else { y },
    is_left: quadrant.is_left,
    is_below: quadrant.is_below,
  }
}

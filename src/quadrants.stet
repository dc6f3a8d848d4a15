// Only the first quadrant is swept, so each spoke that it yields has to be turned into its own.
import big { limbs_value }
import ./center { Offset }
import ./sweep { Packed }
import ./theory/angles { turn, turn_all }
import ./theory/congruence { divides_sum }
import ./theory/divisors { divides }
import ./theory/points { Point }
import ./theory/spokes { all_land, lands }

// How each quadrant's points are made from those of the first.
pub table Quadrant | is_swapped: Bool | is_left: Bool | is_below: Bool {
  first            | false            | false         | false
  second           | true             | true          | false
  third            | false            | true          | true
  fourth           | true             | false         | true
}

// The sizes of a spoke's coordinates, in words, and their signs.
pub data Spoke { x: [u64], y: [u64], is_left: Bool, is_below: Bool }

pub spec fn Spoke.point(self) -> Point {
  (x, y) = (limbs_value(@x), limbs_value(@y))
  Point { x: if @is_left { -x } else { x }, y: if @is_below { -y } else { y } }
}

pub inline fn Spoke.turned_into(quadrant: Quadrant, points: Packed, at: Size) -> Spoke {
  claim result.point() == turn(points.value_at(at), Int(quadrant))

  (x, y) = (points.x(at), points.y(at))
  Spoke {
    x: if quadrant.is_swapped { y } else { x },
    y: if quadrant.is_swapped { x } else { y },
    is_left: quadrant.is_left,
    is_below: quadrant.is_below,
  }
}

// A spoke lands from the turned offset just if it lands from the true one once it's turned forward.
pub spec fn is_turned_back(turned: Offset, offset: Offset, turns: Int) -> Bool {
  opaque

  every spoke: Point { lands(spoke, turned) == lands(turn(spoke, turns), offset) }
}

pub proof fn one_more_turn(before: Offset, after: Offset, offset: Offset, turns: Int) {
  require turns >= 0, is_turned_back(before, offset, turns)
  require after.scale == before.scale,
    after.x == before.y,
    divides(before.scale, after.y + before.x)
  claim is_turned_back(after, offset, turns + 1)

  prove every spoke: Point { lands(spoke, after) == lands(turn(spoke, turns + 1), offset) } by {
    turns_add(spoke, turns)
    divides_sum(before.scale, after.y + before.x, -(spoke.y + after.y))
    prove divides(before.scale, -(spoke.y + after.y)) == divides(before.scale, spoke.y + after.y)
  }
}

proof fn turns_add(spoke: Point, turns: Int) {
  require turns >= 0
  claim turn(spoke, turns + 1) == turn(turn(spoke, 1), turns)

  if turns > 0 { turns_add(spoke, turns - 1) }
}

pub proof fn turned_spokes_land(list: [Point], turned: Offset, offset: Offset, turns: Int) {
  require all_land(list, turned), is_turned_back(turned, offset, turns)
  claim all_land(turn_all(list, turns), offset)
}

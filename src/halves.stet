// Finds the smallest circle around a center whose coordinates are multiples of 1/2.
//
// Around such a center, each circle that has points is a shrunken copy of one around the origin.
// Any odd squared radius there has such a copy, and the smallest ones are odd.
import ./center { Center, Offset }
import ./circle { Circle }
import ./fraction { Fraction }
import ./naturals { nat }
import ./placed { Placed }
import ./smallest

pub type PointCount = Int where it >= 0

// The circle m / denominator around the spot has one point for every `thinning` that the circle m
// has around the origin.
pub table Spot | denominator: Int | thinning: Int | groups: Str {
  grid_point   | 1                | 1             | "fours"
  mid_edge     | 4                | 2             | "twos"
  mid_cell     | 2                | 1             | "fours"
}

pub type Refusal = not_halves | impossible(count: PointCount, center: Center, spot: Spot)

fn Spot.of(offset: Offset) -> Spot? {
  match offset.scale {
    1 => :grid_point
    2 => if offset.x == offset.y { :mid_cell } else { :mid_edge }
    else => none
  }
}

pub fn with_exactly(count: PointCount, center: Center) -> Placed {
  spot = Spot.of(center.offset) else fail Refusal.not_halves
  impossible = Refusal.impossible(count, center, spot)
  if spot != :grid_point {
    // The radius 0 has no points here, so no circle has just one.
    if count == 0 { return Placed.of_radius_zero(center) }
    if count == 1 { fail impossible }
  }

  circle = smallest.with_exactly(i128(count) * spot.thinning) else fail impossible
  shrink(circle, spot, center)
}

pub fn with_at_least(count: PointCount, center: Center) -> Placed {
  spot = Spot.of(center.offset) else fail Refusal.not_halves
  if count <= Int(spot == :grid_point) { return Placed.of_radius_zero(center) }

  // The radius isn't 0, so the origin's circle has at least four points.
  shrink(smallest.with_at_least(max(i128(count) * spot.thinning, 4)), spot, center)
}

fn shrink(circle: Circle, spot: Spot, center: Center) -> Placed {
  denominator = nat(spot.denominator)
  match circle {
    :origin => Placed.of_radius_zero(center)
    :empty(obstacle, numerator) => Placed.empty(
      Fraction { numerator, denominator },
      center,
      :obstacle(obstacle.base, obstacle.exponent),
    )
    :factored(numerator) => Placed.of_primes(Fraction { numerator, denominator }, center)
  }
}

// Finds the smallest circle around a center whose coordinates are multiples of 1/2.
//
// Around such a center, each circle that has points is a shrunken copy of one around the origin.
// Any odd squared radius there has such a copy, and the smallest ones are odd.
part proofs/halves

import ./center { Center, Offset }
import ./circle { Circle }
import ./factorization { Factorization, are_prime }
import ./fraction { Fraction }
import ./naturals { nat }
import ./primes { test_is_exact_on_words }
import ./product
import ./smallest { has_only_split_primes }
import ./theory/jacobi
import ./theory/points { Point, count_on, is_on_its_circle, points_on }
import ./theory/spokes { count_around, landings_on, lands, spoke_norm }
import ./theory/trades

pub type PointCount = Int where it >= 0

// The circle m / denominator around the spot has one point for every `thinning` that the circle m
// has around the origin.
pub table Spot | denominator: Int | thinning: Int | groups: Str {
  grid_point   | 1                | 1             | "fours"
  mid_edge     | 4                | 2             | "twos"
  mid_cell     | 2                | 1             | "fours"
}

pub type Refusal = not_halves | impossible(count: PointCount, center: Center, spot: Spot)

fn Spot.of(offset: Offset) -> Spot? {
  match offset.scale {
    1 => :grid_point
    2 => if offset.x == offset.y { :mid_cell } else { :mid_edge }
    else => none
  }
}

// No composite is among its primes, so it will be counted rightly.
spec fn is_sound(found: Circle, center: Center) -> Bool {
  found.center == center and found.has_true_primes()
}

pub fn with_exactly(count: PointCount, center: Center) -> Circle {
  claim if succeeds {
    is_sound(result, center) and count_around(result.squared_radius, center.offset) == count
  }

  // No smaller circle has that many. For no points at all, only whole squared radii compete.
  claim if succeeds and test_is_exact_on_words() {
    every n: Fraction {
      if n.is_below(result.squared_radius) and (count > 0 or n.bottom() == 1) {
        count_around(n, center.offset) != count
      }
    }
  }

  claim if fails Refusal.impossible(_, _, _) {
    every n: Fraction { count_around(n, center.offset) != count }
  }

  spot = Spot.of(center.offset) else fail Refusal.not_halves
  if count == 0 and spot != :grid_point { return Circle.of_radius_zero(center) }

  // Only the radius 0 can have just one point, and it has none unless the center is whole.
  found = if count == 1 and spot != :grid_point {
    none
  } else {
    smallest.with_exactly(i128(count) * spot.thinning)
  }

  original = found else {
    prove every n: Fraction { count_around(n, center.offset) != count } by {
      has_an_original(n, spot, center.offset)
    }

    fail Refusal.impossible(count, center, spot)
  }

  best = shrink(original, spot, center)
  prove every n: Fraction {
    if test_is_exact_on_words()
        and n.is_below(best.squared_radius)
        and (count > 0 or n.bottom() == 1) {
      count_around(n, center.offset) != count
    }
  } by {
    rival_has_a_smaller_original(n, best.squared_radius, original.number(), spot, center.offset)
    if count == 0 { copy_has_its_count(n, n.top(), spot, center.offset) }
  }

  best
}

pub fn with_at_least(count: PointCount, center: Center) -> Circle {
  claim if succeeds {
    is_sound(result, center) and count_around(result.squared_radius, center.offset) >= count
  }

  claim if succeeds {
    every n: Fraction {
      if n.is_below(result.squared_radius) { count_around(n, center.offset) < count }
    }
  }

  spot = Spot.of(center.offset) else fail Refusal.not_halves
  if count <= Int(spot == :grid_point) { return Circle.of_radius_zero(center) }

  // The radius isn't 0, so the origin's circle has at least four points.
  original = smallest.with_at_least(max(i128(count) * spot.thinning, 4))
  best = shrink(original, spot, center)
  prove every n: Fraction {
    if n.is_below(best.squared_radius) { count_around(n, center.offset) < count }
  } by {
    has_an_original(n, spot, center.offset)
    rival_has_a_smaller_original(n, best.squared_radius, original.number(), spot, center.offset)
  }

  best
}

spec fn is_copy(n: Fraction, original: Int, spot: Spot) -> Bool {
  n.top() * spot.denominator == original * n.bottom()
}

fn shrink(original: Factorization, spot: Spot, center: Center) -> Circle {
  proved require Spot.of(center.offset) == spot, original.ways() == count_on(original.number())
  proved require are_prime(original.primes())
  proved require has_only_split_primes(original)
    or (spot == :grid_point and original is not :complete(_))
  claim is_copy(result.squared_radius, original.number(), spot)
  claim is_sound(result, center)
    and count_around(result.squared_radius, center.offset) * spot.thinning == original.ways()

  proof split_primes_are_odd(original, spot)
  denominator = nat(spot.denominator)
  shrunken = match original {
    :zero => Circle.of_radius_zero(center)
    :stopped(obstacle, numerator) => Circle.with_obstacle(
      Fraction { numerator, denominator },
      center,
      obstacle.base,
      obstacle.exponent,
    )
    :complete(numerator) => Circle.of_primes(Fraction { numerator, denominator }, center)
  }

  proof copy_has_its_count(shrunken.squared_radius, original.number(), spot, center.offset)
  shrunken
}

// Checks each spoke of a quadrant before its point is printed. If they all have the right length
// and end on the grid, each is higher than the last, and the quadrants have as many as were
// predicted, then the list is exactly right.
import big { Nat, limbs_value }
import ./center { Offset, Scale }
import ./sweep { Packed }
import ./theory/angles { climb }
import ./theory/points { Point }
import ./theory/spokes { all_land, lands }
import ./words { weight }

pub type Audit {
  squared_radius: List<u64>,
  last_y: List<u64>,
  pub readonly offset: Offset,
  pub readonly count: Int = 0,
  pub readonly accepted: ProofOnly<List<Point>> = proof_only([]),
}
  claim climb(@accepted, @circle()) and all_land(@accepted, @offset)
  claim @count == @accepted.size
  claim @count == 0 or @accepted[@count - 1].y == limbs_value(@last_y)
  claim @squared_radius.size == 2 * @last_y.size + 1

// The squared radius that the points are held to.
pub spec fn Audit.circle(self) -> Int { limbs_value(@squared_radius) }

// `width` is the number of words in a coordinate.
pub fn Audit.new(squared_radius: Nat, offset: Offset, width: Size) -> Audit {
  require squared_radius.limbs.size <= 2 * width
  claim result.circle() == squared_radius.value() and result.accepted.is_empty()
  claim result.offset == offset

  // With the extra word, not even a wrong point's x² + y² can wrap around.
  proof fits_in_more_words(squared_radius.limbs, 2 * width + 1)
  Audit {
    squared_radius: words.of(squared_radius, 2 * width + 1),
    last_y: words.zeros(width),
    offset,
  }
}

pub fn Audit.accepts(edit self, points: Packed) -> Bool {
  // It refuses every wrong batch, and no right one.
  claim result
    == (climb(old @accepted + points.values(), @circle()) and all_land(points.values(), @offset))
  claim if result { @accepted == old @accepted + points.values() }
  claim @circle() == (old self).circle() and @offset == old @offset

  // The audit's fields aren't written in the loop, since they may share a cache line with the
  // sweep's, which another core is reading.
  var norm = words.zeros(@squared_radius.size), last_y = copy @last_y, count = @count
  spec var accepted = @accepted
  for at in 0..points.count {
    invariant accepted == @accepted + points.values()[..at] and count == accepted.size
    invariant last_y.size == @last_y.size
      and (count == 0 or accepted[count - 1].y == limbs_value(last_y))

    (x, y) = (points.x(at), points.y(at))
    set_norm(edit norm, x, y)
    proof words.equal_values_have_equal_words(norm, @squared_radius)
    if norm != @squared_radius { return false }
    if words.is_zero(x) { return false }  // That's the next quadrant's first point.
    if count > 0 and not words.is_less(last_y, y) { return false }
    if not ends_on_grid(x, y, @offset) { return false }
    last_y.copy_from(y)
    count += 1
    spec accepted = accepted + [points.value_at(at)]
  }

  (@last_y, @count) = (last_y, count)
  @accepted = proof_only(accepted)
  true
}

inline fn ends_on_grid(x: [u64], y: [u64], offset: Offset) -> Bool {
  claim result == lands(Point { x: limbs_value(x), y: limbs_value(y) }, offset)

  offset.is_whole()
    or (is_whole_sum(x, offset.x, offset.scale) and is_whole_sum(y, offset.y, offset.scale))
}

inline fn is_whole_sum(steps: [u64], start: Int, scale: Scale) -> Bool {
  (Int(words.remainder(steps, u64(scale))) + start) % scale == 0
}

inline fn set_norm(edit norm: [u64], x: [u64], y: [u64]) {
  require x.size == y.size, norm.size == 2 * x.size + 1
  claim limbs_value(norm) == Point { x: limbs_value(x), y: limbs_value(y) }.norm()

  norm.fill(0)
  proof big.value_of_zeros(norm)
  proof norm_fits(x, y)
  words.add_product(edit norm, x, x)
  words.add_product(edit norm, y, y)
}

proof fn fits_in_more_words(number: [u64], width: Int) {
  require number.size <= width
  claim limbs_value(number) < weight(width)

  big.value_upper_bound(number)
  big.place_value_of_sum(2 * number.size, 2 * (width - number.size))
}

proof fn norm_fits(x: [u64], y: [u64]) {
  require x.size == y.size
  claim Point { x: limbs_value(x), y: limbs_value(y) }.norm() < weight(2 * x.size + 1)

  big.value_upper_bound(x)
  big.place_value_of_sum(2 * x.size, 2 * x.size)
  big.limb_place_value(2 * x.size)
}

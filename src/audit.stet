// Checks each point of a quadrant before it's printed. If they're all on the circle, each is higher
// than the last, and there are as many as were predicted, then the list is exactly right.
import big { Nat }
import ./sweep { Packed }
import ./words

pub type Audit { squared_radius: List<u64>, last_y: List<u64>, pub readonly count: Int = 0 }

// `width` is the number of words in a coordinate.
pub fn Audit.new(squared_radius: Nat, width: Size) -> Audit {
  require squared_radius.limbs.size <= 2 * width

  // With the extra word, not even a wrong point's x² + y² can wrap around.
  Audit { squared_radius: squared_radius.low_limbs(2 * width + 1), last_y: words.zeros(width) }
}

pub fn Audit.accepts(edit self, points: Packed) -> Bool {
  var norm = words.zeros(@squared_radius.size)
  for at in 0..points.count {
    (x, y) = (points.x(at), points.y(at))
    norm.fill(0)
    words.add_product(edit norm, x, x)
    words.add_product(edit norm, y, y)
    if norm != @squared_radius { return false }
    if words.is_zero(x) { return false }  // That's the next quadrant's first point.
    if @count > 0 and not words.is_less(@last_y, y) { return false }
    @last_y.copy_from(y)
    @count += 1
  }

  true
}

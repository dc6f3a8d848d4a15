// A list has a line for each point, or for each family of mirror images.
import ./center { Offset }
import ./mirrors
import ./theory/families { family_of }
import ./theory/points { Point }

// What each line stands for.
pub type Layout = by_point | by_family

// The number of points that a spoke's line stands for.
pub spec fn Layout.size_of(self, spoke: Point, offset: Offset) -> Int {
  if self == :by_family { family_of(spoke, offset).size } else { 1 }
}

// Works that out for a spoke of the first quadrant, once it's been turned by some right angles.
// It's 0 if the spoke gets no line.
pub inline fn Layout.line_size(self, x: [u64], y: [u64], turns: Int, offset: Offset) -> Int {
  match self {
    :by_point => 1
    :by_family => mirrors.family_size(mirrors.sector(x, y, turns), offset)
  }
}

// Once every family has its line, the rest of the turn has only their images, and isn't swept.
pub fn Layout.ends_early(self, printed_count: Int, count: Int) -> Bool {
  self == :by_family and printed_count == count
}

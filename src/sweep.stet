// Yields the points of a circle's first quadrant in order of angle, without holding them all. As
// spokes from some center, they're just the ones that end on the grid.
//
// Multiplying the columns by one row turns them all by the same angle, so each row gives a stream
// of points that's already in order. A tournament tree merges those streams. In this quadrant y
// rises with the angle, so the order is exact, and no angle is ever worked out.
import big { Nat, limbs_value }
import ./center { Offset, Scale }
import ./gaussian { Gaussian }
import ./streams { Stream, Streams }
import ./tables { Tables }
import ./theory/points { Point }
import ./words

// Points of the first quadrant, side by side. Each is `width` words of x, and as many of y.
pub data Packed { count: Size, width: Size, limbs: List<u64> }

fn Packed.zeros(count: Size, width: Size) -> Packed {
  Packed { count, width, limbs: words.zeros(2 * width * count) }
}

pub fn Packed.of(points: [Gaussian]) -> Packed {
  var width = 1
  for point in points {
    width = max(width, max(point.x.magnitude.limbs.size, point.y.magnitude.limbs.size))
  }

  var limbs = List<u64>()
  for point in points {
    limbs.extend(point.x.magnitude.low_limbs(width))
    limbs.extend(point.y.magnitude.low_limbs(width))
  }

  Packed { count: points.size, width, limbs }
}

inline fn Packed.point(self, at: Size) -> edit [u64] {
  @limbs[2 * at * @width..2 * (at + 1) * @width]
}

pub inline fn Packed.x(self, at: Size) -> [u64] {
  claim result.size == @width and limbs_value(result) == @value_at(at).x

  @point(at)[..@width]
}

pub inline fn Packed.y(self, at: Size) -> [u64] {
  claim result.size == @width and limbs_value(result) == @value_at(at).y

  @point(at)[@width..]
}

// The point that some of the words stand for.
pub spec fn Packed.value_at(self, at: Int) -> Point {
  opaque

  (start, end) = (2 * at * @width, 2 * (at + 1) * @width)
  if not (0 <= start <= end <= @limbs.size) { return Point { x: 0, y: 0 } }
  point = @limbs[start..end]
  Point { x: limbs_value(point[..@width]), y: limbs_value(point[@width..]) }
}

pub spec fn Packed.values(self) -> List<Point> {
  opaque

  claim result.size == @count and every at, point in result { point == @value_at(at) }

  range_list(0, @count).map(at => @value_at(at))
}

// A row in the tournament. The key is the top 63 bits of its next y, which settle most matches.
type Entrant { key: u64, row: Int }

// The key of a row that has run out, which loses to any other.
const finished = u64.max_value()

pub type Sweep {
  rows: Packed,
  columns: Packed,
  streams: Streams,
  remaining: List<Stream>,  // What's left of each row's stream.
  heads: Packed,            // The next point of each row.
  key_start: Size,          // The bit of y that a key is read from.

  // The winner is at 0, and every other place has the loser of the match between the winners below
  // it. Below place n are 2n and 2n + 1, and row r enters from place `tree.size + r`.
  tree: List<Entrant>,
}

// It has no points until `restart` is called.
pub fn Sweep.new(tables: Tables, squared_radius: Nat, scale: Scale) -> Sweep {
  radius_bits = squared_radius.bit_length().ceil_div(2)
  Sweep {
    rows: Packed.of(tables.rows),
    columns: Packed.of(tables.columns),
    streams: Streams(tables, scale),
    remaining: [],
    heads: Packed.zeros(tables.rows.size, radius_bits.ceil_div(64)),
    key_start: max(radius_bits - 64, 0),
    tree: List.filled(tables.rows.size, Entrant { key: finished, row: 0 }),
  }
}

// The number of words in each coordinate that it yields.
pub fn Sweep.width(self) -> Size { @heads.width }

pub fn Sweep.is_finished(self) -> Bool { @tree.is_empty() or @tree[0].key == finished }

// Goes back to the angle 0, for the spokes that end on the grid if they start from this offset.
pub fn Sweep.restart(edit self, offset: Offset) {
  require @is_finished()

  if @tree.is_empty() { return }
  @remaining = @streams.toward(offset)
  row_count = @tree.size
  var winners = @tree + @tree
  for row in 0..row_count { winners[row_count + row] = @advance(row) }

  for place in reverse 1..row_count {
    (left, right) = (winners[2 * place], winners[2 * place + 1])
    (winners[place], @tree[place]) = if @beats(left, right) { (left, right) } else { (right, left) }
  }

  @tree[0] = winners[1]
}

// Returns the next `count` points, or as many as are left.
pub fn Sweep.next_points(edit self, count: Size) -> Packed {
  var points = Packed.zeros(0, @width())
  for _ in 0..count {
    if @is_finished() { break }
    row = @tree[0].row
    points.limbs.extend(@heads.point(row))
    points.count += 1
    @replay(@advance(row))
  }

  points
}

// Plays the last winner's matches again, with the next point of its row.
fn Sweep.replay(edit self, entrant: Entrant) {
  var winner = entrant, place = (@tree.size + entrant.row) / 2
  while place > 0 {
    rival = @tree[place]

    // Who wins can't be predicted, so the two are swapped under a mask instead of by a branch.
    mask = -Int(@beats(rival, winner))
    key_change = (rival.key ^ winner.key) & u64.wrap(mask)
    row_change = (rival.row ^ winner.row) & mask
    @tree[place] = Entrant { key: rival.key ^ key_change, row: rival.row ^ row_change }
    winner = Entrant { key: winner.key ^ key_change, row: winner.row ^ row_change }
    place /= 2
  }

  @tree[0] = winner
}

fn Sweep.beats(self, a: Entrant, b: Entrant) -> Bool {
  if a.key != b.key { return a.key < b.key }
  words.is_less(@heads.y(a.row), @heads.y(b.row))
}

// Works out a row's next point.
fn Sweep.advance(edit self, row: Size) -> Entrant {
  edit stream = @remaining[row]
  if stream.run.start == stream.run.end {
    stream = Stream { run: stream.next_run, next_run: stream.run }
    if stream.run.start == stream.run.end { return Entrant { key: finished, row } }
  }

  column = @streams.columns[stream.run.start]
  stream.run.start += 1

  multiply(edit @heads.point(row), @rows.point(row), @columns.point(column))
  Entrant { key: words.bits_from(@heads.y(row), @key_start) >> 1, row }
}

// Multiplies two points of the first quadrant, and turns the product back into it. The commonest
// sizes are spelled out, so that each gets a copy of the code with its loops unrolled.
fn multiply(edit product: [u64], a: [u64], b: [u64]) {
  match (product.size, a.size, b.size) {
    (2, 2, 2) => multiply_any(edit product[..2], a[..2], b[..2])
    (4, 2, 2) => multiply_any(edit product[..4], a[..2], b[..2])
    else => multiply_any(edit product, a, b)
  }
}

// None of the four partial products is larger than the radius, so they all fit and need no signs.
inline fn multiply_any(edit product: [u64], a: [u64], b: [u64]) {
  (a_x, a_y) = (a[..a.size / 2], a[a.size / 2..])
  (b_x, b_y) = (b[..b.size / 2], b[b.size / 2..])
  width = product.size / 2

  product.fill(0)
  words.add_product(edit product[..width], a_x, b_x)
  words.add_product(edit product[width..], a_y, b_y)

  // The real part is the difference of those two. Unless it's positive, the parts change places.
  real = if words.is_less(product[width..], product[..width]) { 0 } else { width }
  imaginary = width - real
  if real == 0 {
    _ = words.subtract(edit product[..width], product[width..])
  } else {
    _ = words.subtract(edit product[width..], product[..width])
  }

  edit imaginary_part = product[imaginary..imaginary + width]
  imaginary_part.fill(0)
  words.add_product(edit imaginary_part, a_x, b_y)
  words.add_product(edit imaginary_part, a_y, b_x)
}

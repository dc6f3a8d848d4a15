// Writes the lines of a list.
part proofs/lines

import big { Integer, Nat }
import ./center { Center, Offset, Scale, origin }
import ./layout { Layout }
import ./quadrants { Quadrant, Spoke }
import ./sweep { Packed }
import ./theory/angles { turn, turn_all }
import ./theory/divisors { quotient }
import ./theory/listings { coordinates_of, count_for, end_lines, has_lines_of_both }
import ./theory/points { Point }
import ./theory/spokes { end_of, lands }
import ./words { DecimalWriter }

// Some of a list, and the number of points that it stands for.
pub data Lines { text: List<u8> = [], point_count: Int = 0 }

pub spec fn Lines.are_for(self, spokes: [Point], center: Center, layout: Layout) -> Bool {
  @text == end_lines(spokes, center, layout)
    and @point_count == count_for(spokes, center.offset, layout)
}

// The spokes are in the first quadrant, and end on the grid once they're turned.
pub spec fn are_in_place(spokes: [Point], turns: Int, offset: Offset) -> Bool {
  every spoke in spokes {
    spoke.x > 0 and spoke.y >= 0 and lands(turn(spoke, turns), offset)
  }
}

// A run of a batch's spokes, turned into their quadrant.
pub spec fn run_of(points: Packed, start: Int, end: Int, quadrant: Quadrant) -> List<Point> {
  require 0 <= start <= end <= points.count

  turn_all(points.values()[start..end], Int(quadrant))
}

pub fn Lines.of_run(
  points: Packed,
  start: Int,
  end: Int,
  quadrant: Quadrant,
  center: Center,
  layout: Layout,
) -> Lines {
  require 0 <= start <= end <= points.count

  // The audit is still checking the points, so this says nothing of those that it would refuse.
  claim if are_in_place(points.values(), Int(quadrant), center.offset) {
    result.are_for(run_of(points, start, end, quadrant), center, layout)
  }

  var text = List<u8>(), point_count = 0, writer = PointWriter(center, points.width)
  for at in start..end {
    invariant if are_in_place(points.values(), Int(quadrant), center.offset) {
      run = run_of(points, start, at, quadrant)
      text == end_lines(run, center, layout)
        and point_count == count_for(run, center.offset, layout)
    }

    proof runs_join(points, start, at, at + 1, quadrant, center, layout)
    proof listings.lines_of_one(turn(points.value_at(at), Int(quadrant)), center, layout)
    size = layout.line_size(points.x(at), points.y(at), Int(quadrant), center.offset)
    if size == 0 { continue }
    writer.write_end_of(Spoke.turned_into(quadrant, points, at), edit text)
    end_line(layout, size, edit text)
    point_count += size
  }

  Lines { text, point_count }
}

inline fn end_line(layout: Layout, size: Int, edit text: List<u8>) {
  if layout == :by_family {
    text.push(' ')
    text.extend_number(size, 10)
  }

  text.push('\n')
}

// Writes the points that spokes from one center end on.
type PointWriter { center: Center, is_origin: Bool, digits: DecimalWriter }
  claim @is_origin == (@center == origin)

fn PointWriter.new(center: Center, width: Size) -> PointWriter {
  PointWriter { center, is_origin: center == origin, digits: DecimalWriter(width) }
}

inline fn PointWriter.write_end_of(edit self, spoke: Spoke, edit text: List<u8>) {
  claim text == old text + coordinates_of(end_of(spoke.point(), @center))
  claim @center == old @center

  if @is_origin {
    prove end_of(spoke.point(), @center) == spoke.point()
    write_from_origin(spoke, edit @digits, edit text)
  } else {
    write_from_center(spoke, @center, edit text)
  }
}

// From the origin, a spoke is its own end, so its words can be written as they are.
inline fn write_from_origin(spoke: Spoke, edit digits: DecimalWriter, edit text: List<u8>) {
  claim text == old text + coordinates_of(spoke.point())

  if spoke.is_left and not words.is_zero(spoke.x) { text.push('-') }
  digits.write(spoke.x, edit text)
  text.push(' ')
  if spoke.is_below and not words.is_zero(spoke.y) { text.push('-') }
  digits.write(spoke.y, edit text)
}

fn write_from_center(spoke: Spoke, center: Center, edit text: List<u8>) {
  claim text == old text + coordinates_of(end_of(spoke.point(), center))

  Center { corner, offset } = center
  write_coordinate(signed(spoke.is_left, spoke.x), corner.x, offset.x, offset.scale, edit text)
  text.push(' ')
  write_coordinate(signed(spoke.is_below, spoke.y), corner.y, offset.y, offset.scale, edit text)
}

fn signed(is_negative: Bool, size: [u64]) -> Integer {
  Integer.from_sign_and_magnitude(is_negative, Nat.from_limbs(size))
}

fn write_coordinate(
  steps: Integer,
  corner: Integer,
  start: Int,
  scale: Scale,
  edit text: List<u8>,
) {
  claim text == old text + signed_decimal(corner.value() + quotient(steps.value() + start, scale))

  division =
    steps.add_int(start).div_rem_truncated(Integer.from_int(scale)) else panic("a scale is zero")
  text.extend(corner.add(division.quotient).decimal())
}

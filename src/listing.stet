// Prints a circle's points, one to a line, counterclockwise from the direction of increasing x.
part proofs/listing

import big { Integer, Nat }
import io
import parallel
import ./audit { Audit }
import ./center { Center, Offset, Scale, origin }
import ./fraction { Fraction }
import ./placed { Placed, Reason }
import ./product { Power, product_of }
import ./sweep { Packed, Sweep }
import ./tables { Tables }
import ./theory/angles { go_around, has_smaller_angle, quadrant_of, turn, turn_all }
import ./theory/congruence { divides_sum }
import ./theory/divisors { divides, quotient }
import ./theory/points { Point }
import ./theory/spokes {
  all_land, count_around, end_of, has_all, is_on, is_spoke_norm, lands, spoke_to,
}
import ./words { DecimalWriter }

pub type Refusal = no_points(Reason) | too_large

// How each quadrant's points are made from those of the first.
table Quadrant | is_swapped: Bool | is_left: Bool | is_below: Bool {
  first        | false            | false         | false
  second       | true             | true          | false
  third        | false            | true          | true
  fourth       | true             | false         | true
}

// Points are handled in batches of about this many words for each coordinate.
const batch_words = 1 << 15

// A batch is formatted in this many parts, which the cores share.
const parts_in_batch = 16

spec fn line_of(point: Point) -> List<u8> {
  signed_decimal(point.x) + [' '] + signed_decimal(point.y) + ['\n']
}

pub spec fn lines_of(points: [Point]) -> List<u8> { points.flat_map(point => line_of(point)) }

// The lines for the points that some spokes end on.
spec fn end_lines(spokes: [Point], center: Center) -> List<u8> {
  spokes.flat_map(spoke => line_of(end_of(spoke, center)))
}

// The points are all on the circle, and each has a greater angle than every one before it.
spec fn go_around_center(points: [Point], n: Fraction, center: Center) -> Bool {
  every j, point in points {
    is_on(point, n, center) and every i in 0..j {
      has_smaller_angle(spoke_to(points[i], center), spoke_to(point, center))
    }
  }
}

pub spec data Listing { points: List<Point> }

// The text is a line for each of `count` different points of the circle, in order of angle around
// its center. If that's the true count, no point is missing.
pub spec fn is_listing(text: [u8]?, n: Fraction, center: Center, count: Int) -> Bool {
  opaque

  any listing: Listing {
    text == lines_of(listing.points)
      and go_around_center(listing.points, n, center)
      and listing.points.all_distinct(point => point)
      and listing.points.size == count
      and if count == count_around(n, center.offset) { has_all(listing.points, n, center) }
  }
}

pub proof fn equal_radii_have_one_listing(
  text: [u8]?,
  a: Fraction,
  b: Fraction,
  center: Center,
  count: Int,
) {
  require a.equals(b), is_listing(text, a, center, count)
  claim is_listing(text, b, center, count)

  spokes.equal_radii_have_one_count(a, b, center.offset)
  prove every point: Point { is_on(point, a, center) == is_on(point, b, center) } by {
    spokes.equal_radii_have_one_norm(spoke_to(point, center).norm(), a, b, center.offset)
  }
}

pub fn print_points(circle: Placed) {
  claim if succeeds {
    is_listing(io.printed(), circle.squared_radius, circle.center, circle.predicted_count())
  }

  claim if circle.points is :empty(reason) {
    fails Refusal.no_points(given) and given == reason
  } else {
    never fails Refusal.no_points(_)
  }

  match circle.points {
    :center_alone => {
      io.write_stdout("{circle.center.corner.x} {circle.center.corner.y}\n")
      proof center_makes_listing(circle.squared_radius, circle.center)
    }
    :empty(reason) => fail Refusal.no_points(reason)
    :spokes(predicted, factors) => {
      count = predicted.to_integer().to_int() else fail Refusal.too_large
      if max(count, product.rough_bit_length(factors)) > Size.max_items() { fail Refusal.too_large }
      print_quadrants(circle, factors, count)
    }
  }
}

// For each quadrant, the grid is turned so that it's the first, which is the one that can be swept.
fn print_quadrants(circle: Placed, factors: [Power], count: Int) {
  proved require is_spoke_norm(product_of(factors), circle.squared_radius, circle.center.offset)
  claim if succeeds {
    is_listing(io.printed(), circle.squared_radius, circle.center, count)
  }

  center = circle.center
  squared_radius = product.multiply_out(factors)
  var offset = center.offset, printed_count = 0
  var sweep = Sweep(Tables(factors, offset), squared_radius, offset.scale)
  batch_size = batch_words.ceil_div(sweep.width())
  spec var listed = List<Point>()
  for turns, quadrant in Quadrant.all {
    invariant io.printed() == end_lines(listed, center) and listed.size == printed_count
    invariant go_around(listed, product_of(factors)) and all_land(listed, center.offset)
    invariant every point in listed { quadrant_of(point) < turns }
    invariant is_turned_back(offset, center.offset, turns)

    var audit = Audit(squared_radius, offset, sweep.width())
    sweep.restart(offset)
    var points = sweep.next_points(batch_size)
    while points.count > 0 {
      invariant io.printed()
        == end_lines(listed, center) + end_lines(turn_all(audit.accepted, turns), center)
      invariant audit.circle() == product_of(factors) and audit.offset == offset

      proof lines_join(audit.accepted, points.values(), turns, center)

      // One core sweeps the next batch, while the others check and format this one.
      (text, next) = parallel.both_complete(
        () => checked_text(points, quadrant, center, edit audit),
        () => sweep.next_points(batch_size),
      )

      io.write_stdout(text)
      points = next
    }

    printed_count += audit.count
    proof turned_spokes_land(audit.accepted, offset, center.offset, turns)
    offset = offset.turned_back()
    proof one_more_turn(audit.offset, offset, center.offset, turns)
    proof angles.next_quadrant_follows(listed, audit.accepted, turns, product_of(factors))
    spec listed = listed + turn_all(audit.accepted, turns)
  }

  if printed_count != count { panic("the points don't match the predicted count") }
  proof spokes_make_listing(listed, product_of(factors), circle.squared_radius, center)
}

fn checked_text(points: Packed, quadrant: Quadrant, center: Center, edit audit: Audit) -> List<u8> {
  // The text has just the points that the audit accepted, turned into their quadrant.
  claim result == end_lines(turn_all(points.values(), Int(quadrant)), center)
  claim audit.accepted == (old audit).accepted + points.values()
  claim audit.circle() == (old audit).circle() and audit.offset == (old audit).offset

  (parts, is_right) = parallel.both_complete(
    () => parallel.filled_by(parts_in_batch, part => format_part(points, part, quadrant, center)),
    () => audit.accepts(points),
  )

  if not is_right { panic("a point is off the circle or out of order") }
  var text = List<u8>()
  for at, part in parts {
    invariant text == text_of(points, 0, part_start(points, at), quadrant, center)

    proof texts_join(
      points,
      0,
      part_start(points, at),
      part_start(points, at + 1),
      quadrant,
      center,
    )
    text.extend(part)
  }

  text
}

fn format_part(points: Packed, part: Int, quadrant: Quadrant, center: Center) -> List<u8> {
  require 0 <= part < parts_in_batch
  claim result
    == text_of(points, part_start(points, part), part_start(points, part + 1), quadrant, center)

  var text = List<u8>(), digits = DecimalWriter(points.width)
  is_origin = center == origin
  start = points.count * part / parts_in_batch
  for at in start..points.count * (part + 1) / parts_in_batch {
    if is_origin {
      prove end_of(turn(points.value_at(at), Int(quadrant)), center)
        == turn(points.value_at(at), Int(quadrant))
      format_point(points, at, quadrant, edit digits, edit text)
    } else {
      format_end(points, at, quadrant, center, edit text)
    }
  }

  text
}

// Around the origin, a spoke is its own end, so its words can be written as they are.
inline fn format_point(
  points: Packed,
  at: Size,
  quadrant: Quadrant,
  edit digits: DecimalWriter,
  edit text: List<u8>,
) {
  claim text == old text + line_of(turn(points.value_at(at), Int(quadrant)))

  (x, y) = if quadrant.is_swapped {
    (points.y(at), points.x(at))
  } else {
    (points.x(at), points.y(at))
  }

  if quadrant.is_left and not words.is_zero(x) { text.push('-') }
  digits.write(x, edit text)
  text.push(' ')
  if quadrant.is_below and not words.is_zero(y) { text.push('-') }
  digits.write(y, edit text)
  text.push('\n')
}

fn format_end(points: Packed, at: Size, quadrant: Quadrant, center: Center, edit text: List<u8>) {
  claim text == old text + line_of(end_of(turn(points.value_at(at), Int(quadrant)), center))

  (x, y) = if quadrant.is_swapped {
    (points.y(at), points.x(at))
  } else {
    (points.x(at), points.y(at))
  }

  Center { corner, offset } = center
  write_coordinate(signed(quadrant.is_left, x), corner.x, offset.x, offset.scale, edit text)
  text.push(' ')
  write_coordinate(signed(quadrant.is_below, y), corner.y, offset.y, offset.scale, edit text)
  text.push('\n')
}

fn signed(is_negative: Bool, size: [u64]) -> Integer {
  Integer.from_sign_and_magnitude(is_negative, Nat.from_limbs(size))
}

fn write_coordinate(
  steps: Integer,
  corner: Integer,
  start: Int,
  scale: Scale,
  edit text: List<u8>,
) {
  claim text == old text + signed_decimal(corner.value() + quotient(steps.value() + start, scale))

  division =
    steps.add_int(start).div_rem_truncated(Integer.from_int(scale)) else panic("a scale is zero")
  text.extend(corner.add(division.quotient).decimal())
}

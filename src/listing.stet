// Prints a circle's points, one to a line, counterclockwise from the positive x axis.
part proofs/listing

import io
import parallel
import ./audit { Audit }
import ./center { origin }
import ./circle { Circle }
import ./product { Power, product_of }
import ./sweep { Packed, Sweep }
import ./tables { Tables }
import ./theory/angles { go_around, quadrant_of, turn, turn_all }
import ./theory/points { Point, count_on, full_list_has_all, points_on }
import ./words { DecimalWriter }

pub type Refusal = no_points(Power) | too_large

// How each quadrant's points are made from those of the first.
table Quadrant | is_swapped: Bool | is_left: Bool | is_below: Bool {
  first        | false            | false         | false
  second       | true             | true          | false
  third        | false            | true          | true
  fourth       | true             | false         | true
}

// Points are handled in batches of about this many words for each coordinate.
const batch_words = 1 << 15

// A batch is formatted in this many parts, which the cores share.
const parts_in_batch = 16

spec fn line_of(point: Point) -> List<u8> {
  signed_decimal(point.x) + [' '] + signed_decimal(point.y) + ['\n']
}

pub spec fn lines_of(points: [Point]) -> List<u8> { points.flat_map(point => line_of(point)) }

pub spec data Listing { points: List<Point> }

// The text is a line for each of `count` different points of the circle n, in order of angle. If
// that's the true count, no point is missing.
pub spec fn is_listing(text: [u8]?, n: Int, count: Int) -> Bool {
  opaque

  any listing: Listing {
    text == lines_of(listing.points)
      and go_around(listing.points, n)
      and listing.points.all_distinct(point => point)
      and listing.points.size == count
      and if count == count_on(n) {
        every point in points_on(n) { listing.points.has(point) }
      }
  }
}

pub fn print_points(circle: Circle) {
  claim if succeeds {
    is_listing(io.printed(), circle.squared_radius(), circle.predicted_count())
  }

  claim if circle is :empty(obstacle, _) {
    fails Refusal.no_points(named) and named == obstacle
  } else {
    never fails Refusal.no_points(_)
  }

  match circle {
    :origin => {
      io.write_stdout("0 0\n")
      proof points_make_listing(Listing { points: [Point { x: 0, y: 0 }] }, 0)
    }
    :empty(obstacle, _) => fail Refusal.no_points(obstacle)
    :factored(factors) => {
      count = circle.point_count().to_integer().to_int() else fail Refusal.too_large
      if max(count, product.rough_bit_length(factors)) > Size.max_items() { fail Refusal.too_large }
      print_quadrants(factors, count / 4)
    }
  }
}

// The first quadrant is swept four times, since it may be too large to keep.
fn print_quadrants(factors: [Power], points_in_each: Int) {
  claim if succeeds {
    is_listing(io.printed(), product_of(factors), 4 * points_in_each)
  }

  squared_radius = product.multiply_out(factors)
  var sweep = Sweep(Tables(factors, 1), squared_radius, 1)
  batch_size = batch_words.ceil_div(sweep.width())
  spec var listed = List<Point>()
  for turns, quadrant in Quadrant.all {
    invariant io.printed() == lines_of(listed) and listed.size == turns * points_in_each
    invariant go_around(listed, product_of(factors))
    invariant every point in listed { quadrant_of(point) < turns }

    var audit = Audit(squared_radius, sweep.width())
    sweep.restart(origin.offset)
    var points = sweep.next_points(batch_size)
    while points.count > 0 {
      invariant io.printed() == lines_of(listed) + lines_of(turn_all(audit.accepted, turns))
      invariant audit.circle() == product_of(factors)

      proof lines_join(audit.accepted, points.values(), turns)

      // One core sweeps the next batch, while the others check and format this one.
      (text, next) = parallel.both_complete(
        () => checked_text(points, quadrant, edit audit),
        () => sweep.next_points(batch_size),
      )

      io.write_stdout(text)
      points = next
    }

    if audit.count != points_in_each { panic("the points don't match the predicted count") }
    proof angles.next_quadrant_follows(listed, audit.accepted, turns, product_of(factors))
    spec listed = listed + turn_all(audit.accepted, turns)
  }

  proof points_make_listing(Listing { points: listed }, product_of(factors))
}

fn checked_text(points: Packed, quadrant: Quadrant, edit audit: Audit) -> List<u8> {
  // The text has just the points that the audit accepted, turned into their quadrant.
  claim result == lines_of(turn_all(points.values(), Int(quadrant)))
  claim audit.accepted == (old audit).accepted + points.values()
  claim audit.circle() == (old audit).circle()

  (parts, is_right) = parallel.both_complete(
    () => parallel.filled_by(parts_in_batch, part => format_part(points, part, quadrant)),
    () => audit.accepts(points),
  )

  if not is_right { panic("a point is off the circle or out of order") }
  var text = List<u8>()
  for at, part in parts {
    invariant text == text_of(points, 0, part_start(points, at), quadrant)

    proof texts_join(points, 0, part_start(points, at), part_start(points, at + 1), quadrant)
    text.extend(part)
  }

  text
}

fn format_part(points: Packed, part: Int, quadrant: Quadrant) -> List<u8> {
  require 0 <= part < parts_in_batch
  claim result == text_of(points, part_start(points, part), part_start(points, part + 1), quadrant)

  var text = List<u8>(), digits = DecimalWriter(points.width)
  start = points.count * part / parts_in_batch
  for at in start..points.count * (part + 1) / parts_in_batch {
    format_point(points, at, quadrant, edit digits, edit text)
  }

  text
}

inline fn format_point(
  points: Packed,
  at: Size,
  quadrant: Quadrant,
  edit digits: DecimalWriter,
  edit text: List<u8>,
) {
  claim text == old text + line_of(turn(points.value_at(at), Int(quadrant)))

  (x, y) = if quadrant.is_swapped {
    (points.y(at), points.x(at))
  } else {
    (points.x(at), points.y(at))
  }

  if quadrant.is_left and not words.is_zero(x) { text.push('-') }
  digits.write(x, edit text)
  text.push(' ')
  if quadrant.is_below and not words.is_zero(y) { text.push('-') }
  digits.write(y, edit text)
  text.push('\n')
}

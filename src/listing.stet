// Writes a circle's points, one to a line, counterclockwise from the positive x axis.
part proofs/listing

import parallel
import ./audit { Audit }
import ./circle { Circle }
import ./product { Power }
import ./sweep { Packed, Sweep }
import ./tables { Tables }
import ./theory/angles { turn, turn_all }
import ./theory/points { Point }
import ./words { DecimalWriter }

pub type Refusal = no_points(Power) | too_large

// How each quadrant's points are made from those of the first.
table Quadrant | is_swapped: Bool | is_left: Bool | is_below: Bool {
  first        | false            | false         | false
  second       | true             | true          | false
  third        | false            | true          | true
  fourth       | true             | false         | true
}

// Points are handled in batches of about this many words for each coordinate.
const batch_words = 1 << 15

// A batch is formatted in this many parts, which the cores share.
const parts_in_batch = 16

spec fn line_of(point: Point) -> List<u8> {
  signed_decimal(point.x) + [' '] + signed_decimal(point.y) + ['\n']
}

pub spec fn lines_of(points: [Point]) -> List<u8> { points.flat_map(point => line_of(point)) }

pub fn write_points<E>(circle: Circle, write: fn([u8]) fails E) {
  match circle {
    :origin => write("0 0\n")
    :empty(obstacle, _) => fail Refusal.no_points(obstacle)
    :factored(factors) => {
      count = circle.point_count().to_integer().to_int() else fail Refusal.too_large
      if max(count, product.rough_bit_length(factors)) > Size.max_items() { fail Refusal.too_large }
      write_quadrants(factors, count / 4, write)
    }
  }
}

// The first quadrant is swept four times, since it may be too large to keep.
fn write_quadrants<E>(factors: [Power], points_in_each: Int, write: fn([u8]) fails E) {
  squared_radius = product.multiply_out(factors)
  var sweep = Sweep(Tables(factors), squared_radius)
  batch_size = batch_words.ceil_div(sweep.width())
  for quadrant in Quadrant.all {
    var audit = Audit(squared_radius, sweep.width())
    sweep.restart()
    var points = sweep.next_points(batch_size)
    while points.count > 0 {
      // One core sweeps the next batch, while the others check and format this one.
      (text, next) = parallel.both_complete(
        () => checked_text(points, quadrant, edit audit),
        () => sweep.next_points(batch_size),
      )

      write(text)
      points = next
    }

    if audit.count != points_in_each { panic("the points don't match the predicted count") }
  }
}

fn checked_text(points: Packed, quadrant: Quadrant, edit audit: Audit) -> List<u8> {
  // The text has just the points that the audit accepted, turned into their quadrant.
  claim result == lines_of(turn_all(points.values(), Int(quadrant)))
  claim audit.accepted == (old audit).accepted + points.values()
  claim audit.circle() == (old audit).circle()

  (parts, is_right) = parallel.both_complete(
    () => parallel.filled_by(parts_in_batch, part => format_part(points, part, quadrant)),
    () => audit.accepts(points),
  )

  if not is_right { panic("a point is off the circle or out of order") }
  var text = List<u8>()
  for at, part in parts {
    invariant text == text_of(points, 0, part_start(points, at), quadrant)

    proof texts_join(points, 0, part_start(points, at), part_start(points, at + 1), quadrant)
    text.extend(part)
  }

  text
}

fn format_part(points: Packed, part: Int, quadrant: Quadrant) -> List<u8> {
  require 0 <= part < parts_in_batch
  claim result == text_of(points, part_start(points, part), part_start(points, part + 1), quadrant)

  var text = List<u8>(), digits = DecimalWriter(points.width)
  start = points.count * part / parts_in_batch
  for at in start..points.count * (part + 1) / parts_in_batch {
    invariant text == text_of(points, start, at, quadrant)

    proof texts_join(points, start, at, at + 1, quadrant)
    format_point(points, at, quadrant, edit digits, edit text)
  }

  text
}

inline fn format_point(
  points: Packed,
  at: Size,
  quadrant: Quadrant,
  edit digits: DecimalWriter,
  edit text: List<u8>,
) {
  claim text == old text + line_of(turn(points.value_at(at), Int(quadrant)))

  (x, y) = if quadrant.is_swapped {
    (points.y(at), points.x(at))
  } else {
    (points.x(at), points.y(at))
  }

  if quadrant.is_left and not words.is_zero(x) { text.push('-') }
  digits.write(x, edit text)
  text.push(' ')
  if quadrant.is_below and not words.is_zero(y) { text.push('-') }
  digits.write(y, edit text)
  text.push('\n')
}

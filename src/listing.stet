// Prints a circle's points, one to a line, counterclockwise from the direction of increasing x.
// By family, it prints just the first of each family of mirror images, and the family's size.
part proofs/listing

import io
import parallel
import ./admission { Refusal }
import ./audit { Audit }
import ./center { Center, Offset }
import ./circle { Circle }
import ./layout { Layout }
import ./lines { Lines, are_in_place, run_of, runs_join }
import ./plan { Plan }
import ./product { Power, product_of }
import ./quadrants { Quadrant }
import ./sweep { Packed, Sweep }
import ./tables { Tables }
import ./theory/angles { go_around, quadrant_of, turn, turn_all }
import ./theory/congruence { divides_sum }
import ./theory/divisors { divides }
import ./theory/listings { count_for, end_lines, is_listing }
import ./theory/points { Point }
import ./theory/spokes { all_land, is_spoke_norm, lands }

// Points are handled in batches of about this many words for each coordinate.
const batch_words = 1 << 15

// A batch is formatted in this many parts, which the cores share.
const parts_in_batch = 16

pub fn print_points(circle: Circle, layout: Layout) {
  claim if succeeds {
    count = circle.point_count().value()
    is_listing(io.printed(), circle.squared_radius, circle.center, layout, count)
  }

  claim if circle.spokes is :ruled_out(_) { fails Refusal.no_points(_) }
  claim if fails Refusal.no_points(reason) {
    circle.point_count().is_zero() and reason == circle.why_empty()
  }

  match admission.admit(circle) {
    :center_alone => {
      ending = if layout == :by_family { " 1\n" } else { "\n" }
      io.write_stdout("{circle.center.corner.x} {circle.center.corner.y}{ending}")
      proof listings.center_makes_listing(circle.squared_radius, circle.center, layout)
    }
    :spokes(count, factors, plan) => print_quadrants(circle, factors, plan, count, layout)
  }
}

// For each quadrant, the grid is turned so that it's the first, which is the one that can be swept.
fn print_quadrants(circle: Circle, factors: [Power], plan: Plan, count: Int, layout: Layout) {
  proved require is_spoke_norm(product_of(factors), circle.squared_radius, circle.center.offset)
  claim if succeeds {
    is_listing(io.printed(), circle.squared_radius, circle.center, layout, count)
  }

  center = circle.center
  squared_radius = product.multiply_out(factors)
  var offset = center.offset, printed_count = 0
  var sweep = Sweep(Tables(plan), squared_radius, offset.scale)
  batch_size = points_in_batch(sweep.width(), center)
  spec var listed = List<Point>()
  for turns, quadrant in Quadrant.all {
    invariant io.printed() == end_lines(listed, center, layout)
    invariant printed_count == count_for(listed, center.offset, layout)
    invariant go_around(listed, product_of(factors)) and all_land(listed, center.offset)
    invariant every point in listed { quadrant_of(point) < turns }
    invariant is_turned_back(offset, center.offset, turns)

    if layout.ends_early(printed_count, count) { break }
    var audit = Audit(squared_radius, offset, sweep.width())
    sweep.restart(offset)
    var points = sweep.next_points(batch_size)
    while points.count > 0 and not layout.ends_early(printed_count, count) {
      invariant io.printed()
        == end_lines(listed, center, layout)
          + end_lines(turn_all(audit.accepted, turns), center, layout)
      invariant printed_count
        == count_for(listed, center.offset, layout)
          + count_for(turn_all(audit.accepted, turns), center.offset, layout)
      invariant audit.circle() == product_of(factors) and audit.offset == offset

      proof listings.lines_join(audit.accepted, points.values(), turns, center, layout)

      // One core sweeps the next batch, while the others check and format this one.
      (lines, next) = parallel.both_complete(
        () => checked_lines(points, quadrant, center, layout, edit audit),
        () => sweep.next_points(batch_size),
      )

      io.write_stdout(lines.text)
      printed_count += lines.point_count
      points = next
    }

    proof turned_spokes_land(audit.accepted, offset, center.offset, turns)
    offset = offset.turned_back()
    proof one_more_turn(audit.offset, offset, center.offset, turns)
    proof angles.next_quadrant_follows(listed, audit.accepted, turns, product_of(factors))
    spec listed = listed + turn_all(audit.accepted, turns)
  }

  if printed_count != count { panic("the points don't match the predicted count") }
  proof listings.spokes_make_listing(
    listed,
    product_of(factors),
    circle.squared_radius,
    center,
    layout,
  )
}

// A batch's text is held all at once, and a line is as long as its spoke or its center.
fn points_in_batch(width: Size, center: Center) -> Size {
  center_width = max(center.corner.x.magnitude.limbs.size, center.corner.y.magnitude.limbs.size)
  batch_words.ceil_div(max(width, center_width))
}

fn checked_lines(
  points: Packed,
  quadrant: Quadrant,
  center: Center,
  layout: Layout,
  edit audit: Audit,
) -> Lines {
  proved require is_turned_back(audit.offset, center.offset, Int(quadrant))

  // The lines are for just the points that the audit accepted, turned into their quadrant.
  claim result.are_for(turn_all(points.values(), Int(quadrant)), center, layout)
  claim audit.accepted == (old audit).accepted + points.values()
  claim audit.circle() == (old audit).circle() and audit.offset == (old audit).offset

  (parts, is_right) = parallel.both_complete(
    () => parallel.filled_by(
      parts_in_batch,
      part => lines_of_part(points, part, quadrant, center, layout),
    ),
    () => audit.accepts(points),
  )

  if not is_right { panic("a point is off the circle or out of order") }
  var lines = Lines {}
  for at, part in parts {
    invariant lines.are_for(run_of(points, 0, part_start(points, at), quadrant), center, layout)

    proof runs_join(
      points,
      0,
      part_start(points, at),
      part_start(points, at + 1),
      quadrant,
      center,
      layout,
    )
    lines.text.extend(part.text)
    lines.point_count += part.point_count
  }

  lines
}

fn lines_of_part(
  points: Packed,
  part: Int,
  quadrant: Quadrant,
  center: Center,
  layout: Layout,
) -> Lines {
  require 0 <= part < parts_in_batch
  claim if are_in_place(points.values(), Int(quadrant), center.offset) {
    run = run_of(points, part_start(points, part), part_start(points, part + 1), quadrant)
    result.are_for(run, center, layout)
  }

  (start, end) = (points.count * part / parts_in_batch, points.count * (part + 1) / parts_in_batch)
  Lines.of_run(points, start, end, quadrant, center, layout)
}

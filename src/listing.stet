// Prints a circle's points, one to a line, counterclockwise from the direction of increasing x.
// By family, it prints just the first of each family of mirror images, and the family's size.
import big { Nat }
import io
import parallel
import ./admission { Refusal }
import ./audit { Audit }
import ./batches { checked_lines, points_in_batch }
import ./circle { Circle }
import ./layout { Layout }
import ./product
import ./quadrants { Quadrant, is_turned_back }
import ./sweep { Sweep }
import ./tables { Tables }
import ./theory/angles { go_around, quadrant_of, turn_all }
import ./theory/listings { count_for, end_lines, is_listing }
import ./theory/points { Point }
import ./theory/spokes { all_land, is_spoke_norm }

pub fn print_points(circle: Circle, layout: Layout) {
  claim if succeeds {
    count = circle.point_count().value()
    is_listing(io.printed(), circle.squared_radius, circle.center, layout, count)
  }

  claim if circle.spokes is :ruled_out(_) { fails Refusal.no_points(_) }
  claim if fails Refusal.no_points(reason) {
    circle.point_count().is_zero() and reason == circle.why_empty()
  }

  match admission.admit(circle) {
    :center_alone => {
      ending = if layout == :by_family { " 1\n" } else { "\n" }
      io.write_stdout("{circle.center.corner.x} {circle.center.corner.y}{ending}")
      proof listings.center_makes_listing(circle.squared_radius, circle.center, layout)
    }
    :spokes(count, factors, plan) => {
      norm = product.multiply_out(factors)
      var sweep = Sweep(Tables(plan), norm, plan.scale)
      print_quadrants(edit sweep, circle, norm, count, layout)
    }
  }
}

// For each quadrant, the grid is turned so that it's the first, which is the one that can be swept.
// `norm` is a spoke's squared length.
fn print_quadrants(edit sweep: Sweep, circle: Circle, norm: Nat, count: Int, layout: Layout) {
  proved require is_spoke_norm(norm.value(), circle.squared_radius, circle.center.offset)
  claim if succeeds {
    is_listing(io.printed(), circle.squared_radius, circle.center, layout, count)
  }

  center = circle.center
  var offset = center.offset, printed_count = 0
  batch_size = points_in_batch(sweep.width(), center)
  spec var listed = List<Point>()
  for turns, quadrant in Quadrant.all {
    invariant io.printed() == end_lines(listed, center, layout)
    invariant printed_count == count_for(listed, center.offset, layout)
    invariant go_around(listed, norm.value()) and all_land(listed, center.offset)
    invariant every point in listed { quadrant_of(point) < turns }
    invariant is_turned_back(offset, center.offset, turns)

    if layout.ends_early(printed_count, count) { break }
    var audit = Audit(norm, offset, sweep.width())
    sweep.restart(offset)
    var points = sweep.next_points(batch_size)
    while points.count > 0 and not layout.ends_early(printed_count, count) {
      invariant io.printed()
        == end_lines(listed, center, layout)
          + end_lines(turn_all(audit.accepted, turns), center, layout)
      invariant printed_count
        == count_for(listed, center.offset, layout)
          + count_for(turn_all(audit.accepted, turns), center.offset, layout)
      invariant audit.circle() == norm.value() and audit.offset == offset

      proof listings.lines_join(audit.accepted, points.values(), turns, center, layout)

      // One core sweeps the next batch, while the others check and format this one.
      (lines, next) = parallel.both_complete(
        () => checked_lines(points, quadrant, center, layout, edit audit),
        () => sweep.next_points(batch_size),
      )

      io.write_stdout(lines.text)
      printed_count += lines.point_count
      points = next
    }

    proof quadrants.turned_spokes_land(audit.accepted, offset, center.offset, turns)
    offset = offset.turned_back()
    proof quadrants.one_more_turn(audit.offset, offset, center.offset, turns)
    proof angles.next_quadrant_follows(listed, audit.accepted, turns, norm.value())
    spec listed = listed + turn_all(audit.accepted, turns)
  }

  if printed_count != count { panic("the points don't match the predicted count") }
  proof listings.spokes_make_listing(listed, norm.value(), circle.squared_radius, center, layout)
}

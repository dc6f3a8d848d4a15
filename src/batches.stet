// Shares the work on a batch of spokes between the cores. One audits them, while the others write
// their lines.
import parallel
import ./audit { Audit }
import ./center { Center }
import ./layout { Layout }
import ./lines { Lines, are_in_place, run_of, runs_join }
import ./quadrants { Quadrant, is_turned_back }
import ./sweep { Packed }
import ./theory/angles { turn_all }

// Points are handled in batches of about this many words for each coordinate.
const batch_words = 1 << 15

// A batch is formatted in this many parts, which the cores share.
const parts_in_batch = 16

spec fn part_start(points: Packed, part: Int) -> Int { points.count * part / parts_in_batch }

// A batch's text is held all at once, and a line is as long as its spoke or its center.
pub fn points_in_batch(width: Size, center: Center) -> Size {
  center_width = max(center.corner.x.magnitude.limbs.size, center.corner.y.magnitude.limbs.size)
  batch_words.ceil_div(max(width, center_width))
}

pub fn checked_lines(
  points: Packed,
  quadrant: Quadrant,
  center: Center,
  layout: Layout,
  edit audit: Audit,
) -> Lines {
  proved require is_turned_back(audit.offset, center.offset, Int(quadrant))

  // The lines are for just the points that the audit accepted, turned into their quadrant.
  claim result.are_for(turn_all(points.values(), Int(quadrant)), center, layout)
  claim audit.accepted == (old audit).accepted + points.values()
  claim audit.circle() == (old audit).circle() and audit.offset == (old audit).offset

  (parts, is_right) = parallel.both_complete(
    () => parallel.filled_by(
      parts_in_batch,
      part => lines_of_part(points, part, quadrant, center, layout),
    ),
    () => audit.accepts(points),
  )

  if not is_right { panic("a point is off the circle or out of order") }
  var lines = Lines {}
  for at, part in parts {
    invariant lines.are_for(run_of(points, 0, part_start(points, at), quadrant), center, layout)

    proof runs_join(
      points,
      0,
      part_start(points, at),
      part_start(points, at + 1),
      quadrant,
      center,
      layout,
    )
    lines.text.extend(part.text)
    lines.point_count += part.point_count
  }

  lines
}

fn lines_of_part(
  points: Packed,
  part: Int,
  quadrant: Quadrant,
  center: Center,
  layout: Layout,
) -> Lines {
  require 0 <= part < parts_in_batch
  claim if are_in_place(points.values(), Int(quadrant), center.offset) {
    run = run_of(points, part_start(points, part), part_start(points, part + 1), quadrant)
    result.are_for(run, center, layout)
  }

  (start, end) = (points.count * part / parts_in_batch, points.count * (part + 1) / parts_in_batch)
  Lines.of_run(points, start, end, quadrant, center, layout)
}

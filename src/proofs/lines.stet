// Lemmas about the definitions in lines.stet.
part of lines

pub proof fn runs_join(
  points: Packed,
  start: Int,
  middle: Int,
  end: Int,
  quadrant: Quadrant,
  center: Center,
  layout: Layout,
) {
  require 0 <= start <= middle <= end <= points.count

  spec left = run_of(points, start, middle, quadrant)
  spec right = run_of(points, middle, end, quadrant)
  claim has_lines_of_both(run_of(points, start, end, quadrant), left, right, center, layout)

  listings.lines_join(
    points.values()[start..middle],
    points.values()[middle..end],
    Int(quadrant),
    center,
    layout,
  )
}

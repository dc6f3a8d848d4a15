// Lemmas for the claims in listing.stet.
part of listing

spec fn part_start(points: Packed, part: Int) -> Int { points.count * part / parts_in_batch }

// The lines for a run of a batch's points.
spec fn text_of(
  points: Packed,
  start: Int,
  end: Int,
  quadrant: Quadrant,
  center: Center,
) -> List<u8> {
  require 0 <= start <= end <= points.count

  end_lines(turn_all(points.values()[start..end], Int(quadrant)), center)
}

proof fn texts_join(
  points: Packed,
  start: Int,
  middle: Int,
  end: Int,
  quadrant: Quadrant,
  center: Center,
) {
  require 0 <= start <= middle <= end <= points.count
  claim text_of(points, start, end, quadrant, center)
    == text_of(points, start, middle, quadrant, center)
      + text_of(points, middle, end, quadrant, center)

  (left, right) = (points.values()[start..middle], points.values()[middle..end])
  prove points.values()[start..end] == left + right
}

proof fn lines_join(left: [Point], right: [Point], turns: Int, center: Center) {
  claim end_lines(turn_all(left + right, turns), center)
    == end_lines(turn_all(left, turns), center) + end_lines(turn_all(right, turns), center)
}

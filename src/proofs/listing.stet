// Lemmas for the claims in listing.stet.
part of listing

spec fn part_start(points: Packed, part: Int) -> Int { points.count * part / parts_in_batch }

// The lines for a run of a batch's points.
spec fn text_of(points: Packed, start: Int, end: Int, quadrant: Quadrant) -> List<u8> {
  require 0 <= start <= end <= points.count

  lines_of(turn_all(points.values()[start..end], Int(quadrant)))
}

proof fn texts_join(points: Packed, start: Int, middle: Int, end: Int, quadrant: Quadrant) {
  require 0 <= start <= middle <= end <= points.count
  claim text_of(points, start, end, quadrant)
    == text_of(points, start, middle, quadrant) + text_of(points, middle, end, quadrant)

  (left, right) = (points.values()[start..middle], points.values()[middle..end])
  prove points.values()[start..end] == left + right
}

proof fn lines_join(left: [Point], right: [Point], turns: Int) {
  claim lines_of(turn_all(left + right, turns))
    == lines_of(turn_all(left, turns)) + lines_of(turn_all(right, turns))
}

proof fn points_make_listing(listing: Listing, n: Int) {
  require go_around(listing.points, n)
  claim is_listing(lines_of(listing.points), n, listing.points.size)

  full_list_has_all(listing.points, n)
}

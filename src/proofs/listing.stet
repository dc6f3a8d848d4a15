// Lemmas for the claims in listing.stet.
part of listing

spec fn part_start(points: Packed, part: Int) -> Int { points.count * part / parts_in_batch }

// The lines for a run of a batch's points.
spec fn text_of(
  points: Packed,
  start: Int,
  end: Int,
  quadrant: Quadrant,
  center: Center,
) -> List<u8> {
  require 0 <= start <= end <= points.count

  end_lines(turn_all(points.values()[start..end], Int(quadrant)), center)
}

proof fn texts_join(
  points: Packed,
  start: Int,
  middle: Int,
  end: Int,
  quadrant: Quadrant,
  center: Center,
) {
  require 0 <= start <= middle <= end <= points.count
  claim text_of(points, start, end, quadrant, center)
    == text_of(points, start, middle, quadrant, center)
      + text_of(points, middle, end, quadrant, center)

  (left, right) = (points.values()[start..middle], points.values()[middle..end])
  prove points.values()[start..end] == left + right
}

proof fn lines_join(left: [Point], right: [Point], turns: Int, center: Center) {
  claim end_lines(turn_all(left + right, turns), center)
    == end_lines(turn_all(left, turns), center) + end_lines(turn_all(right, turns), center)
}

// A spoke lands from the turned offset just if it lands from the true one once it's turned forward.
spec fn is_turned_back(turned: Offset, offset: Offset, turns: Int) -> Bool {
  opaque

  every spoke: Point { lands(spoke, turned) == lands(turn(spoke, turns), offset) }
}

proof fn one_more_turn(before: Offset, after: Offset, offset: Offset, turns: Int) {
  require turns >= 0, is_turned_back(before, offset, turns)
  require after.scale == before.scale,
    after.x == before.y,
    divides(before.scale, after.y + before.x)
  claim is_turned_back(after, offset, turns + 1)

  prove every spoke: Point { lands(spoke, after) == lands(turn(spoke, turns + 1), offset) } by {
    turns_add(spoke, turns)
    divides_sum(before.scale, after.y + before.x, -(spoke.y + after.y))
    prove divides(before.scale, -(spoke.y + after.y)) == divides(before.scale, spoke.y + after.y)
  }
}

proof fn turns_add(spoke: Point, turns: Int) {
  require turns >= 0
  claim turn(spoke, turns + 1) == turn(turn(spoke, 1), turns)

  if turns > 0 { turns_add(spoke, turns - 1) }
}

proof fn turned_spokes_land(list: [Point], turned: Offset, offset: Offset, turns: Int) {
  require all_land(list, turned), is_turned_back(turned, offset, turns)
  claim all_land(turn_all(list, turns), offset)
}

proof fn spokes_make_listing(list: [Point], norm: Int, n: Fraction, center: Center) {
  require go_around(list, norm),
    all_land(list, center.offset),
    is_spoke_norm(norm, n, center.offset)
  claim is_listing(end_lines(list, center), n, center, list.size)

  ends = list.map(spoke => end_of(spoke, center))
  prove every at, end in ends { spoke_to(end, center) == list[at] }

  lines_of_ends(list, ends, center)
  points_make_listing(Listing { points: ends }, n, center)
}

proof fn lines_of_ends(list: [Point], ends: [Point], center: Center) {
  require ends.size == list.size, every at, end in ends { end == end_of(list[at], center) }
  decreases list.size
  claim end_lines(list, center) == lines_of(ends)

  if not list.is_empty() {
    lines_of_ends(list[..list.size - 1], ends[..ends.size - 1], center)
  }
}

proof fn points_make_listing(listing: Listing, n: Fraction, center: Center) {
  require go_around_center(listing.points, n, center)
  claim is_listing(lines_of(listing.points), n, center, listing.points.size)

  spokes.count_is_exact(listing.points, n, center)
}

proof fn center_makes_listing(n: Fraction, center: Center) {
  require n.top() == 0, center.offset.scale == 1
  claim is_listing(line_of(center.corner.point()), n, center, 1)

  points_make_listing(Listing { points: [center.corner.point()] }, n, center)
}

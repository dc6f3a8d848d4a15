// Lemmas for the claims in listing.stet.
part of listing

// The spokes that get a line.
spec fn shown(spokes: [Point], offset: Offset, layout: Layout) -> [Point] {
  if layout == :by_family { spokes.filter(spoke => starts_family(spoke, offset)) } else { spokes }
}

// The lines for the points that some spokes end on.
spec fn end_lines(spokes: [Point], center: Center, layout: Layout) -> List<u8> {
  shown(spokes, center.offset, layout)
    .flat_map(spoke => line_of(end_of(spoke, center), center, layout))
}

// The number of points that those lines stand for.
spec fn count_for(spokes: [Point], offset: Offset, layout: Layout) -> Int {
  shown(spokes, offset, layout).sum(spoke => layout.size_of(spoke, offset))
}

spec fn Lines.are_for(self, spokes: [Point], center: Center, layout: Layout) -> Bool {
  @text == end_lines(spokes, center, layout)
    and @point_count == count_for(spokes, center.offset, layout)
}

// The spokes are in the first quadrant, and end on the grid once they're turned.
spec fn are_in_place(spokes: [Point], turns: Int, offset: Offset) -> Bool {
  every spoke in spokes {
    spoke.x > 0 and spoke.y >= 0 and lands(turn(spoke, turns), offset)
  }
}

spec fn part_start(points: Packed, part: Int) -> Int { points.count * part / parts_in_batch }

proof fn lines_join(left: [Point], right: [Point], turns: Int, center: Center, layout: Layout) {
  claim end_lines(turn_all(left + right, turns), center, layout)
    == end_lines(turn_all(left, turns), center, layout)
      + end_lines(turn_all(right, turns), center, layout)
  claim count_for(turn_all(left + right, turns), center.offset, layout)
    == count_for(turn_all(left, turns), center.offset, layout)
      + count_for(turn_all(right, turns), center.offset, layout)
}

// A spoke lands from the turned offset just if it lands from the true one once it's turned forward.
spec fn is_turned_back(turned: Offset, offset: Offset, turns: Int) -> Bool {
  opaque

  every spoke: Point { lands(spoke, turned) == lands(turn(spoke, turns), offset) }
}

proof fn one_more_turn(before: Offset, after: Offset, offset: Offset, turns: Int) {
  require turns >= 0, is_turned_back(before, offset, turns)
  require after.scale == before.scale,
    after.x == before.y,
    divides(before.scale, after.y + before.x)
  claim is_turned_back(after, offset, turns + 1)

  prove every spoke: Point { lands(spoke, after) == lands(turn(spoke, turns + 1), offset) } by {
    turns_add(spoke, turns)
    divides_sum(before.scale, after.y + before.x, -(spoke.y + after.y))
    prove divides(before.scale, -(spoke.y + after.y)) == divides(before.scale, spoke.y + after.y)
  }
}

proof fn turns_add(spoke: Point, turns: Int) {
  require turns >= 0
  claim turn(spoke, turns + 1) == turn(turn(spoke, 1), turns)

  if turns > 0 { turns_add(spoke, turns - 1) }
}

proof fn turned_spokes_land(list: [Point], turned: Offset, offset: Offset, turns: Int) {
  require all_land(list, turned), is_turned_back(turned, offset, turns)
  claim all_land(turn_all(list, turns), offset)
}

proof fn spokes_make_listing(
  list: [Point],
  norm: Int,
  n: Fraction,
  center: Center,
  layout: Layout,
) {
  require go_around(list, norm),
    all_land(list, center.offset),
    is_spoke_norm(norm, n, center.offset)
  claim is_listing(
    end_lines(list, center, layout),
    n,
    center,
    layout,
    count_for(list, center.offset, layout),
  )

  ends = list.map(spoke => end_of(spoke, center))
  prove every at, end in ends { spoke_to(end, center) == list[at] }

  lines_of_ends(list, ends, center, layout)
  points_make_listing(Listing { points: ends }, n, center, layout)
}

proof fn lines_of_ends(list: [Point], ends: [Point], center: Center, layout: Layout) {
  require ends.size == list.size, every at, end in ends { end == end_of(list[at], center) }
  decreases list.size
  claim list.flat_map(spoke => line_of(end_of(spoke, center), center, layout))
    == lines_of(ends, center, layout)

  if not list.is_empty() {
    lines_of_ends(list[..list.size - 1], ends[..ends.size - 1], center, layout)
  }
}

proof fn points_make_listing(listing: Listing, n: Fraction, center: Center, layout: Layout) {
  require go_around_center(listing.points, n, center)
  require layout == :by_point or start_families(listing.points, center)
  claim is_listing(
    lines_of(listing.points, center, layout),
    n,
    center,
    layout,
    listing.points.sum(point => layout.size_of(spoke_to(point, center), center.offset)),
  )

  spokes.count_is_exact(listing.points, n, center)
}

proof fn center_makes_listing(n: Fraction, center: Center, layout: Layout) {
  require n.top() == 0, center.offset.scale == 1
  claim is_listing(line_of(center.corner.point(), center, layout), n, center, layout, 1)

  points_make_listing(Listing { points: [center.corner.point()] }, n, center, layout)
}

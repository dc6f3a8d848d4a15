// Lemmas for the claims in listing.stet.
part of listing

spec fn Lines.are_for(self, spokes: [Point], center: Center, layout: Layout) -> Bool {
  @text == end_lines(spokes, center, layout)
    and @point_count == count_for(spokes, center.offset, layout)
}

// The spokes are in the first quadrant, and end on the grid once they're turned.
spec fn are_in_place(spokes: [Point], turns: Int, offset: Offset) -> Bool {
  every spoke in spokes {
    spoke.x > 0 and spoke.y >= 0 and lands(turn(spoke, turns), offset)
  }
}

spec fn part_start(points: Packed, part: Int) -> Int { points.count * part / parts_in_batch }

// A run of a batch's spokes, turned into their quadrant.
spec fn run_of(points: Packed, start: Int, end: Int, quadrant: Quadrant) -> List<Point> {
  require 0 <= start <= end <= points.count

  turn_all(points.values()[start..end], Int(quadrant))
}

proof fn runs_join(
  points: Packed,
  start: Int,
  middle: Int,
  end: Int,
  quadrant: Quadrant,
  center: Center,
  layout: Layout,
) {
  require 0 <= start <= middle <= end <= points.count

  spec left = run_of(points, start, middle, quadrant)
  spec right = run_of(points, middle, end, quadrant)
  claim has_lines_of_both(run_of(points, start, end, quadrant), left, right, center, layout)

  listings.lines_join(
    points.values()[start..middle],
    points.values()[middle..end],
    Int(quadrant),
    center,
    layout,
  )
}

// A spoke lands from the turned offset just if it lands from the true one once it's turned forward.
spec fn is_turned_back(turned: Offset, offset: Offset, turns: Int) -> Bool {
  opaque

  every spoke: Point { lands(spoke, turned) == lands(turn(spoke, turns), offset) }
}

proof fn one_more_turn(before: Offset, after: Offset, offset: Offset, turns: Int) {
  require turns >= 0, is_turned_back(before, offset, turns)
  require after.scale == before.scale,
    after.x == before.y,
    divides(before.scale, after.y + before.x)
  claim is_turned_back(after, offset, turns + 1)

  prove every spoke: Point { lands(spoke, after) == lands(turn(spoke, turns + 1), offset) } by {
    turns_add(spoke, turns)
    divides_sum(before.scale, after.y + before.x, -(spoke.y + after.y))
    prove divides(before.scale, -(spoke.y + after.y)) == divides(before.scale, spoke.y + after.y)
  }
}

proof fn turns_add(spoke: Point, turns: Int) {
  require turns >= 0
  claim turn(spoke, turns + 1) == turn(turn(spoke, 1), turns)

  if turns > 0 { turns_add(spoke, turns - 1) }
}

proof fn turned_spokes_land(list: [Point], turned: Offset, offset: Offset, turns: Int) {
  require all_land(list, turned), is_turned_back(turned, offset, turns)
  claim all_land(turn_all(list, turns), offset)
}

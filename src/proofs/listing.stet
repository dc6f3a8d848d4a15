// Lemmas for the claims in listing.stet.
part of listing

// The spokes that get a line.
spec fn shown(spokes: [Point], offset: Offset, layout: Layout) -> [Point] {
  if layout == :by_family { spokes.filter(spoke => starts_family(spoke, offset)) } else { spokes }
}

// The lines for the points that some spokes end on.
spec fn end_lines(spokes: [Point], center: Center, layout: Layout) -> List<u8> {
  opaque

  claim if spokes.is_empty() { result.is_empty() }

  shown(spokes, center.offset, layout)
    .flat_map(spoke => line_of(end_of(spoke, center), center, layout))
}

// The number of points that those lines stand for.
spec fn count_for(spokes: [Point], offset: Offset, layout: Layout) -> Int {
  opaque

  claim if spokes.is_empty() { result == 0 }

  shown(spokes, offset, layout).sum(spoke => layout.size_of(spoke, offset))
}

spec fn Lines.are_for(self, spokes: [Point], center: Center, layout: Layout) -> Bool {
  @text == end_lines(spokes, center, layout)
    and @point_count == count_for(spokes, center.offset, layout)
}

// The spokes are in the first quadrant, and end on the grid once they're turned.
spec fn are_in_place(spokes: [Point], turns: Int, offset: Offset) -> Bool {
  every spoke in spokes {
    spoke.x > 0 and spoke.y >= 0 and lands(turn(spoke, turns), offset)
  }
}

spec fn part_start(points: Packed, part: Int) -> Int { points.count * part / parts_in_batch }

// A run of a batch's spokes, turned into their quadrant.
spec fn run_of(points: Packed, start: Int, end: Int, quadrant: Quadrant) -> List<Point> {
  require 0 <= start <= end <= points.count

  turn_all(points.values()[start..end], Int(quadrant))
}

proof fn runs_join(
  points: Packed,
  start: Int,
  middle: Int,
  end: Int,
  quadrant: Quadrant,
  center: Center,
  layout: Layout,
) {
  require 0 <= start <= middle <= end <= points.count

  spec left = run_of(points, start, middle, quadrant)
  spec right = run_of(points, middle, end, quadrant)
  claim has_lines_of_both(run_of(points, start, end, quadrant), left, right, center, layout)

  lines_join(
    points.values()[start..middle],
    points.values()[middle..end],
    Int(quadrant),
    center,
    layout,
  )
}

spec fn has_lines_of_both(
  all: [Point],
  left: [Point],
  right: [Point],
  center: Center,
  layout: Layout,
) -> Bool {
  offset = center.offset
  end_lines(all, center, layout)
      == end_lines(left, center, layout) + end_lines(right, center, layout)
    and count_for(all, offset, layout)
      == count_for(left, offset, layout) + count_for(right, offset, layout)
}

proof fn lines_of_one(spoke: Point, center: Center, layout: Layout) {
  spec is_shown = layout == :by_point or starts_family(spoke, center.offset)
  claim end_lines([spoke], center, layout)
    == if is_shown { line_of(end_of(spoke, center), center, layout) } else { [] }
  claim count_for([spoke], center.offset, layout)
    == if is_shown { layout.size_of(spoke, center.offset) } else { 0 }
  claim if lands(spoke, center.offset) { spoke_to(end_of(spoke, center), center) == spoke }
}

proof fn lines_join(left: [Point], right: [Point], turns: Int, center: Center, layout: Layout) {
  spec all = turn_all(left + right, turns)
  claim has_lines_of_both(all, turn_all(left, turns), turn_all(right, turns), center, layout)

  lines_of_joined(turn_all(left, turns), turn_all(right, turns), center, layout)
}

proof fn lines_of_joined(left: [Point], right: [Point], center: Center, layout: Layout) {
  claim has_lines_of_both(left + right, left, right, center, layout)
}

// A spoke lands from the turned offset just if it lands from the true one once it's turned forward.
spec fn is_turned_back(turned: Offset, offset: Offset, turns: Int) -> Bool {
  opaque

  every spoke: Point { lands(spoke, turned) == lands(turn(spoke, turns), offset) }
}

proof fn one_more_turn(before: Offset, after: Offset, offset: Offset, turns: Int) {
  require turns >= 0, is_turned_back(before, offset, turns)
  require after.scale == before.scale,
    after.x == before.y,
    divides(before.scale, after.y + before.x)
  claim is_turned_back(after, offset, turns + 1)

  prove every spoke: Point { lands(spoke, after) == lands(turn(spoke, turns + 1), offset) } by {
    turns_add(spoke, turns)
    divides_sum(before.scale, after.y + before.x, -(spoke.y + after.y))
    prove divides(before.scale, -(spoke.y + after.y)) == divides(before.scale, spoke.y + after.y)
  }
}

proof fn turns_add(spoke: Point, turns: Int) {
  require turns >= 0
  claim turn(spoke, turns + 1) == turn(turn(spoke, 1), turns)

  if turns > 0 { turns_add(spoke, turns - 1) }
}

proof fn turned_spokes_land(list: [Point], turned: Offset, offset: Offset, turns: Int) {
  require all_land(list, turned), is_turned_back(turned, offset, turns)
  claim all_land(turn_all(list, turns), offset)
}

proof fn shown_spokes_go_around(list: [Point], norm: Int, offset: Offset, layout: Layout) {
  require go_around(list, norm), all_land(list, offset)

  spec kept = shown(list, offset, layout)
  claim go_around(kept, norm) and all_land(kept, offset)
  claim if layout == :by_family {
    are_unrelated(kept) and every spoke in kept { starts_family(spoke, offset) }
  }

  prove go_around(kept, norm) and all_land(kept, offset)
  if layout == :by_family {
    prove every j, spoke in kept {
      every i in 0..j { not are_mirror_images(kept[i], spoke) }
    } by {
      families.family_starts_once(kept[i], spoke, offset)
    }
  }
}

proof fn spokes_make_listing(
  list: [Point],
  norm: Int,
  n: Fraction,
  center: Center,
  layout: Layout,
) {
  require go_around(list, norm),
    all_land(list, center.offset),
    is_spoke_norm(norm, n, center.offset)
  claim is_listing(
    end_lines(list, center, layout),
    n,
    center,
    layout,
    count_for(list, center.offset, layout),
  )

  kept = shown(list, center.offset, layout)
  shown_spokes_go_around(list, norm, center.offset, layout)
  ends = kept.map(spoke => end_of(spoke, center))
  prove every at, end in ends { spoke_to(end, center) == kept[at] }

  lines_of_ends(kept, ends, center, layout)
  prove count_for(list, center.offset, layout)
    == ends.sum(point => layout.size_of(spoke_to(point, center), center.offset))
  points_make_listing(Listing { points: ends }, n, center, layout)
}

proof fn lines_of_ends(list: [Point], ends: [Point], center: Center, layout: Layout) {
  require ends.size == list.size, every at, end in ends { end == end_of(list[at], center) }
  decreases list.size
  claim list.flat_map(spoke => line_of(end_of(spoke, center), center, layout))
    == lines_of(ends, center, layout)

  if not list.is_empty() {
    lines_of_ends(list[..list.size - 1], ends[..ends.size - 1], center, layout)
  }
}

proof fn no_family_is_missing(points: [Point], n: Fraction, center: Center) {
  require go_around_center(points, n, center), start_families(points, center)
  require points.sum(point => family_of(spoke_to(point, center), center.offset).size)
    == count_around(n, center.offset)
  claim has_all_families(points, n, center)

  firsts = points.map(point => spoke_to(point, center))
  prove every first in firsts { first.norm() == spokes.spoke_norm(n, center.offset) } by {
    spokes.count_by_norm(first.norm(), n, center.offset)
  }

  prove every point: Point {
    if is_on(point, n, center) {
      any first in firsts { are_mirror_images(first, spoke_to(point, center)) }
    }
  } by {
    spokes.spoke_ends_at_its_point(point, center)
    spokes.count_by_norm(spoke_to(point, center).norm(), n, center.offset)
    families.families_fill_circle(firsts, spoke_to(point, center), center.offset)
  }
}

proof fn points_make_listing(listing: Listing, n: Fraction, center: Center, layout: Layout) {
  require go_around_center(listing.points, n, center)
  require layout == :by_point or start_families(listing.points, center)
  claim is_listing(
    lines_of(listing.points, center, layout),
    n,
    center,
    layout,
    listing.points.sum(point => layout.size_of(spoke_to(point, center), center.offset)),
  )

  count = listing.points.sum(point => layout.size_of(spoke_to(point, center), center.offset))
  match layout {
    :by_point => spokes.count_is_exact(listing.points, n, center)
    :by_family => {
      prove count
        == listing.points.sum(point => family_of(spoke_to(point, center), center.offset).size)
      if count == count_around(n, center.offset) { no_family_is_missing(listing.points, n, center) }
    }
  }
}

proof fn center_makes_listing(n: Fraction, center: Center, layout: Layout) {
  require n.top() == 0, center.offset.scale == 1
  claim is_listing(line_of(center.corner.point(), center, layout), n, center, layout, 1)
  claim layout.size_of(spoke_to(center.corner.point(), center), center.offset) == 1

  families.center_is_its_own_family(center.offset)
  prove spoke_to(center.corner.point(), center) == Point { x: 0, y: 0 }
  points_make_listing(Listing { points: [center.corner.point()] }, n, center, layout)
}

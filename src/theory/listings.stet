// What it means for some text to be a right listing of a circle, and how the spokes of a circle
// make one. Like points.stet, this doesn't mention primes.
import ../center { Center, Offset }
import ../fraction { Fraction }
import ../layout { Layout }
import ./angles { go_around, has_smaller_angle, turn_all }
import ./families { are_mirror_images, are_unrelated, family_of, starts_family }
import ./points { Point }
import ./spokes { all_land, count_around, end_of, has_all, is_on, is_spoke_norm, lands, spoke_to }

pub spec fn coordinates_of(point: Point) -> List<u8> {
  signed_decimal(point.x) + [' '] + signed_decimal(point.y)
}

spec fn line_of(point: Point, center: Center, layout: Layout) -> List<u8> {
  size = layout.size_of(spoke_to(point, center), center.offset)
  match layout {
    :by_point => coordinates_of(point) + ['\n']
    :by_family => coordinates_of(point) + [' '] + decimal(size) + ['\n']
  }
}

spec fn lines_of(points: [Point], center: Center, layout: Layout) -> List<u8> {
  points.flat_map(point => line_of(point, center, layout))
}

// The points are all on the circle, and each has a greater angle than every one before it.
spec fn go_around_center(points: [Point], n: Fraction, center: Center) -> Bool {
  every j, point in points {
    is_on(point, n, center) and every i in 0..j {
      has_smaller_angle(spoke_to(points[i], center), spoke_to(point, center))
    }
  }
}

// Each point is the first of its family, and no two are of the same one.
spec fn start_families(points: [Point], center: Center) -> Bool {
  every j, point in points {
    starts_family(spoke_to(point, center), center.offset) and every i in 0..j {
      not are_mirror_images(spoke_to(points[i], center), spoke_to(point, center))
    }
  }
}

spec fn has_all_families(points: [Point], n: Fraction, center: Center) -> Bool {
  every point: Point {
    not is_on(point, n, center) or any first in points {
      are_mirror_images(spoke_to(first, center), spoke_to(point, center))
    }
  }
}

pub spec data Listing { points: List<Point> }

// The text's lines are different points of the circle, in order of angle around its center, and
// they stand for `count` points in all. If that's the true count, no point is missing.
pub spec fn is_listing(
  text: [u8]?,
  n: Fraction,
  center: Center,
  layout: Layout,
  count: Int,
) -> Bool {
  opaque

  is_true_count = count == count_around(n, center.offset)
  any listing: Listing {
    points = listing.points
    text == lines_of(points, center, layout)
      and go_around_center(points, n, center)
      and points.all_distinct(point => point)
      and match layout {
        :by_point => points.size == count and if is_true_count { has_all(points, n, center) }
        :by_family => start_families(points, center)
          and points.sum(point => family_of(spoke_to(point, center), center.offset).size) == count
          and if is_true_count { has_all_families(points, n, center) }
      }
  }
}

pub proof fn equal_radii_have_one_listing(
  text: [u8]?,
  a: Fraction,
  b: Fraction,
  center: Center,
  layout: Layout,
  count: Int,
) {
  require a.equals(b), is_listing(text, a, center, layout, count)
  claim is_listing(text, b, center, layout, count)

  spokes.equal_radii_have_one_count(a, b, center.offset)
  prove every point: Point { is_on(point, a, center) == is_on(point, b, center) } by {
    spokes.equal_radii_have_one_norm(spoke_to(point, center).norm(), a, b, center.offset)
  }
}

// The spokes that get a line.
spec fn shown(spokes: [Point], offset: Offset, layout: Layout) -> [Point] {
  if layout == :by_family { spokes.filter(spoke => starts_family(spoke, offset)) } else { spokes }
}

// The lines for the points that some spokes end on.
pub spec fn end_lines(spokes: [Point], center: Center, layout: Layout) -> List<u8> {
  opaque

  claim if spokes.is_empty() { result.is_empty() }

  shown(spokes, center.offset, layout)
    .flat_map(spoke => line_of(end_of(spoke, center), center, layout))
}

// The number of points that those lines stand for.
pub spec fn count_for(spokes: [Point], offset: Offset, layout: Layout) -> Int {
  opaque

  claim if spokes.is_empty() { result == 0 }

  shown(spokes, offset, layout).sum(spoke => layout.size_of(spoke, offset))
}

pub spec fn has_lines_of_both(
  all: [Point],
  left: [Point],
  right: [Point],
  center: Center,
  layout: Layout,
) -> Bool {
  offset = center.offset
  end_lines(all, center, layout)
      == end_lines(left, center, layout) + end_lines(right, center, layout)
    and count_for(all, offset, layout)
      == count_for(left, offset, layout) + count_for(right, offset, layout)
}

pub proof fn lines_of_one(spoke: Point, center: Center, layout: Layout) {
  spec is_shown = layout == :by_point or starts_family(spoke, center.offset)
  claim end_lines([spoke], center, layout)
    == if is_shown { line_of(end_of(spoke, center), center, layout) } else { [] }
  claim count_for([spoke], center.offset, layout)
    == if is_shown { layout.size_of(spoke, center.offset) } else { 0 }
  claim if lands(spoke, center.offset) { spoke_to(end_of(spoke, center), center) == spoke }
}

pub proof fn lines_join(left: [Point], right: [Point], turns: Int, center: Center, layout: Layout) {
  spec all = turn_all(left + right, turns)
  claim has_lines_of_both(all, turn_all(left, turns), turn_all(right, turns), center, layout)

  lines_of_joined(turn_all(left, turns), turn_all(right, turns), center, layout)
}

proof fn lines_of_joined(left: [Point], right: [Point], center: Center, layout: Layout) {
  claim has_lines_of_both(left + right, left, right, center, layout)
}

proof fn shown_spokes_go_around(list: [Point], norm: Int, offset: Offset, layout: Layout) {
  require go_around(list, norm), all_land(list, offset)

  spec kept = shown(list, offset, layout)
  claim go_around(kept, norm) and all_land(kept, offset)
  claim if layout == :by_family {
    are_unrelated(kept) and every spoke in kept { starts_family(spoke, offset) }
  }

  prove go_around(kept, norm) and all_land(kept, offset)
  if layout == :by_family {
    prove every j, spoke in kept {
      every i in 0..j { not are_mirror_images(kept[i], spoke) }
    } by {
      families.family_starts_once(kept[i], spoke, offset)
    }
  }
}

pub proof fn spokes_make_listing(
  list: [Point],
  norm: Int,
  n: Fraction,
  center: Center,
  layout: Layout,
) {
  require go_around(list, norm),
    all_land(list, center.offset),
    is_spoke_norm(norm, n, center.offset)
  claim is_listing(
    end_lines(list, center, layout),
    n,
    center,
    layout,
    count_for(list, center.offset, layout),
  )

  kept = shown(list, center.offset, layout)
  shown_spokes_go_around(list, norm, center.offset, layout)
  ends = kept.map(spoke => end_of(spoke, center))
  prove every at, end in ends { spoke_to(end, center) == kept[at] }

  lines_of_ends(kept, ends, center, layout)
  prove count_for(list, center.offset, layout)
    == ends.sum(point => layout.size_of(spoke_to(point, center), center.offset))
  points_make_listing(Listing { points: ends }, n, center, layout)
}

proof fn lines_of_ends(list: [Point], ends: [Point], center: Center, layout: Layout) {
  require ends.size == list.size, every at, end in ends { end == end_of(list[at], center) }
  decreases list.size
  claim list.flat_map(spoke => line_of(end_of(spoke, center), center, layout))
    == lines_of(ends, center, layout)

  if not list.is_empty() {
    lines_of_ends(list[..list.size - 1], ends[..ends.size - 1], center, layout)
  }
}

proof fn no_family_is_missing(points: [Point], n: Fraction, center: Center) {
  require go_around_center(points, n, center), start_families(points, center)
  require points.sum(point => family_of(spoke_to(point, center), center.offset).size)
    == count_around(n, center.offset)
  claim has_all_families(points, n, center)

  firsts = points.map(point => spoke_to(point, center))
  prove every first in firsts { first.norm() == spokes.spoke_norm(n, center.offset) } by {
    spokes.count_by_norm(first.norm(), n, center.offset)
  }

  prove every point: Point {
    if is_on(point, n, center) {
      any first in firsts { are_mirror_images(first, spoke_to(point, center)) }
    }
  } by {
    spokes.spoke_ends_at_its_point(point, center)
    spokes.count_by_norm(spoke_to(point, center).norm(), n, center.offset)
    families.families_fill_circle(firsts, spoke_to(point, center), center.offset)
  }
}

proof fn points_make_listing(listing: Listing, n: Fraction, center: Center, layout: Layout) {
  require go_around_center(listing.points, n, center)
  require layout == :by_point or start_families(listing.points, center)
  claim is_listing(
    lines_of(listing.points, center, layout),
    n,
    center,
    layout,
    listing.points.sum(point => layout.size_of(spoke_to(point, center), center.offset)),
  )

  count = listing.points.sum(point => layout.size_of(spoke_to(point, center), center.offset))
  match layout {
    :by_point => spokes.count_is_exact(listing.points, n, center)
    :by_family => {
      prove count
        == listing.points.sum(point => family_of(spoke_to(point, center), center.offset).size)
      if count == count_around(n, center.offset) { no_family_is_missing(listing.points, n, center) }
    }
  }
}

pub proof fn center_makes_listing(n: Fraction, center: Center, layout: Layout) {
  require n.top() == 0, center.offset.scale == 1
  claim is_listing(line_of(center.corner.point(), center, layout), n, center, layout, 1)
  claim layout.size_of(spoke_to(center.corner.point(), center), center.offset) == 1

  families.center_is_its_own_family(center.offset)
  prove spoke_to(center.corner.point(), center) == Point { x: 0, y: 0 }
  points_make_listing(Listing { points: [center.corner.point()] }, n, center, layout)
}

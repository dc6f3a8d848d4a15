// Lemmas for the claims in mirrors.stet.
part of mirrors

pub spec fn is_in_sector(spoke: Point, sector: Int) -> Bool {
  opaque

  spoke != Point { x: 0, y: 0 } and sector == sector_of(spoke)
}

spec fn sector_of(spoke: Point) -> Int {
  turns = quadrant_of(spoke)
  (x, y) = if turns % 2 == 0 {
    (spoke.x.abs(), spoke.y.abs())
  } else {
    (spoke.y.abs(), spoke.x.abs())
  }

  4 * turns + Int(y > 0) + Int(y >= x) + Int(y > x)
}

// If some steps end on the grid from one start, this says from which others they do, either way.
proof fn other_start_lands(steps: Int, start: Int, other: Int, scale: Int) {
  require 0 <= start < scale, 0 <= other < scale, divides(scale, steps + start)
  claim divides(scale, steps + other) == (start == other)
  claim divides(scale, -steps + other) == (start + other == 0 or start + other == scale)

  divides_sum(scale, steps + start, -steps + other)
}

// Which images end on the grid depends only on which mirrors keep the grid.
proof fn images_land(spoke: Point, offset: Offset) {
  require lands(spoke, offset)

  spec x = spoke.x
  spec y = spoke.y
  spec horizontal = Mirror.horizontal.keeps_grid(offset)
  spec vertical = Mirror.vertical.keeps_grid(offset)
  spec rising = Mirror.rising.keeps_grid(offset)
  spec falling = Mirror.falling.keeps_grid(offset)

  claim lands(Point { x, y: -y }, offset) == horizontal
    and lands(Point { x: -x, y }, offset) == vertical
    and lands(Point { x: -x, y: -y }, offset) == (horizontal and vertical)
    and lands(Point { x: y, y: x }, offset) == rising
    and lands(Point { x: -y, y: -x }, offset) == falling
    and lands(Point { x: -y, y: x }, offset) == (rising and falling)
    and lands(Point { x: y, y: -x }, offset) == (rising and falling)

  // In an image, each of the two coordinates can go along either axis. The prover finds the fourth
  // of those cases by itself.
  other_start_lands(x, offset.x, offset.x, offset.scale)
  other_start_lands(x, offset.x, offset.y, offset.scale)
  other_start_lands(y, offset.y, offset.y, offset.scale)
}

proof fn sectors_are_in_order(a: Point, b: Point) {
  require a != Point { x: 0, y: 0 }, are_mirror_images(a, b)
  claim (a == b or has_smaller_angle(a, b)) == (sector_of(a) <= sector_of(b))
}

spec fn Mirror.image(self, spoke: Point) -> Point {
  claim are_mirror_images(spoke, result)

  match self {
    :horizontal => Point { x: spoke.x, y: -spoke.y }
    :rising => Point { x: spoke.y, y: spoke.x }
    :vertical => Point { x: -spoke.x, y: spoke.y }
    :falling => Point { x: -spoke.y, y: -spoke.x }
  }
}

proof fn mirrors_decide_start(spoke: Point, sector: Sector, offset: Offset) {
  require is_in_sector(spoke, sector), lands(spoke, offset)

  spec is_first = every mirror: Mirror {
    not mirror.keeps_grid(offset) or sector <= mirror.reflect(sector)
  }

  claim starts_family(spoke, offset) == is_first

  images_land(spoke, offset)
  if starts_family(spoke, offset) {
    prove every mirror: Mirror {
      if mirror.keeps_grid(offset) { sector <= mirror.reflect(sector) }
    } by {
      prove family_of(spoke, offset).has(mirror.image(spoke))
      sectors_are_in_order(spoke, mirror.image(spoke))
    }
  }

  if is_first {
    prove every other in family_of(spoke, offset) {
      other == spoke or has_smaller_angle(spoke, other)
    } by {
      sectors_are_in_order(spoke, other)
    }
  }
}

// Each image of a spoke, once.
spec fn images_of(spoke: Point) -> List<Point> {
  (x, y) = (spoke.x, spoke.y)
  turned: List<Point> = [
    spoke,
    Point { x: -y, y: x },
    Point { x: -x, y: -y },
    Point { x: y, y: -x },
  ]
  if x == 0 or y == 0 or x == y or x == -y { return turned }
  turned + [Point { x, y: -y }, Point { x: y, y: x }, Point { x: -x, y }, Point { x: -y, y: -x }]
}

proof fn family_has_the_images_that_land(spoke: Point, offset: Offset) {
  require spoke != Point { x: 0, y: 0 }
  claim family_of(spoke, offset).size == images_of(spoke).count(image => lands(image, offset))

  prove images_of(spoke).all_distinct(image => image)
  prove every other: Point {
    images_of(spoke).has(other) == are_mirror_images(spoke, other)
  }

  landing = images_of(spoke).filter(image => lands(image, offset))
  pigeonhole(landing, image => image, family_of(spoke, offset))
  pigeonhole(family_of(spoke, offset), image => image, landing)
}

proof fn mirrors_decide_size(spoke: Point, sector: Sector, offset: Offset) {
  require is_in_sector(spoke, sector), lands(spoke, offset)

  spec wedge_count = max(2 * Mirror.all.count(mirror => mirror.keeps_grid(offset)), 1)
  spec is_on_mirror = any mirror: Mirror {
    mirror.keeps_grid(offset) and mirror.reflect(sector) == sector
  }

  claim family_of(spoke, offset).size == if is_on_mirror { wedge_count / 2 } else { wedge_count }

  images_land(spoke, offset)
  family_has_the_images_that_land(spoke, offset)
}

// Fermat's theorem that every prime 4k + 1 is a sum of two squares, by Zagier's proof.
//
// A windmill is a square with four equal arms. Recutting pairs up the windmills whose area is the
// prime, except for just one, so their number is odd. Turning the arms pairs them up too, so it has
// to leave some windmill as it was, and that one's arms are square.
import ./divisors { divides_multiple, is_prime, quotient }
import ./points { Point }

pub spec fn two_squares(prime: Int) -> Point {
  opaque

  require is_prime(prime), prime % 4 == 1
  claim result.norm() == prime

  proof some_arms_are_square(prime)

  mill = windmills(prime).filter(each => turn(each) == each)[0]
  Point { x: mill.hub, y: 2 * mill.width }
}

spec data Windmill { hub: Int, width: Int, length: Int }

spec fn has_area(mill: Windmill, area: Int) -> Bool {
  mill.hub > 0
    and mill.width > 0
    and mill.length > 0
    and mill.hub * mill.hub + 4 * mill.width * mill.length == area
}

spec fn turn(mill: Windmill) -> Windmill {
  Windmill { ..mill, width: mill.length, length: mill.width }
}

// The other windmill that has the same outline.
spec fn recut(mill: Windmill) -> Windmill {
  opaque

  Windmill { hub, width, length } = mill
  if hub < length - width {
    Windmill { hub: hub + 2 * width, width: length - width - hub, length: width }
  } else if hub < 2 * length {
    Windmill { hub: 2 * length - hub, width: hub - length + width, length }
  } else {
    Windmill { hub: hub - 2 * length, width: length, length: hub - length + width }
  }
}

spec fn windmill_at(place: Point, area: Int) -> Windmill {
  Windmill { hub: place.x, width: place.y, length: quotient(area - place.x * place.x, 4 * place.y) }
}

spec fn windmills(area: Int) -> List<Windmill> {
  opaque

  claim every mill in result { has_area(mill, area) }
  claim result.all_distinct(mill => mill)

  candidates = points.square(area, area + 1).map(place => windmill_at(place, area))
  prove candidates.all_distinct(mill => mill)
  candidates.filter(mill => has_area(mill, area))
}

proof fn windmill_is_listed(mill: Windmill, area: Int) {
  require has_area(mill, area)
  claim windmills(area).has(mill)

  place = Point { x: mill.hub, y: mill.width }
  points.square_has(area, area + 1, place)
  divides_multiple(4 * mill.width, mill.length, area - mill.hub * mill.hub)
  prove windmill_at(place, area) == mill
}

proof fn recutting_pairs_up(mill: Windmill, prime: Int) {
  require is_prime(prime), has_area(mill, prime)
  claim has_area(recut(mill), prime) and recut(recut(mill)) == mill
  claim (recut(mill) == mill) == (mill == Windmill { hub: 1, width: prime / 4, length: 1 })

  Windmill { hub, width, length } = mill
  divisors.product_is_not_prime(length + width, length + width)
  divisors.product_is_not_prime(2 * length, 2 * (length + width))
  if hub > 1 { divisors.product_is_not_prime(hub, hub + 4 * width) }
}

proof fn count_without_item<T: Exact>(items: [T], at: Int, is_counted: fn(T) -> Bool) {
  require 0 <= at < items.size, not is_counted(items[at])
  claim items.without(at).count(is_counted) == items.count(is_counted)
}

// If each item is its partner's partner, an even number of them aren't their own.
proof fn pairs_are_even<T: Exact>(items: [T], partner: fn(T) -> T) {
  require items.all_distinct(item => item)
  require every item in items { items.has(partner(item)) and partner(partner(item)) == item }
  decreases items.size
  claim items.size % 2 == items.count(item => partner(item) == item) % 2

  if items.last() is some(last) {
    front = items[..items.size - 1]
    if front.find(partner(last)) is some(at) {
      pairs_are_even(front.without(at), partner)
      count_without_item(front, at, item => partner(item) == item)
    } else {
      pairs_are_even(front, partner)
    }
  }
}

proof fn some_arms_are_square(prime: Int) {
  require is_prime(prime), prime % 4 == 1
  claim windmills(prime).count(mill => turn(mill) == mill) > 0

  (all, cross) = (windmills(prime), Windmill { hub: 1, width: prime / 4, length: 1 })
  prove every mill in all {
    all.has(recut(mill)) and recut(recut(mill)) == mill and (recut(mill) == mill) == (mill == cross)
  } by {
    recutting_pairs_up(mill, prime)
  }

  windmill_is_listed(cross, prime)

  // Recutting leaves only the cross as it was, so the number of windmills is odd.
  prove all.count(mill => recut(mill) == mill) == 1
  pairs_are_even(all, mill => recut(mill))
  pairs_are_even(all, mill => turn(mill))
}

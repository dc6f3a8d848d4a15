import big { Integer }
import system { FakeStdout }
import ./center { Center }
import ./fraction
import ./gaussian { Gaussian }
import ./helpers { SmallCircle, Through, center_behind, points_by_search, small_circles }
import ./naturals { nat }
import ./primes

with Stdout = FakeStdout.new()

fn listed(squared_radius: Str, center: Str = "0,0", layout: Layout = :by_point) -> Text {
  start = Stdout.out.size
  print_points(Circle.of(fraction.parse([squared_radius]), Center.parse(center)), layout)
  Stdout.out[start..].utf8() else panic("the list is text")
}

// Takes each point that's in no family yet, and mirrors it in the four lines until nothing new
// turns up. Its family is those of the images that are among the points.
fn families_by_mirroring(
  points: [(Int, Int)],
  center: (Int, Int) = (0, 0),
  scale: Int = 1,
) -> Text {
  ways = points.map(((x, y)) => (x * scale - center.0, y * scale - center.1))
  var text = "", seen = Set<(Int, Int)>()
  for at, point in points {
    var waiting: List<(Int, Int)> = [ways[at]], size = 0
    while waiting.pop() is some((x, y)) {
      if seen.has((x, y)) { continue }
      seen.add((x, y))
      if ways.has((x, y)) { size += 1 }
      waiting.extend([(x, -y), (-x, y), (y, x), (-y, -x)])
    }

    if size > 0 { text.add("{point.0} {point.1} {size}\n") }
  }

  text
}

fn expect_same_as_search(n: Int) {
  found = points_by_search(n)
  expected = found.map(((x, y)) => "{x} {y}\n").join("")
  if expected.is_empty() {
    expect listed("{n}") fails Refusal.no_points(_)
    expect listed("{n}", layout: :by_family) fails Refusal.no_points(_)
  } else {
    expect listed("{n}") == expected
    expect listed("{n}", layout: :by_family) == families_by_mirroring(found)
  }
}

test "every small circle's list matches a search" {
  for n in 0..1500 { expect_same_as_search(n) }
}

test "crowded circles' lists match a search" {
  expect_same_as_search(each(1, 2, 9, 98) * each(5, 125) * each(13, 169) * 17 * 29)
}

test "a list that could never be finished is refused" {
  expect listed(
    each("5^9223372036854775807", "65^99999999", "2^999999999999999999")
  ) fails Refusal.too_large
}

fn expect_same_as_search_around(circle: SmallCircle) {
  found = circle.search()
  expected = found.map(((x, y)) => "{x} {y}\n").join("")
  if expected.is_empty() {
    expect listed(circle.squared_radius(), circle.center()) fails Refusal.no_points(_)
  } else {
    expect listed(circle.squared_radius(), circle.center()) == expected
    expect listed(circle.squared_radius(), circle.center(), :by_family)
      == families_by_mirroring(found, (circle.x, circle.y), circle.scale)
  }
}

test "every small circle's list matches a search, around every center" {
  for circle in small_circles(each(1..=6)) { expect_same_as_search_around(circle) }
}

test "the list of a circle through a point matches a search" (through: Through) {
  expect_same_as_search_around(through.circle())
}

test "moving the center by whole steps moves each point by them" (
  through: Through,
  across: Integer,
  up: Integer,
) {
  circle = through.circle()
  (x, y) =
    (across.mul_int(circle.scale).add_int(circle.x), up.mul_int(circle.scale).add_int(circle.y))
  expect listed(circle.squared_radius(), "{x}/{circle.scale},{y}/{circle.scale}")
    == circle.search().map(point => "{across.add_int(point.0)} {up.add_int(point.1)}\n").join("")
}

test "a huge circle that misses the grid is empty, and not too large" {
  expect listed("5^9223372036854775807", "1/3,0") fails Refusal.no_points(:misses_grid)
  expect listed("5^9223372036854775807", "1/5,2/5") fails Refusal.too_large
}

// Every prime has a piece that's 2 + i modulo 983, and only the product of those pieces lands.
test "a circle with one point among 2^130 spokes is listed" {
  var factors = List<Text>(), spoke = Gaussian(1, 0), x = 2
  while factors.size < 130 {
    if primes.is_prime(nat(x * x + 1)) {
      factors.push("{x * x + 1}")
      spoke = spoke.mul(Gaussian(x, 1))
    }

    x += 2 * 983
  }

  center = center_behind(spoke, 983).text()
  expect listed("{factors.join("*")}/{983 * 983}", center) == "0 0\n"
}

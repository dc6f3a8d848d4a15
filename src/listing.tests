import system { FakeStdout }
import ./helpers { points_by_search }

with Stdout = FakeStdout.new()

fn listed(squared_radius: Str) -> Text {
  start = Stdout.out.size
  print_points(Circle.of(product.parse(squared_radius)))
  Stdout.out[start..].utf8() else panic("the list is text")
}

fn expect_same_as_search(n: Int) {
  expected = points_by_search(n).map(((x, y)) => "{x} {y}\n").join("")
  if expected.is_empty() {
    expect listed("{n}") fails Refusal.no_points(_)
  } else {
    expect listed("{n}") == expected
  }
}

test "every small circle's list matches a search" {
  for n in 0..1500 { expect_same_as_search(n) }
}

test "crowded circles' lists match a search" {
  expect_same_as_search(each(1, 2, 9, 98) * each(5, 125) * each(13, 169) * 17 * 29)
}

test "a list that could never be finished is refused" {
  expect listed(
    each("5^9223372036854775807", "65^99999999", "2^999999999999999999")
  ) fails Refusal.too_large
}

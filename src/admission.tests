import ./center { Center }
import ./fraction

fn admitted(squared_radius: Text, center: Str = "0,0") -> Admitted {
  admit(Circle.of(fraction.parse([squared_radius]), Center.parse(center)))
}

test "a list that has been seen to fit is admitted" {
  n = each("5^41000", "5^1200 * 13^1200 * 17^1200", "5^27000 * 13^27000", "2^520000001")
  expect admitted(n) is :spokes(_, _, _)
}

test "a long radius is admitted if its tables are short" {
  expect admitted("2^1000000 * 5 * 13 * 17 * 29") is :spokes(64, _, _)
  expect admitted("5^1000 * 13 / 25", "1/5,2/5") is :spokes(2, _, _)
}

test "each of the limits refuses a circle that passes those before it" {
  // The quick bound, and then the exact count, below and above the range of an Int.
  expect admitted("13^1000000000000000000/9", "1/3,0") fails :too_large
  expect admitted(each("65^9999999", "5^9223372036854775807")) fails :too_large

  // The pieces, and then the tables.
  expect admitted("5^1000002") fails :too_large
  expect admitted("5^1300 * 13^1300 * 17^1300") fails :too_large
}

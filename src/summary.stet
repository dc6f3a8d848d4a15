// Describes a circle in words.
import ./circle { Circle, Reason }
import ./fraction { Fraction }
import ./naturals { is_one }
import ./product { Power }
import ./two_squares

// A longer squared radius is only shown as a product. Its digits might not even fit in memory.
const max_digits_shown = 1000

pub spec fn count_line(count: Int) -> List<u8> { "points: " + signed_decimal(count) + "\n" }

pub fn describe(circle: Circle, shows_center: Bool) -> Text {
  // It begins with the circle's count and its squared radius.
  claim (
    count_line(circle.point_count().value()) + radius_line(circle.squared_radius)
  ).is_prefix_of(result)

  (count, n) = (circle.point_count(), circle.squared_radius)
  center_line = if shows_center { "center: {circle.center}\n" } else { "" }
  heading = "points: {count}\n{radius_line(n)}{center_line}"
  if count.is_zero() { return "{heading}reason: {explain(circle.why_empty())}\n" }
  if circle.spokes is :zero_length { heading } else { heading + describe_factors(n) }
}

fn radius_line(n: Fraction) -> Text {
  spec ending = if n.bottom() == 1 { "\n" } else { "/" + decimal(n.bottom()) + "\n" }
  claim result == "squared radius: " + decimal(n.top()) + ending
    or result == "squared radius: " + product.show(n.numerator) + ending

  below = if is_one(n.denominator) { "" } else { "/{n.denominator}" }
  "squared radius: {show_number(n.numerator)}{below}\n"
}

pub fn explain(reason: Reason) -> Text {
  match reason {
    :obstacle(prime, exponent) =>
      "the prime {prime} is 3 mod 4, and its exponent ({exponent}) is odd"
    :misses_grid => "no whole point is at that distance from the center"
  }
}

fn describe_factors(n: Fraction) -> Text {
  below = if is_one(n.denominator) { "" } else { " / {n.denominator}" }
  var text = "factors: {product.show(n.numerator)}{below}\n"
  for factor in n.numerator {
    if two_squares.kind(factor.base) == :inert { continue }
    piece = two_squares.of(factor.base)
    text.add("  {factor.base} = {piece.x}^2 + {piece.y}^2\n")
  }

  text
}

fn show_number(terms: [Power]) -> Text {
  // A digit is worth less than four bits, so no number that's short enough is passed over.
  if product.bits_in(terms) <= F64(4 * max_digits_shown) {
    digits = product.multiply_out(terms).decimal()
    if digits.size <= max_digits_shown { return digits }
  }

  product.show(terms)
}

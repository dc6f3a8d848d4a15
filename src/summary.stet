// Describes a circle in words.
import ./circle { Circle }
import ./product { Power, product_of }
import ./two_squares

// A longer squared radius is only shown as a product. Its digits might not even fit in memory.
const max_digits_shown = 1000

pub spec fn count_line(count: Int) -> List<u8> { "points: " + signed_decimal(count) + "\n" }

pub fn describe(circle: Circle) -> Text {
  // It begins with the circle's count and its squared radius.
  claim (count_line(circle.predicted_count()) + radius_line(circle)).is_prefix_of(result)

  heading = "points: {circle.point_count()}\n{radius_line(circle)}"
  match circle {
    :origin => heading
    :empty(obstacle, _) => "{heading}reason: {explain(obstacle)}\n"
    :factored(factors) => heading + describe_factors(factors)
  }
}

fn radius_line(circle: Circle) -> Text {
  claim result == "squared radius: " + decimal(circle.squared_radius()) + "\n"
    or (circle is :empty(_, terms) | :factored(terms)
      and result == "squared radius: {product.show(terms)}\n")

  match circle {
    :origin => "squared radius: 0\n"
    :empty(_, terms) | :factored(terms) => "squared radius: {show_number(terms)}\n"
  }
}

pub fn explain(obstacle: Power) -> Text {
  "the prime {obstacle.base} is 3 mod 4, and its exponent ({obstacle.exponent}) is odd"
}

fn describe_factors(factors: [Power]) -> Text {
  var text = "factors: {product.show(factors)}\n"
  for factor in factors {
    if not two_squares.can_split(factor.base) { continue }
    piece = two_squares.split(factor.base)
    text.add("  {factor.base} = {piece.x}^2 + {piece.y}^2\n")
  }

  text
}

fn show_number(terms: [Power]) -> Text {
  if product.rough_bit_length(terms) <= 4 * max_digits_shown {
    digits = product.multiply_out(terms).decimal()
    if digits.size <= max_digits_shown { return digits }
  }

  product.show(terms)
}

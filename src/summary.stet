// Describes a circle in words.
import ./circle { Circle }
import ./product { Power }
import ./two_squares

// A longer squared radius is only shown as a product. Its digits might not even fit in memory.
const max_digits_shown = 1000

pub fn describe(circle: Circle) -> Text {
  count = "points: {circle.point_count()}\n"
  match circle {
    :origin => "{count}squared radius: 0\n"
    :empty(obstacle, terms) =>
      "{count}squared radius: {show_number(terms)}\nreason: {explain(obstacle)}\n"
    :factored(factors) => count + describe_factors(factors)
  }
}

pub fn explain(obstacle: Power) -> Text {
  "the prime {obstacle.base} is 3 mod 4, and its exponent ({obstacle.exponent}) is odd"
}

fn describe_factors(factors: [Power]) -> Text {
  var text = "squared radius: {show_number(factors)}\nfactors: {product.show(factors)}\n"
  for factor in factors {
    if not two_squares.can_split(factor.base) { continue }
    piece = two_squares.split(factor.base)
    text.add("  {factor.base} = {piece.x}^2 + {piece.y}^2\n")
  }

  text
}

fn show_number(terms: [Power]) -> Text {
  if product.rough_bit_length(terms) <= 4 * max_digits_shown {
    digits = product.multiply_out(terms).decimal()
    if digits.size <= max_digits_shown { return digits }
  }

  product.show(terms)
}

// Describes a circle in words.
import ./circle { Circle }
import ./product { Power }
import ./two_squares

// A longer squared radius is only shown as a product. Its digits might not even fit in memory.
const max_digits_shown = 1000

pub fn describe(circle: Circle) -> Text {
  count = "points: {circle.point_count()}\n"
  match circle {
    :origin => "{count}squared radius: 0\n"
    :empty(obstacle) => "{count}reason: {explain(obstacle)}\n"
    :factored(factors) => count + describe_factors(factors)
  }
}

pub fn explain(obstacle: Power) -> Text {
  "the prime {obstacle.base} is 3 mod 4, and its exponent ({obstacle.exponent}) is odd"
}

fn describe_factors(factors: [Power]) -> Text {
  as_product = product.show(factors)
  var text = "squared radius: {in_digits(factors) else as_product}\nfactors: {as_product}\n"
  for factor in factors {
    if not two_squares.can_split(factor.base) { continue }
    piece = two_squares.split(factor.base)
    text.add("  {factor.base} = {piece.x}^2 + {piece.y}^2\n")
  }

  text
}

fn in_digits(factors: [Power]) -> Text? {
  if product.rough_bit_length(factors) > 4 * max_digits_shown { return none }
  digits = product.multiply_out(factors).decimal()
  if digits.size <= max_digits_shown { digits } else { none }
}

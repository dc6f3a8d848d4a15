import ./helpers { mersenne }

fn reduced(arguments: [Text]) -> Text {
  n = parse(arguments).in_lowest_terms()
  "{product.show(n.numerator)} / {n.denominator}"
}

test "each argument may have a denominator" {
  expect reduced(["325"]) == "325 / 1"
  expect reduced(["5^2*13 / 4"]) == "5^2 * 13 / 4"
  expect reduced(["25/2", "25/9"]) == "25 * 25 / 18"
  expect reduced(["1/6", "50"]) == "25 / 3"
  expect reduced(["0/7"]) == "0 / 1"
  expect reduced(["0^0/7"]) == "1 / 7"
}

test "any other form of fraction is refused" {
  text = each("/2", "5/", "5/2/2", "5/2^2", "5/2*3", "5/-2", "5/+2", "-5/2", "5/2.0", "2.5/2")
  expect parse([text]) fails :not_a_product
  expect parse(["5", each("5/0", "0/0", "5/ 00")]) fails :zero_denominator
}

test "huge powers and hard numbers cancel" {
  expect reduced(["10^1000000000000/8"]) == "5^3 * 10^999999999997 / 1"
  hard = mersenne(521).mul(mersenne(607))
  expect reduced(["{hard.mul(nat(5))}/{hard.mul(nat(2))}"]) == "5 / 2"
}

data Term { base: Int where 0 <= it <= 36, exponent: Int where 0 <= it <= 3, divisor: Divisor }
type Divisor = Int where 1 <= it <= 36

test "lowest terms match those of the numbers multiplied out" (terms: [Term; 3]) {
  var top = 1, bottom = 1
  for term in terms {
    top *= term.base.pow(term.exponent)
    bottom *= term.divisor
  }

  n = parse(terms.map(term => "{term.base}^{term.exponent}/{term.divisor}")).in_lowest_terms()
  expect product.multiply_out(n.numerator) == nat(top / top.gcd(bottom))
  expect n.denominator == nat(bottom / top.gcd(bottom))
}

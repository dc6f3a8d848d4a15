test "numbers and products are read" {
  expect multiply_out(parse(each("325", "0325", "5^2*13", " 5 ^ 2 * 13 ", "25*13*7^0"))) == nat(325)
  expect parse("1" + "0".repeat(6000))[0].base == nat(10).pow(6000)
}

test "anything else is refused" {
  text = each("", "-5", "+5", "5.0", "1e3", "5 13", "5*", "*5", "5**2", "5^", "^2", "5^-1", "5^2^2")
  expect parse(text) fails :not_a_product
  expect parse("5^9223372036854775808") fails :huge_exponent
}

test "what's shown reads back the same" (first: Power, rest: List<Power>) {
  var powers = copy rest
  powers.push(first)
  expect parse(show(powers)) == powers
}

test "no text makes the parser panic" (text: Text) {
  _ = parse(text) catch _ {}
}

test "the estimate of a product's length is within a bit of the truth" (base: Nat, exponent: u8) {
  powers = [
    Power { base: base.add(nat(1)), exponent: exponent % 16 },
    Power { base: nat(3), exponent },
  ]
  shortfall = F64(multiply_out(powers).bit_length()) - bits_in(powers)
  expect -0.001 < shortfall < 1.001
}

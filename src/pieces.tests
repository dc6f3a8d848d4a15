test "the classes that are worked out alone are those of the pieces" (scale: Scale, half: u8) {
  factor = Power { base: nat(each(2, 3, 5, 13, 1_000_000_009)), exponent: 2 * (half % 8 + 1) }
  expect piece_classes(factor, scale)
    == pieces_of(factor, scale).map(piece => Class.of(piece, scale))
}

fn pieces(power: Str, scale: Scale) -> List<Gaussian> {
  factor = product.parse(power)[0]
  found = pieces_of(factor, scale)
  expect found.size == piece_count(factor, scale)
  found
}

test "the pieces of each kind of prime, worked by hand" {
  expect pieces("2^3", each(1, 2)) == [Gaussian(-2, 2)]
  expect pieces("3^4", each(1, 3)) == [Gaussian(9, 0)]
  expect pieces("5^2", each(1, 3)) == [Gaussian(3, -4), Gaussian(5, 0), Gaussian(3, 4)]
  expect pieces("5^2", 10) == [Gaussian(3, -4), Gaussian(3, 4)]
}

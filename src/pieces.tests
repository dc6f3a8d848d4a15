test "the classes that are worked out alone are those of the pieces" (scale: Scale, half: u8) {
  factor = Power { base: nat(each(2, 3, 5, 13, 1_000_000_009)), exponent: 2 * (half % 8 + 1) }
  expect piece_classes(factor, scale)
    == pieces_of(factor, scale).map(piece => Class.of(piece, scale))
}

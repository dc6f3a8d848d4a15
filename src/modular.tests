import ./helpers { Word, to_words }

test "the ring matches plain arithmetic" (modulus: [Word; 2], first: [Word; 2], second: [Word; 2]) {
  var ring = Ring(Nat.from_limbs(to_words(modulus)).shr(1).shl(1).add(nat(1)))
  (a, b) = (Nat.from_limbs(to_words(first)), Nat.from_limbs(to_words(second)))
  var x = ring.residue(a)
  y = ring.residue(b)

  ring.add(edit x, y)
  expect x == ring.residue(a.add(b))
  ring.subtract(edit x, y)
  expect x == ring.residue(a)
  ring.multiply(edit x, y)
  expect x == ring.residue(a.mul(b))
  ring.square(edit x)
  expect x == ring.residue(a.mul(b).pow(2))
}

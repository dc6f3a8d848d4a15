test "a remainder by one word matches long division" (limbs: List<u64>, modulus: u64) {
  if modulus == 0 { return }
  n = Nat.from_limbs(limbs)
  expect Nat.from_u64(modulo_word(n, modulus)) == modulo(n, Nat.from_u64(modulus))
}

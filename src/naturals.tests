test "a remainder by one word matches long division" (limbs: List<u64>, modulus: u64) {
  if modulus == 0 { return }
  n = Nat.from_limbs(limbs)
  expect Nat.from_u64(modulo_word(n, modulus)) == modulo(n, Nat.from_u64(modulus))
}

test "a power has a root, and the next number has none" (low: u64) {
  root = Nat.from_u64(low).add(nat(1))
  degree = each(2, 3, 7)
  expect exact_root(root.pow(degree), degree) == root
  expect exact_root(root.pow(degree).add(nat(1)), degree) is none
}

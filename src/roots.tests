import ./helpers { Word, to_words }
import ./naturals { subtract }

test "a power has a root, and the next number has none" (low: u64) {
  root = Nat.from_u64(low).add(nat(1))
  degree = each(2, 3, 7)
  expect exact_root(root.pow(degree), degree) == root
  expect exact_root(root.pow(degree).add(nat(1)), degree) is none
}

test "a long root is found, and rounded down just below its power" (choices: [Word; 5]) {
  root = Nat.from_limbs(to_words(choices)).add(nat(2))
  degree = each(1, 2, 3, 10, 101)
  expect exact_root(root.pow(degree), degree) == root
  expect floor_root(subtract(root.pow(degree), nat(1)), degree) == subtract(root, nat(1))
}

test "every small power passes the test by remainders, and few other numbers do" {
  degree = each(2, 3, 5, 1999)
  for root in 0..200 { expect may_be_power(nat(root).pow(degree), degree) }
  expect List.filled_by(1000, n => nat(n)).count(n => may_be_power(n, degree)) < 200
}

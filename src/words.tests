import big { Nat }
import ./helpers { Word, to_words }

test "sums, differences and order match the big library's" (first: [Word; 3], second: [Word; 3]) {
  (a, b) = (to_words(first), to_words(second))
  expect is_less(a, b) == (Nat.from_limbs(a).compare(Nat.from_limbs(b)) < 0)

  sum = Nat.from_limbs(a).add(Nat.from_limbs(b))
  var total = copy a
  carried = add(edit total, b)
  expect total == sum.low_limbs(3) and carried == (sum.limbs.size > 3)

  borrowed = subtract(edit total, b)
  expect total == a and borrowed == carried
}

import ./helpers { Word, to_words }

test "sums, differences and order match the big library's" (first: [Word; 3], second: [Word; 3]) {
  (a, b) = (to_words(first), to_words(second))
  expect is_less(a, b) == (Nat.from_limbs(a).compare(Nat.from_limbs(b)) < 0)

  sum = Nat.from_limbs(a).add(Nat.from_limbs(b))
  var total = copy a
  carried = add(edit total, b)
  expect total == sum.low_limbs(3) and carried == (sum.limbs.size > 3)

  borrowed = subtract(edit total, b)
  expect total == a and borrowed == carried
}

fn expect_product(start: [u64], a: [u64], b: [u64]) {
  expected = Nat.from_limbs(a).mul(Nat.from_limbs(b)).add(Nat.from_limbs(start))
  var total = Nat.from_limbs(start).low_limbs(max(expected.limbs.size, a.size))
  add_product(edit total, a, b)
  expect Nat.from_limbs(total) == expected
}

fn decimal(number: [u64]) -> Text {
  var writer = DecimalWriter(number.size), text = List<u8>()
  writer.write(number, edit text)
  text.into_text() else panic("digits are text")
}

test "a product matches the big library's" (start: List<Word>, a: List<Word>, b: List<Word>) {
  expect_product(to_words(start), to_words(a), to_words(b))
}

test "digits and bits match the big library's" (choices: [Word; 5], first: u8) {
  number = to_words(choices)
  expect decimal(number) == Nat.from_limbs(number).decimal()
  expect bits_from(number, first) == Nat.from_limbs(number).shr(first).low_limbs(1)[0]
}

test "groups of digits keep their zeros" {
  for count in 0..60 {
    for digits in [
      "0",
      "1" + "0".repeat(count),
      "7" + "0".repeat(count) + "3",
      "9".repeat(count + 1),
    ] {
      expect decimal(helpers.number(digits).low_limbs(4)) == digits
    }
  }
}

test "numbers on both sides of the switch to the big library" {
  number = List.filled(each(long_width, long_width + 1), u64.max_value())
  expect_product(number, number, number)
  expect_product(number, number, number[..1])
  expect_product(number, number[..1], number)
  expect decimal(number) == Nat.from_limbs(number).decimal()
}

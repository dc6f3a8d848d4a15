// Arithmetic in place, on numbers of a fixed width. A number is a slice of 64-bit words, with the
// lowest first, and may have zeros at the top.
part proofs/words

import big { Nat, limbs_value }

// Beyond this many words, the big library's divide-and-conquer methods beat the loops here.
const long_width = 100

// What a 1 in this word of a number is worth. A number of this many words is always less.
pub spec fn weight(at: Int) -> Int { big.place_value(2 * at) }

pub proof fn equal_values_have_equal_words(a: [u64], b: [u64]) {
  require a.size == b.size
  claim (limbs_value(a) == limbs_value(b)) == (a == b)

  if not a.is_empty() { equal_values_have_equal_words(a[1..], b[1..]) }
}

pub fn zeros(width: Size) -> List<u64> { List.filled(width, u64(0)) }

pub fn of(n: Nat, width: Size) -> List<u64> {
  claim result.size == width
  claim if n.value() < weight(width) { limbs_value(result) == n.value() }

  proof big.limb_place_value(width)
  n.low_limbs(width)
}

pub inline fn is_less(a: [u64], b: [u64]) -> Bool {
  require a.size == b.size
  claim result == (limbs_value(a) < limbs_value(b))

  for i in reverse 0..a.size {
    proof highest_difference_decides(a, b, i)
    if a[i] != b[i] { return a[i] < b[i] }
  }

  false
}

// Returns true if the sum wrapped around.
pub inline fn add(edit total: [u64], amount: [u64]) -> Bool {
  require total.size == amount.size
  claim limbs_value(total) + Int(result) * weight(total.size)
    == limbs_value(old total) + limbs_value(amount)

  var carry = i128(0)
  for i in 0..total.size {
    invariant 0 <= carry <= 1
    invariant limbs_value(total) + carry * weight(i)
      == limbs_value(old total) + limbs_value(amount[..i])

    sum = carry + total[i] + amount[i]
    proof store_with_carry(total, i, u64.wrap(sum), sum >> 64)
    proof big.prefix_value_step(amount, i)
    total[i] = u64.wrap(sum)
    carry = sum >> 64
  }

  carry != 0
}

// Returns true if the difference wrapped around.
pub inline fn subtract(edit total: [u64], amount: [u64]) -> Bool {
  require total.size == amount.size
  claim limbs_value(total) - Int(result) * weight(total.size)
    == limbs_value(old total) - limbs_value(amount)

  var carry = i128(0)
  for i in 0..total.size {
    invariant -1 <= carry <= 0
    invariant limbs_value(total) + carry * weight(i)
      == limbs_value(old total) - limbs_value(amount[..i])

    difference = carry + total[i] - amount[i]
    proof store_with_carry(total, i, u64.wrap(difference), difference >> 64)
    proof big.prefix_value_step(amount, i)
    total[i] = u64.wrap(difference)
    carry = difference >> 64
  }

  carry != 0
}

pub inline fn is_zero(a: [u64]) -> Bool {
  claim result == (limbs_value(a) == 0)

  a.all(word => word == 0)
}

pub inline fn remainder(a: [u64], modulus: u64) -> u64 {
  require modulus > 0
  claim result == limbs_value(a) % modulus

  var rest = u64(0)
  spec var quotient = 0
  for at, word in reverse a {
    // The words from `at` up have been divided.
    invariant rest < modulus and quotient * modulus + rest == limbs_value(a[at..])

    division = rest.div_wide(word, modulus)
    spec quotient = quotient * (1 << 64) + division.0
    rest = division.1
  }

  rest
}

// The total has gone up by this amount, unless that didn't fit.
pub spec fn has_grown(total: [u64], before: [u64], amount: Int) -> Bool {
  expected = limbs_value(before) + amount
  expected >= weight(total.size) or limbs_value(total) == expected
}

// Adds a times b to the total, which has to be wide enough for the answer.
pub inline fn add_product(edit total: [u64], a: [u64], b: [u64]) {
  require a.size <= total.size
  claim has_grown(total, old total, limbs_value(a) * limbs_value(b))

  // Each word of a makes a pass to the top of the total, so a has to be short, even if b is.
  if a.size > long_width {
    add_long_product(edit total, a, b)
    return
  }

  for i in 0..a.size {
    // The words of a below i have been multiplied in.
    invariant has_grown(total, old total, limbs_value(a[..i]) * limbs_value(b))

    add_row(edit total, i, a[i], b)
    proof rows_add_up(a, i, limbs_value(b))
  }
}

// Adds a word times b to the total, from its word number `start` up.
inline fn add_row(edit total: [u64], start: Size, word: u64, b: [u64]) {
  require start < total.size
  claim has_grown(total, old total, weight(start) * word * limbs_value(b))

  var carry = u64(0)
  size = min(b.size, total.size - start)
  for j in 0..size {
    invariant limbs_value(total) + carry * weight(start + j)
      == limbs_value(old total) + weight(start) * word * limbs_value(b[..j])

    low = i128(word *% b[j]) + total[start + j] + carry
    high = word.mul_high(b[j]) + u64(low >> 64)
    proof store_in_row(total, start, word, b, j, carry, u64.wrap(low), high)
    total[start + j] = u64.wrap(low)
    carry = high
  }

  for k in start + size..total.size {
    invariant limbs_value(total) + carry * weight(k)
      == limbs_value(old total) + weight(start) * word * limbs_value(b[..size])

    proof store_with_carry(total, k, total[k] +% carry, Int(total[k] +% carry < carry))
    total[k] = total[k] +% carry
    carry = u64(total[k] < carry)
  }

  proof nothing_is_cut_off(total, old total, start, word, b, carry)
}

fn add_long_product(edit total: [u64], a: [u64], b: [u64]) {
  claim has_grown(total, old total, limbs_value(a) * limbs_value(b))

  _ = add(edit total, of(Nat.from_limbs(a).mul(Nat.from_limbs(b)), total.size))
}

// Returns the 64 bits that start at bit number `first`.
pub inline fn bits_from(a: [u64], first: Size) -> u64 {
  (at, shift) = (first / 64, first % 64)
  if shift == 0 { a[at] } else { (a[at] >> shift) | (a[at + 1] <<% (64 - shift)) }
}

// Decimal digits are worked out in groups.
const group_digits = 18
const group_base = 1_000_000_000_000_000_000

// Holds scratch space, so that writing a number doesn't allocate.
pub type DecimalWriter { quotient: List<u64>, groups: List<Int> }
  claim @groups.is_empty()

pub fn DecimalWriter.new(width: Size) -> DecimalWriter {
  DecimalWriter { quotient: zeros(width), groups: [] }
}

pub inline fn DecimalWriter.write(edit self, number: [u64], edit text: List<u8>) {
  require 0 < number.size == @quotient.size
  claim text == old text + decimal(limbs_value(number))

  if number.size > long_width {
    text.extend(Nat.from_limbs(number).decimal())
    return
  }

  @quotient.copy_from(number)
  var size = number.size
  loop {
    invariant decimal(limbs_value(@quotient[..size])) + digits_of(@groups)
      == decimal(limbs_value(number))

    size = used_size(@quotient[..size])
    if size == 1 and @quotient[0] < group_base { break }
    proof big.prefix_value_step(@quotient, size - 1)
    group = take_group(edit @quotient[..size])
    proof digits_end_with_group(limbs_value(@quotient[..size]), group)
    @groups.push(group)
  }

  text.extend_number(Int(@quotient[0]), 10)
  while @groups.pop() is some(group) {
    invariant are_groups(@groups)
      and text + digits_of(@groups) == old text + decimal(limbs_value(number))

    write_group(group, edit text)
  }
}

// The number of words without the zeros at the top. Zero itself takes one.
inline fn used_size(number: [u64]) -> Size {
  require number.size > 0
  claim 0 < result <= number.size and (result == 1 or number[result - 1] != 0)
  claim limbs_value(number[..result]) == limbs_value(number)

  var size = number.size
  while size > 1 and number[size - 1] == 0 {
    size -= 1
    proof big.prefix_value_step(number, size)
  }

  size
}

// Removes a number's lowest group of digits, and returns it.
inline fn take_group(edit number: [u64]) -> Int {
  claim 0 <= result < group_base
  claim limbs_value(number) * group_base + result == limbs_value(old number)

  var remainder = u64(0)
  for i in reverse 0..number.size {
    // The words from i up have been divided.
    invariant limbs_value(number[i..]) * group_base + remainder == limbs_value((old number)[i..])

    (number[i], remainder) = remainder.div_wide(number[i], group_base)
  }

  Int(remainder)
}

inline fn write_group(group: Int, edit text: List<u8>) {
  proved require 0 <= group < group_base
  claim text == old text + last_digits(group, group_digits)

  // A leading 1 keeps the group's zeros. It lands on the digit before, which is then put back.
  proof digits_end_with_group(1, group)
  last_digit = text.pop() else panic("the first group was written")
  at = text.size
  text.extend_number(group_base + group, 10)
  text[at] = last_digit
}

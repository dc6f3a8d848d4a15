// Arithmetic in place, on numbers of a fixed width. A number is a slice of 64-bit words, with the
// lowest first, and may have zeros at the top.
import big { Nat }

// Beyond this many words, the big library's divide-and-conquer methods beat the loops here.
const long_width = 100

pub fn zeros(width: Size) -> List<u64> { List.filled(width, u64(0)) }

pub inline fn is_less(a: [u64], b: [u64]) -> Bool {
  require a.size == b.size

  for i in reverse 0..a.size {
    if a[i] != b[i] { return a[i] < b[i] }
  }

  false
}

// Returns true if the sum wrapped around.
pub inline fn add(edit total: [u64], amount: [u64]) -> Bool {
  require total.size == amount.size

  var carry = i128(0)
  for i in 0..total.size {
    sum = carry + total[i] + amount[i]
    total[i] = u64.wrap(sum)
    carry = sum >> 64
  }

  carry != 0
}

// Returns true if the difference wrapped around.
pub inline fn subtract(edit total: [u64], amount: [u64]) -> Bool {
  require total.size == amount.size

  var carry = i128(0)
  for i in 0..total.size {
    difference = carry + total[i] - amount[i]
    total[i] = u64.wrap(difference)
    carry = difference >> 64
  }

  carry != 0
}

pub inline fn is_zero(a: [u64]) -> Bool { a.all(word => word == 0) }

// Adds a times b to the total, which has to be wide enough for the answer.
pub inline fn add_product(edit total: [u64], a: [u64], b: [u64]) {
  require a.size <= total.size

  if min(a.size, b.size) > long_width {
    add_long_product(edit total, a, b)
    return
  }

  for i in 0..a.size {
    var carry = u64(0)
    for j in 0..min(b.size, total.size - i) {
      low = i128(a[i] *% b[j]) + total[i + j] + carry
      total[i + j] = u64.wrap(low)
      carry = a[i].mul_high(b[j]) + u64(low >> 64)
    }

    for k in i + b.size..total.size {
      total[k] = total[k] +% carry
      carry = u64(total[k] < carry)
    }
  }
}

fn add_long_product(edit total: [u64], a: [u64], b: [u64]) {
  _ = add(edit total, Nat.from_limbs(a).mul(Nat.from_limbs(b)).low_limbs(total.size))
}

// Returns the 64 bits that start at bit number `first`.
pub inline fn bits_from(a: [u64], first: Size) -> u64 {
  (at, shift) = (first / 64, first % 64)
  if shift == 0 { a[at] } else { (a[at] >> shift) | (a[at + 1] <<% (64 - shift)) }
}

// Decimal digits are worked out in groups of 18.
const group_base = 1_000_000_000_000_000_000

// Holds scratch space, so that writing a number doesn't allocate.
pub type DecimalWriter { quotient: List<u64>, groups: List<Int> }

pub fn DecimalWriter.new(width: Size) -> DecimalWriter {
  DecimalWriter { quotient: zeros(width), groups: [] }
}

pub inline fn DecimalWriter.write(edit self, number: [u64], edit text: List<u8>) {
  require 0 < number.size == @quotient.size

  if number.size > long_width {
    text.extend(Nat.from_limbs(number).decimal())
    return
  }

  @quotient.copy_from(number)
  var size = number.size
  loop {
    while size > 1 and @quotient[size - 1] == 0 { size -= 1 }
    if size == 1 and @quotient[0] < group_base { break }
    var remainder = u64(0)
    for i in reverse 0..size {
      (@quotient[i], remainder) = remainder.div_wide(@quotient[i], group_base)
    }

    @groups.push(Int(remainder))
  }

  text.extend_number(Int(@quotient[0]), 10)
  while @groups.pop() is some(group) {
    // A leading 1 keeps the group's zeros. It lands on the digit before, which is then put back.
    last_digit = text.pop() else panic("the first group was written")
    at = text.size
    text.extend_number(group_base + group, 10)
    text[at] = last_digit
  }
}

// Arithmetic in place, on numbers of a fixed width. A number is a slice of 64-bit words, with the
// lowest first, and may have zeros at the top.

pub fn zeros(width: Size) -> List<u64> { List.filled(width, u64(0)) }

pub inline fn is_less(a: [u64], b: [u64]) -> Bool {
  require a.size == b.size

  for i in reverse 0..a.size {
    if a[i] != b[i] { return a[i] < b[i] }
  }

  false
}

// Returns true if the sum wrapped around.
pub inline fn add(edit total: [u64], amount: [u64]) -> Bool {
  require total.size == amount.size

  var carry = i128(0)
  for i in 0..total.size {
    sum = carry + total[i] + amount[i]
    total[i] = u64.wrap(sum)
    carry = sum >> 64
  }

  carry != 0
}

// Returns true if the difference wrapped around.
pub inline fn subtract(edit total: [u64], amount: [u64]) -> Bool {
  require total.size == amount.size

  var carry = i128(0)
  for i in 0..total.size {
    difference = carry + total[i] - amount[i]
    total[i] = u64.wrap(difference)
    carry = difference >> 64
  }

  carry != 0
}

// Lemmas for the claims in words.stet.
part of words

proof fn highest_difference_decides(a: [u64], b: [u64], at: Int) {
  require 0 <= at < a.size == b.size, a[at + 1..] == b[at + 1..]
  claim if a[at] != b[at] { (limbs_value(a) < limbs_value(b)) == (a[at] < b[at]) }

  big.value_split_at_limb(a, at)
  big.value_split_at_limb(b, at)
}

proof fn store_with_carry(total: [u64], at: Int, word: u64, carry: Int) {
  require 0 <= at < total.size
  claim limbs_value(total.with_item_at(at, word)) + carry * weight(at + 1)
    == limbs_value(total) + (word + carry * (1 << 64) - total[at]) * weight(at)
}

proof fn store_in_row(
  total: [u64],
  start: Int,
  word: u64,
  b: [u64],
  j: Int,
  carry: Int,
  low: u64,
  high: Int,
) {
  require start >= 0, 0 <= j < b.size, start + j < total.size
  require low + high * (1 << 64) == word * b[j] + total[start + j] + carry
  claim limbs_value(total.with_item_at(start + j, low))
      + high * weight(start + j + 1)
      - weight(start) * word * limbs_value(b[..j + 1])
    == limbs_value(total) + carry * weight(start + j) - weight(start) * word * limbs_value(b[..j])

  store_with_carry(total, start + j, low, high)
  big.prefix_value_step(b, j)
  big.place_value_of_sum(2 * start, 2 * j)
}

proof fn rows_add_up(a: [u64], at: Int, b: Int) {
  require 0 <= at < a.size, b >= 0
  claim limbs_value(a[..at + 1]) * b == limbs_value(a[..at]) * b + weight(at) * a[at] * b
  claim weight(at) * a[at] * b >= 0
}

// The last carry and any words of b that were skipped lie above the total. So if the answer fits,
// they add nothing.
proof fn nothing_is_cut_off(
  total: [u64],
  before: [u64],
  start: Int,
  word: u64,
  b: [u64],
  carry: u64,
) {
  require 0 <= start < total.size
  require limbs_value(total) + carry * weight(total.size)
    == limbs_value(before)
      + weight(start) * word * limbs_value(b[..min(b.size, total.size - start)])
  claim has_grown(total, before, weight(start) * word * limbs_value(b))

  size = total.size - start
  if size < b.size {
    big.value_split_at_limb(b, size)
    big.place_value_of_sum(2 * start, 2 * size)
    above = carry + word * limbs_value(b[size..])
    prove limbs_value(before) + weight(start) * word * limbs_value(b)
      == limbs_value(total) + above * weight(total.size)
  }
}

// The last `count` digits of n, with any zeros that lead them.
spec fn last_digits(n: Int, count: Int) -> List<u8> {
  opaque

  decreases count

  if count <= 0 { [] } else { last_digits(n / 10, count - 1) + [u8(48 + n.floor_mod(10))] }
}

spec fn are_groups(groups: [Int]) -> Bool {
  every group in groups { 0 <= group < group_base }
}

// The digits of some groups, of which the last is the highest.
spec fn digits_of(groups: [Int]) -> List<u8> {
  highest = groups.last() else return []
  last_digits(highest, group_digits) + digits_of(groups[..groups.size - 1])
}

proof fn digits_join(high: Int, low: Int, count: Int) {
  require high > 0, count >= 0, 0 <= low < big.power(10, count)
  decreases count
  claim decimal(high * big.power(10, count) + low) == decimal(high) + last_digits(low, count)

  if count > 0 { digits_join(high, low / 10, count - 1) }
}

proof fn digits_end_with_group(high: Int, group: Int) {
  require high > 0, 0 <= group < group_base
  claim decimal(high * group_base + group) == decimal(high) + last_digits(group, group_digits)

  digits_join(high, group, group_digits)
}

// Recognizes powers. It's quick enough to try every degree on a number of many thousands of digits.
import big { Nat, power }
import ./naturals { divide, is_less, modulo_word, nat }

// A number that isn't a power passes the test by each modulus about once in `degree` times.
const modulus_count = 4

// A longer root is found by Newton's method, which is only quick from a start that's this close.
const short_root_bits = 32

// Returns the number whose `degree`th power is n, if there is one.
pub fn exact_root(n: Nat, degree: Size) -> Nat? {
  require degree > 0
  claim if result is some(found) { power(found.value(), degree) == n.value() }

  if not may_be_power(n, degree) { return none }
  root = floor_root(n, degree)
  if root.pow(degree) == n { root } else { none }
}

// Modulo a prime k * degree + 1, a power's kth power is 0 or 1, by Fermat's little theorem.
fn may_be_power(n: Nat, degree: Size) -> Bool {
  var k = 0
  for _ in 0..modulus_count {
    k += 2
    while not is_odd_prime(k * degree + 1) { k += 2 }
    modulus = k * degree + 1
    remainder = Int(modulo_word(n, u64(modulus)))
    var raised = 1
    for _ in 0..k { raised = raised * remainder % modulus }
    if raised > 1 { return false }
  }

  true
}

// For an odd number above 1.
fn is_odd_prime(n: Int) -> Bool {
  for divisor in 3..=n.isqrt() by 2 {
    if n % divisor == 0 { return false }
  }

  true
}

fn floor_root(n: Nat, degree: Size) -> Nat {
  bits = n.bit_length().ceil_div(degree)
  if bits <= short_root_bits { return root_by_bits(n, degree, bits) }

  // The root's top half, rounded up, gives a start from which each step goes down toward the root.
  low_bits = bits / 2
  var root = floor_root(n.shr(low_bits * degree), degree).add(nat(1)).shl(low_bits)
  loop {
    sum = root.mul(nat(degree - 1)).add(divide(n, root.pow(degree - 1)).quotient)
    next = divide(sum, nat(degree)).quotient
    if not is_less(next, root) { return root }
    root = next
  }
}

fn root_by_bits(n: Nat, degree: Size, bits: Size) -> Nat {
  var root = nat(0)
  for bit in reverse 0..bits {
    larger = root.add(nat(1).shl(bit))
    if not is_less(n, larger.pow(degree)) { root = larger }
  }

  root
}

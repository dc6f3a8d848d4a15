// Lists small primes, and recognizes large ones.
part proofs/primes

import big { Nat }
import ./naturals { modulo, modulo_word, nat, subtract }
import ./theory/divisors { divides, least_prime_factor }

pub const small_prime_bits = 16

pub const small_primes: PrimeTable = PrimeTable.below(1 << small_prime_bits)

// All the primes below a limit, in order.
pub type PrimeTable { pub readonly limit: Size, pub readonly list: List<Int> }
  claim every j, prime in @list {
    divisors.is_prime(prime) and every i in 0..j { @list[i] < prime }
  }
  claim every prime in @list { prime < @limit }
  claim every n in 0..@limit { not divisors.is_prime(n) or @list.has(n) }

pub fn PrimeTable.below(limit: Size) -> PrimeTable {
  var list = List<Int>()
  for n, is_unmarked in sieve(limit) {
    if is_unmarked { list.push(n) }
  }

  PrimeTable { limit, list }
}

// Says for each number below the limit whether it's prime.
pub fn sieve(limit: Size) -> List<Bool> {
  claim result.size == limit
  claim every n in 0..limit { result[n] == divisors.is_prime(n) } by {
    root_is_far_enough(n, limit.isqrt() + 1)
  }

  var is_unmarked = List.filled_by(limit, n => n >= 2)
  for n in 2..limit.isqrt() + 1 {
    // Every composite that has a prime factor below n has been marked.
    invariant is_unmarked.size == limit and is_sieved(is_unmarked, n)

    if not is_unmarked[n] { continue }
    var multiple = n * n
    while multiple < limit {
      invariant is_unmarked.size == limit and is_sieved(is_unmarked, n)
      invariant every k in 2..min(multiple, limit) {
        least_prime_factor(k) != n or divisors.is_prime(k) or not is_unmarked[k]
      }

      proof next_multiple(n, multiple)
      is_unmarked[multiple] = false
      multiple += n
    }
  }

  is_unmarked
}

// The sieve is proved, but the test for larger primes isn't.
pub spec fn seems_prime(n: Nat) -> Bool {
  opaque

  divisors.is_prime(n.value()) or (is_prime(n) returns _ and is_prime(n))
}

// Others have shown this of the Baillie-PSW test, by a search. It isn't proved here, so a claim
// that needs it has it as a condition.
pub spec fn test_is_exact_on_words() -> Bool {
  opaque

  every n: Nat {
    if n.value() < 1 << 64 and seems_prime(n) { divisors.is_prime(n.value()) }
  }
}

// This is the Baillie-PSW test. It's exact below 2^64, and no larger composite is known to pass it.
pub fn is_prime(n: Nat) -> Bool {
  if not n.is_odd() or n == nat(1) { return n == nat(2) }
  passes_fermat_test(n) and passes_lucas_test(n)
}

pub fn pow_mod(base: Nat, exponent: Nat, modulus: Nat) -> Nat {
  big.pow_mod(base, exponent, modulus) else panic("a modulus is zero")
}

// Returns the Jacobi symbol (a / n), which is 0 if the two share a factor. Otherwise, if n is
// prime, it's 1 when a is a square modulo n and -1 when it isn't.
pub fn jacobi(a: Int, n: Nat) -> Int {
  require a > 0, n.is_odd()

  // The symbol only depends on n modulo 4a, so the rest is done in single words.
  var top = a, bottom = Int(modulo_word(n, u64(4 * a))), sign = 1
  while top != 0 {
    while top % 2 == 0 {
      top /= 2
      if bottom % 8 is 3 | 5 { sign = -sign }
    }

    if top % 4 == 3 and bottom % 4 == 3 { sign = -sign }
    (top, bottom) = (bottom % top, top)
  }

  if bottom == 1 { sign } else { 0 }
}

// Writes n as an odd number times a power of two, and returns the former and the latter's exponent.
fn odd_part(n: Nat) -> (Nat, Int) {
  twos = n.trailing_zeros() else panic("zero has no odd part")
  (n.shr(twos), twos)
}

// The strong test to base 2, for an odd n above 1.
fn passes_fermat_test(n: Nat) -> Bool {
  minus_one = subtract(n, nat(1))
  (odd, twos) = odd_part(minus_one)
  var residue = pow_mod(nat(2), odd, n)
  if residue == nat(1) { return true }
  for _ in 0..twos {
    if residue == minus_one { return true }
    residue = modulo(residue.mul(residue), n)
  }

  false
}

// The extra strong test, for an odd n above 1. It uses the Lucas sequence V(0) = 2, V(1) = p,
// V(k + 1) = p V(k) - V(k - 1), with the first p for which p² - 4 has the Jacobi symbol -1.
fn passes_lucas_test(n: Nat) -> Bool {
  if n.sqrt().pow(2) == n { return false }  // A square has no such p.
  var p = 3
  while jacobi(p * p - 4, n) == 1 { p += 1 }
  if jacobi(p * p - 4, n) == 0 { return n == nat(p + 2) }  // p + 2 is n's smallest factor.

  two = nat(2)
  minus_two = subtract(n, two)
  minus_p = subtract(n, modulo(nat(p), n))
  (odd, twos) = odd_part(n.add(nat(1)))

  // These are V(k) and V(k + 1), where k is made of the bits of `odd` that have been read.
  var term = copy two, next = nat(p)
  for bit in reverse 0..odd.bit_length() {
    between = modulo(term.mul(next).add(minus_p), n)
    (term, next) = if odd.has_bit(bit) {
      (between, modulo(next.mul(next).add(minus_two), n))
    } else {
      (modulo(term.mul(term).add(minus_two), n), between)
    }
  }

  // The companion sequence U is zero just where p V(k) = 2 V(k + 1).
  is_companion_zero = modulo(term.mul(nat(p)), n) == modulo(next.mul(two), n)
  if is_companion_zero and (term == two or term == minus_two) { return true }
  for _ in 1..twos {
    if term.is_zero() { return true }
    term = modulo(term.mul(term).add(minus_two), n)
  }

  false
}

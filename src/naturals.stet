// Operations on whole numbers of any size that the big library doesn't have.
import big { Nat }
import ./words

pub fn nat(n: Int) -> Nat {
  require n >= 0
  claim result.value() == n

  Nat.from_u64(u64(n))
}

pub fn is_one(n: Nat) -> Bool { n.to_u64() == 1 }

pub fn is_less(a: Nat, b: Nat) -> Bool { a.compare(b) < 0 }

pub fn subtract(a: Nat, b: Nat) -> Nat { a.checked_sub(b) else panic("a difference is negative") }

pub fn divide(n: Nat, divisor: Nat) -> big.NatDivision {
  n.div_rem(divisor) else panic("a divisor is zero")
}

// Returns none if there would be a remainder.
pub fn exact_quotient(n: Nat, divisor: Nat) -> Nat? {
  claim (result is none) == (n.value() % divisor.value() != 0)
  claim if result is some(found) { n.value() == divisor.value() * found.value() }

  division = divide(n, divisor)
  if division.remainder.is_zero() { division.quotient } else { none }
}

pub fn modulo(n: Nat, modulus: Nat) -> Nat { divide(n, modulus).remainder }

// Unlike `modulo`, this allocates nothing.
pub fn modulo_word(n: Nat, modulus: u64) -> u64 { words.remainder(n.limbs, modulus) }

import big { Nat }
import ./naturals { nat, subtract }

pub fn number(digits: Str) -> Nat { Nat.parse_decimal(digits) else panic("expected digits") }

pub fn mersenne(bits: Size) -> Nat { subtract(nat(1).shl(bits), nat(1)) }

pub fn is_prime_by_division(n: Int) -> Bool {
  if n < 2 { return false }
  for divisor in 2..=n.isqrt() {
    if n % divisor == 0 { return false }
  }

  true
}

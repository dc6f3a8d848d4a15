// Splits a prime into two squares, by the method of Hermite and Serret.
import big { Nat }
import ./gaussian { Gaussian }
import ./naturals { is_less, modulo, nat }
import ./primes

// A prime is a sum of two squares unless it's one less than a multiple of 4.
pub fn can_split(prime: Nat) -> Bool {
  claim result == (prime.value() % 4 != 3)

  prime.low_bits(2).to_u64() != 3
}

// Returns the x + yi with x >= y > 0 whose norm is the prime.
pub fn split(prime: Nat) -> Gaussian {
  require can_split(prime)
  claim result.norm() == prime.value()

  if prime == nat(2) { return Gaussian(1, 1) }

  // Euclid's algorithm is cut short at the first two remainders below the prime's square root.
  limit = prime.sqrt()
  var larger = copy prime, smaller = root_of_minus_one(prime)
  while is_less(limit, larger) { (larger, smaller) = (smaller, modulo(larger, smaller)) }

  // Only a composite that fooled the prime test could fail this.
  if larger.mul(larger).add(smaller.mul(smaller)) != prime { panic("a prime didn't split") }
  Gaussian { x: larger.to_integer(), y: smaller.to_integer() }
}

// Modulo a prime p, any number that isn't a square gives -1 when it's raised to (p - 1) / 2, so
// half that exponent gives a square root of -1.
fn root_of_minus_one(prime: Nat) -> Nat {
  var base = 2
  while primes.jacobi(base, prime) == 1 { base += 1 }
  primes.pow_mod(nat(base), prime.shr(2), prime)
}

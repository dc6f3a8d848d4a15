// Writes 2 or a prime 4k + 1 as a sum of two squares, by the method of Hermite and Serret.
import big { Nat }
import ./gaussian { Gaussian }
import ./naturals { is_less, modulo, nat }
import ./primes

// What a prime does among the complex integers.
pub type Kind =
  | ramified  // 2 is (1 + i)(1 - i), and those are a right angle apart, so it adds no points.
  | split     // A prime 4k + 1 is (a + bi)(a - bi), so each copy of it offers a choice.
  | inert     // A prime 4k + 3 stays whole, so a pair of copies can only scale the circle.

pub fn kind(prime: Nat) -> Kind {
  claim (result == :split) == (prime.value() % 4 == 1)
  claim (result == :inert) == (prime.value() % 4 == 3)

  if not prime.has_bit(0) { :ramified } else if prime.has_bit(1) { :inert } else { :split }
}

// Returns the x + yi with x >= y > 0 whose norm is the prime.
pub fn of(prime: Nat) -> Gaussian {
  require kind(prime) != :inert
  claim result.norm() == prime.value()

  if prime == nat(2) { return Gaussian(1, 1) }

  // Euclid's algorithm is cut short at the first two remainders below the prime's square root.
  limit = prime.sqrt()
  var larger = copy prime, smaller = root_of_minus_one(prime)
  while is_less(limit, larger) { (larger, smaller) = (smaller, modulo(larger, smaller)) }

  // Only a composite that fooled the prime test could fail this.
  if larger.mul(larger).add(smaller.mul(smaller)) != prime { panic("a prime didn't split") }
  Gaussian { x: larger.to_integer(), y: smaller.to_integer() }
}

// Modulo a prime p, any number that isn't a square gives -1 when it's raised to (p - 1) / 2, so
// half that exponent gives a square root of -1.
fn root_of_minus_one(prime: Nat) -> Nat {
  var base = 2
  while primes.jacobi(base, prime) == 1 { base += 1 }
  primes.pow_mod(nat(base), prime.shr(2), prime)
}

// Arithmetic modulo an odd number, for the inner loops of factoring. It works in place, on numbers
// in Montgomery form, so it neither divides nor allocates.
import big { Nat }
import big/limbs
import ./naturals { modulo, nat }
import ./words

// A number below the modulus, in Montgomery form, with as many words as the modulus.
pub type Residue = List<u64>

pub type Ring { pub readonly modulus: Nat, inverse: u64, scratch: List<u64> }

pub fn Ring.new(modulus: Nat) -> Ring {
  require modulus.is_odd()

  Ring {
    modulus,
    inverse: limbs.montgomery_inverse(modulus.limbs[0]),
    scratch: words.zeros(2 * modulus.limbs.size),
  }
}

pub fn Ring.residue(self, n: Nat) -> Residue {
  width = @modulus.limbs.size
  modulo(n.shl(64 * width), @modulus).low_limbs(width)
}

pub fn Ring.one(self) -> Residue { @residue(nat(1)) }

pub fn Ring.add(self, edit x: [u64], y: [u64]) {
  carried = words.add(edit x, y)
  if carried or not words.is_less(x, @modulus.limbs) { _ = words.subtract(edit x, @modulus.limbs) }
}

pub fn Ring.subtract(self, edit x: [u64], y: [u64]) {
  if words.subtract(edit x, y) { _ = words.add(edit x, @modulus.limbs) }
}

pub fn Ring.multiply(edit self, edit x: [u64], y: [u64]) {
  limbs.montgomery_mul(edit x, y, @modulus.limbs, @inverse, edit @scratch)
}

pub fn Ring.square(edit self, edit x: [u64]) {
  limbs.montgomery_square(edit x, @modulus.limbs, @inverse, edit @scratch)
}

// Returns the greatest divisor that x shares with the modulus.
pub fn Ring.shared_divisor(self, x: [u64]) -> Nat { Nat.from_limbs(x).gcd(@modulus) }

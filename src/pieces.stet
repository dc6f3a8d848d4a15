// The complex integers whose norm is one power of a prime. Each spoke is a product of such pieces.
import big { power }
import ./center { Scale }
import ./classes { Class }
import ./gaussian { Gaussian }
import ./naturals { modulo, nat }
import ./product { Power }
import ./two_squares { kind }

pub fn divides_scale(factor: Power, scale: Scale) -> Bool {
  modulo(nat(scale), factor.base).is_zero()
}

pub fn piece_count(factor: Power, scale: Scale) -> Int {
  if kind(factor.base) != :split { return 1 }
  if divides_scale(factor, scale) { 2 } else { factor.exponent + 1 }
}

// Returns the complex integers whose norm is this power of a prime, with one of each four that are
// right angles apart.
pub fn pieces_of(factor: Power, scale: Scale) -> List<Gaussian> {
  require kind(factor.base) != :inert or factor.exponent % 2 == 0
  claim every piece in result { piece.norm() == power(factor.base.value(), factor.exponent) }

  Power { base: prime, exponent } = factor
  match kind(prime) {
    :ramified => [two_squares.of(prime).pow(exponent)]
    :inert => {
      proof big.exponents_add(prime.value(), exponent / 2, exponent / 2)
      [Gaussian.real(prime.pow(exponent / 2))]
    }
    // Any other mixture is a multiple of the prime, and such a spoke never ends on the grid.
    :split if exponent > 0 and divides_scale(factor, scale) => {
      unmixed = two_squares.of(prime).pow(exponent)
      [unmixed.conjugate(), unmixed]
    }
    :split => mixtures(two_squares.of(prime), exponent)
  }
}

// Returns each product of `count` numbers, of which some are z and the rest are its conjugate.
fn mixtures(z: Gaussian, count: Size) -> List<Gaussian> {
  claim every mixture in result { mixture.norm() == power(z.norm(), count) }

  var powers: List<Gaussian> = [Gaussian(1, 0)]
  for done in 0..count {
    invariant powers.size == done + 1
    invariant every k, item in powers { item.norm() == power(z.norm(), k) }

    powers.push(powers[done].mul(z))
  }

  var found = List<Gaussian>()
  for k in 0..count + 1 {
    proof big.exponents_add(z.norm(), k, count - k)
    found.push(powers[k].mul(powers[count - k].conjugate()))
  }

  found
}

// The classes of the same pieces, which are found without multiplying them out.
pub fn piece_classes(factor: Power, scale: Scale) -> List<Class> {
  // This saves a whole center from splitting a long prime twice.
  if scale == 1 {
    return List.filled(piece_count(factor, scale), Class.one(scale))
  }

  Power { base: prime, exponent } = factor
  if kind(prime) == :inert {
    return [Class.of_power(Gaussian.real(prime), exponent / 2, scale)]
  }

  z = two_squares.of(prime)
  copies_of_z: List<Int> = if kind(prime) == :ramified {
    [exponent]
  } else if exponent > 0 and divides_scale(factor, scale) {
    [0, exponent]
  } else {
    List.filled_by(exponent + 1, copies => copies)
  }

  copies_of_z.map(copies => mixture_class(z, copies, exponent, scale))
}

fn mixture_class(z: Gaussian, copies: Int, count: Int, scale: Scale) -> Class {
  Class.of_power(z, copies, scale).mul(Class.of_power(z.conjugate(), count - copies, scale), scale)
}

// The complex integers whose norm is one power of a prime. Each spoke is a product of such pieces.
import big { Nat, power }
import ./center { Scale }
import ./classes { Class }
import ./gaussian { Gaussian }
import ./naturals { modulo, nat }
import ./product { Power }
import ./two_squares { kind }

pub fn divides_scale(factor: Power, scale: Scale) -> Bool {
  modulo(nat(scale), factor.base).is_zero()
}

// Which pieces a power of a prime has. A block is a power of the prime's `seed`. Each piece is a
// product of `blocks` numbers, of which at least `fewest` are the block and the rest its conjugate.
pub type Recipe {
  block_exponent: Int where it >= 0,
  blocks: Int where it >= 0,
  fewest: Int where 0 <= it <= 1,
  pub readonly mixes_freely: Bool = false,  // Any mixture of the seed and its conjugate will do.
}

pub fn Recipe.of(factor: Power, scale: Scale) -> Recipe {
  exponent = factor.exponent
  match kind(factor.base) {
    // The conjugate would give the same piece, up to a right angle.
    :ramified => Recipe { block_exponent: exponent, blocks: 1, fewest: 1 }
    :inert => Recipe { block_exponent: exponent / 2, blocks: 1, fewest: 1 }
    // Any mixture is a multiple of the prime, and such a spoke never ends on the grid.
    :split if exponent > 0 and divides_scale(factor, scale) => Recipe {
      block_exponent: exponent,
      blocks: 1,
      fewest: 0,
    }
    :split => Recipe { block_exponent: 1, blocks: exponent, fewest: 0, mixes_freely: true }
  }
}

// A complex prime that divides this one.
pub fn seed(prime: Nat) -> Gaussian {
  if kind(prime) == :inert { Gaussian.real(prime) } else { two_squares.of(prime) }
}

pub fn piece_count(factor: Power, scale: Scale) -> Int {
  recipe = Recipe.of(factor, scale)
  recipe.blocks - recipe.fewest + 1
}

// Returns the complex integers whose norm is this power of a prime, with one of each four that are
// right angles apart.
pub fn pieces_of(factor: Power, scale: Scale) -> List<Gaussian> {
  require kind(factor.base) != :inert or factor.exponent % 2 == 0
  claim every piece in result { piece.norm() == power(factor.base.value(), factor.exponent) }

  Recipe { block_exponent, blocks, fewest, .. } = Recipe.of(factor, scale)
  proof product.power_of_product(factor.base.value(), factor.base.value(), factor.exponent / 2)
  proof big.exponents_add(factor.base.value(), factor.exponent / 2, factor.exponent / 2)
  mixtures(seed(factor.base).pow(block_exponent), blocks, fewest)
}

// Returns each product of `count` numbers, of which at least `fewest` are z and the rest are its
// conjugate.
fn mixtures(z: Gaussian, count: Size, fewest: Size) -> List<Gaussian> {
  claim every mixture in result { mixture.norm() == power(z.norm(), count) }

  var powers: List<Gaussian> = [Gaussian(1, 0)]
  for done in 0..count {
    invariant powers.size == done + 1
    invariant every k, item in powers { item.norm() == power(z.norm(), k) }

    powers.push(powers[done].mul(z))
  }

  var found = List<Gaussian>()
  for k in fewest..count + 1 {
    proof big.exponents_add(z.norm(), k, count - k)
    found.push(powers[k].mul(powers[count - k].conjugate()))
  }

  found
}

// The classes of the same pieces, which are found without multiplying them out.
pub fn piece_classes(factor: Power, scale: Scale) -> List<Class> {
  // This saves a whole center from splitting a long prime twice.
  count = piece_count(factor, scale)
  if scale == 1 { return List.filled(count, Class.one(scale)) }

  Recipe { block_exponent, blocks, fewest, .. } = Recipe.of(factor, scale)
  block = Class.of_power(seed(factor.base), block_exponent, scale)
  List.filled_by(count, at => mixture_class(block, fewest + at, blocks, scale))
}

fn mixture_class(z: Class, copies: Int, count: Int, scale: Scale) -> Class {
  z.pow(copies, scale).mul(z.conjugate(scale).pow(count - copies, scale), scale)
}

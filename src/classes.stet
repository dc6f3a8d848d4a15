// Complex integers modulo a center's scale.
//
// A spoke goes from a center to a point of its circle, in steps of 1 / scale. That makes it a whole
// point of a larger circle around the origin, and its class says whether it ends on the grid.
import big { Integer }
import ./center { Offset, Scale }
import ./gaussian { Gaussian }
import ./naturals { modulo_word }
import ./theory/congruence { are_congruent, congruent_in_turn, congruent_products }
import ./theory/divisors { divides }
import ./theory/points { Point }
import ./theory/spokes { lands }

pub data Class { x: Int, y: Int }

pub spec fn Class.point(self) -> Point { Point { x: @x, y: @y } }

pub spec fn Class.has(self, point: Point, scale: Int) -> Bool {
  are_congruent(@point(), point, scale)
}

fn Class.reduced(x: Int, y: Int, scale: Scale) -> Class {
  claim result.has(Point { x, y }, scale)

  Class { x: x.floor_mod(scale), y: y.floor_mod(scale) }
}

pub fn Class.of(z: Gaussian, scale: Scale) -> Class {
  claim result.has(z.point(), scale)

  if scale == 1 { return Class { x: 0, y: 0 } }  // This saves a whole center two long divisions.
  (x, y) = (remainder(z.x, scale), remainder(z.y, scale))
  Class.reduced(x, y, scale)
}

fn remainder(n: Integer, scale: Scale) -> Int {
  claim divides(scale, result - n.value())

  size = Int(modulo_word(n.magnitude, u64(scale)))
  if n.negative { -size } else { size }
}

pub fn Class.one(scale: Scale) -> Class { Class.reduced(1, 0, scale) }

// The classes of 1, i, -1 and -i, which turn a point by right angles.
pub fn units(scale: Scale) -> List<Class> {
  claim result.size == 4 and every at, unit in result { unit.has(points.units()[at], scale) }

  [
    Class.reduced(1, 0, scale),
    Class.reduced(0, 1, scale),
    Class.reduced(-1, 0, scale),
    Class.reduced(0, -1, scale),
  ]
}

// The class of the spokes that end on the grid.
pub fn Class.landing(offset: Offset) -> Class { Class.reduced(-offset.x, -offset.y, offset.scale) }

pub fn Class.lands(self, offset: Offset) -> Bool {
  claim result == lands(@point(), offset)

  (@x + offset.x) % offset.scale == 0 and (@y + offset.y) % offset.scale == 0
}

pub fn Class.conjugate(self, scale: Scale) -> Class { Class.reduced(@x, -@y, scale) }

pub fn Class.mul(self, other: Class, scale: Scale) -> Class {
  claim result.has(@point().times(other.point()), scale)

  Class.reduced(@x * other.x - @y * other.y, @x * other.y + @y * other.x, scale)
}

pub fn Class.of_power(z: Gaussian, exponent: Int, scale: Scale) -> Class {
  require exponent >= 0
  claim result.has(z.point().power(exponent), scale)

  base = Class.of(z, scale)
  class = base.pow(exponent, scale)
  proof congruence.congruent_powers(base.point(), z.point(), exponent, scale)
  proof congruent_in_turn(
    class.point(),
    base.point().power(exponent),
    z.point().power(exponent),
    scale,
  )
  class
}

pub fn Class.pow(self, exponent: Int, scale: Scale) -> Class {
  require exponent >= 0
  claim result.has(@point().power(exponent), scale)

  if exponent == 0 { return Class.reduced(1, 0, scale) }
  root = @pow(exponent / 2, scale)
  square = root.mul(root, scale)
  proof exponents_add(@point(), root, exponent / 2, root, exponent / 2, square, scale)
  if exponent % 2 == 0 { return square }
  odd_power = square.mul(self, scale)
  proof exponents_add(@point(), square, exponent - 1, self, 1, odd_power, scale)
  odd_power
}

proof fn exponents_add(
  z: Point,
  left: Class,
  a: Int,
  right: Class,
  b: Int,
  both: Class,
  scale: Int,
) {
  require a >= 0, b >= 0, left.has(z.power(a), scale), right.has(z.power(b), scale)
  require both.has(left.point().times(right.point()), scale)
  claim both.has(z.power(a + b), scale)

  congruence.powers_multiply(z, a, b)
  congruent_products(left.point(), z.power(a), right.point(), z.power(b), scale)
  congruent_in_turn(both.point(), left.point().times(right.point()), z.power(a + b), scale)
}

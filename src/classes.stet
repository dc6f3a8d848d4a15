// Complex integers modulo a center's scale.
//
// A spoke goes from a center to a point of its circle, in steps of 1 / scale. That makes it a whole
// point of a larger circle around the origin, and its class says whether it ends on the grid.
import big { Integer }
import ./center { Offset, Scale }
import ./gaussian { Gaussian }
import ./naturals { modulo_word }

pub data Class { x: Int, y: Int }

fn Class.reduced(x: Int, y: Int, scale: Scale) -> Class {
  Class { x: x.floor_mod(scale), y: y.floor_mod(scale) }
}

pub fn Class.of(z: Gaussian, scale: Scale) -> Class {
  if scale == 1 { return Class { x: 0, y: 0 } }  // This saves a whole center two long divisions.
  Class.reduced(remainder(z.x, scale), remainder(z.y, scale), scale)
}

fn remainder(n: Integer, scale: Scale) -> Int {
  size = Int(modulo_word(n.magnitude, u64(scale)))
  if n.negative { -size } else { size }
}

// The classes of 1, i, -1 and -i, which turn a point by right angles.
pub fn units(scale: Scale) -> List<Class> {
  [(1, 0), (0, 1), (-1, 0), (0, -1)].map(((x, y)) => Class.reduced(x, y, scale))
}

// The class of the spokes that end on the grid.
pub fn Class.landing(offset: Offset) -> Class { Class.reduced(-offset.x, -offset.y, offset.scale) }

pub fn Class.conjugate(self, scale: Scale) -> Class { Class.reduced(@x, -@y, scale) }

pub fn Class.mul(self, other: Class, scale: Scale) -> Class {
  Class.reduced(@x * other.x - @y * other.y, @x * other.y + @y * other.x, scale)
}

pub fn Class.pow(self, exponent: Int, scale: Scale) -> Class {
  require exponent >= 0

  if exponent == 0 { return Class.reduced(1, 0, scale) }
  root = @pow(exponent / 2, scale)
  square = root.mul(root, scale)
  if exponent % 2 == 0 { square } else { square.mul(self, scale) }
}

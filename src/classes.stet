// Complex integers modulo a center's scale.
//
// A spoke goes from a center to a point of its circle, in steps of 1 / scale. That makes it a whole
// point of a larger circle around the origin, and its class says whether it ends on the grid.
import big { Integer }
import ./center { Offset, Scale }
import ./gaussian { Gaussian }
import ./naturals { modulo_word }

pub data Class { x: Int, y: Int }

pub fn Class.of(z: Gaussian, scale: Scale) -> Class {
  Class { x: remainder(z.x, scale), y: remainder(z.y, scale) }
}

fn remainder(n: Integer, scale: Scale) -> Int {
  size = Int(modulo_word(n.magnitude, u64(scale)))
  (if n.negative { -size } else { size }).floor_mod(scale)
}

// The class of the spokes that end on the grid.
pub fn Class.landing(offset: Offset) -> Class {
  Class { x: (-offset.x).floor_mod(offset.scale), y: (-offset.y).floor_mod(offset.scale) }
}

pub fn Class.conjugate(self, scale: Scale) -> Class { Class { x: @x, y: (-@y).floor_mod(scale) } }

pub fn Class.mul(self, other: Class, scale: Scale) -> Class {
  Class {
    x: (@x * other.x - @y * other.y).floor_mod(scale),
    y: (@x * other.y + @y * other.x).floor_mod(scale),
  }
}

pub fn Class.pow(self, exponent: Int, scale: Scale) -> Class {
  require exponent >= 0

  if exponent == 0 { return Class { x: 1 % scale, y: 0 } }
  root = @pow(exponent / 2, scale)
  square = root.mul(root, scale)
  if exponent % 2 == 0 { square } else { square.mul(self, scale) }
}

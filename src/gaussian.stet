// Complex numbers with whole parts of any size, which are known as Gaussian integers. The number
// x + yi is also the point (x, y), and its norm x² + y² is the squared radius of the circle that
// it's on. Multiplying two of them multiplies their norms and adds their angles.
import big { Integer, Nat, power }
import ./theory/points { Point }

pub data Gaussian { x: Integer, y: Integer }

pub spec fn Gaussian.point(self) -> Point { Point { x: @x.value(), y: @y.value() } }

pub spec fn Gaussian.norm(self) -> Int { @x.value() * @x.value() + @y.value() * @y.value() }

pub fn Gaussian.new(x: Int, y: Int) -> Gaussian {
  claim result.norm() == x * x + y * y

  Gaussian { x: Integer.from_int(x), y: Integer.from_int(y) }
}

pub fn Gaussian.real(x: Nat) -> Gaussian {
  claim result.norm() == x.value() * x.value()

  Gaussian { x: x.to_integer(), y: Integer.from_int(0) }
}

pub fn Gaussian.conjugate(self) -> Gaussian {
  claim result.norm() == @norm()

  Gaussian { x: @x, y: @y.neg() }
}

pub fn Gaussian.mul(self, other: Gaussian) -> Gaussian {
  claim result.norm() == @norm() * other.norm()

  Gaussian { x: @x.mul(other.x).sub(@y.mul(other.y)), y: @x.mul(other.y).add(@y.mul(other.x)) }
}

pub fn Gaussian.pow(self, exponent: Int) -> Gaussian {
  require exponent >= 0
  claim result.norm() == power(@norm(), exponent)

  if exponent == 0 { return Gaussian(1, 0) }
  root = @pow(exponent / 2)
  square = root.mul(root)
  proof big.exponents_add(@norm(), exponent / 2, exponent / 2)
  if exponent % 2 == 0 { square } else { square.mul(self) }
}

// Turns the point by right angles until its angle is at least 0° and less than 90°.
pub fn Gaussian.in_first_quadrant(self) -> Gaussian {
  claim result.norm() == @norm()
  claim if @norm() != 0 { result.x.value() > 0 and result.y.value() >= 0 }

  if @y.is_zero() or (not @x.is_zero() and @x.negative == @y.negative) {
    Gaussian { x: @x.abs(), y: @y.abs() }
  } else {
    Gaussian { x: @y.abs(), y: @x.abs() }
  }
}

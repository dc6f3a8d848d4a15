// The center of a circle, whose coordinates may be fractions.
import big { Integer, Nat }
import ./gaussian { Gaussian }
import ./naturals { divide }

pub type Scale = Int where 1 <= it <= 1000

// The point (x / scale, y / scale) of a cell, in lowest terms.
pub data Offset { x: Int, y: Int, scale: Scale }
  where 0 <= x < scale and 0 <= y < scale and x.gcd(y).gcd(scale) == 1

// A center is the lower left corner of its cell, plus an offset. Circles are counted, swept and
// searched by the offset alone, so moving the center by whole steps can only move the points.
pub data Center { corner: Gaussian, offset: Offset }

pub const origin = Center { corner: Gaussian(0, 0), offset: Offset { x: 0, y: 0, scale: 1 } }

pub fn Offset.is_whole(self) -> Bool { @scale == 1 }

// Where the center lies in its cell once the whole grid is turned clockwise by a right angle.
pub fn Offset.turned_back(self) -> Offset {
  Offset { ..self, x: @y, y: if @x == 0 { 0 } else { @scale - @x } }
}

pub table Invalid  | message: Str {
  not_a_pair       | "a center is two whole numbers or fractions, such as -5/6,2"
  zero_denominator | "a center's denominator can't be 0"
  too_fine         | "a center's least common denominator can be at most 1,000"
}

// A whole number, plus a fraction below 1 that's in lowest terms.
type Coordinate { whole: Integer, top: Int, bottom: Scale }

pub fn Center.parse(text: Str) -> Center {
  (first, some(second)) = text.cut(',') else fail Invalid.not_a_pair
  (x, y) = (parse_coordinate(first), parse_coordinate(second))
  scale = Scale.of(x.bottom / x.bottom.gcd(y.bottom) * y.bottom) else fail Invalid.too_fine
  Center {
    corner: Gaussian { x: x.whole, y: y.whole },
    offset: Offset { x: x.top * (scale / x.bottom), y: y.top * (scale / y.bottom), scale },
  }
}

fn parse_coordinate(text: Str) -> Coordinate {
  (above, below) = text.cut('/')
  magnitude = parse_digits(above.strip_prefix("-") else above)
  numerator = Integer.from_sign_and_magnitude(above.starts_with("-"), magnitude)
  denominator = parse_digits(below else "1")
  division = numerator.div_rem_floor(denominator.to_integer()) else fail Invalid.zero_denominator
  shared = division.remainder.magnitude.gcd(denominator)
  Coordinate {
    whole: division.quotient,
    top: small_quotient(division.remainder.magnitude, shared),
    bottom: Scale.of(small_quotient(denominator, shared)) else fail Invalid.too_fine,
  }
}

fn parse_digits(text: Str) -> Nat {
  Nat.parse_decimal(text, max_digits: text.size) else fail Invalid.not_a_pair
}

fn small_quotient(n: Nat, divisor: Nat) -> Int {
  divide(n, divisor).quotient.to_integer().to_int() else fail Invalid.too_fine
}

pub Center is Shown {
  fn text(self) -> Text {
    Offset { x, y, scale } = @offset
    "{show_coordinate(@corner.x, x, scale)},{show_coordinate(@corner.y, y, scale)}"
  }
}

fn show_coordinate(whole: Integer, part: Int, scale: Scale) -> Text {
  if part == 0 { return "{whole}" }
  shared = part.gcd(scale)
  "{whole.mul_int(scale / shared).add_int(part / shared)}/{scale / shared}"
}

import big { Nat }
import math { tau }
import ./center { Center, Scale }
import ./gaussian { Gaussian }
import ./naturals { nat, subtract }

pub fn number(digits: Str) -> Nat { Nat.parse_decimal(digits) else panic("expected digits") }

pub fn mersenne(bits: Size) -> Nat { subtract(nat(1).shl(bits), nat(1)) }

// The center from which this spoke, in steps of 1 / scale, ends on the origin.
pub fn center_behind(spoke: Gaussian, scale: Scale) -> Center {
  Center.parse("{spoke.x.neg()}/{scale},{spoke.y.neg()}/{scale}")
}

// Small exponents, by their ranges.
pub type ZeroToTwo = Int where 0 <= it <= 2
pub type ZeroToThree = Int where 0 <= it <= 3
pub type ZeroToSeven = Int where 0 <= it <= 7
pub type OneToFour = Int where 1 <= it <= 4

pub fn is_prime_by_division(n: Int) -> Bool {
  if n < 2 { return false }
  for divisor in 2..=n.isqrt() {
    if n % divisor == 0 { return false }
  }

  true
}

// Carries go wrong at words that are all zeros or all ones, so those are generated often.
pub type Word = empty | full | plain(u64) | scrambled(u64)

pub fn to_words(choices: [Word]) -> List<u64> {
  choices.map(choice => match choice {
    :empty => u64(0)
    :full => u64.max_value()
    :plain(word) => word
    :scrambled(seed) => (seed +% 1) *% 0x9e37_79b9_7f4a_7c15
  })
}

// Tries every x, leftward over the top of the circle and then back under it.
pub fn points_by_search(squared_radius: Int) -> List<(Int, Int)> {
  radius = squared_radius.isqrt()
  var upper = List<(Int, Int)>()
  for x in reverse -radius..=radius {
    y = (squared_radius - x * x).isqrt()
    if x * x + y * y == squared_radius { upper.push((x, y)) }
  }

  upper + upper.reversed().filter(((_, y)) => y > 0).map(((x, y)) => (x, -y))
}

// A circle in small numbers. Its center is (x / scale, y / scale), which needn't be reduced.
pub data SmallCircle { top: Int, bottom: Int, x: Int, y: Int, scale: Int }

pub fn SmallCircle.squared_radius(self) -> Text { "{@top}/{@bottom}" }

pub fn SmallCircle.center(self) -> Text { "{@x}/{@scale},{@y}/{@scale}" }

// Tries every whole point of a square around the circle, and sorts those that are on it by angle.
pub fn SmallCircle.search(self) -> List<(Int, Int)> {
  reach = (@top / @bottom).isqrt() + 2
  var found = List<(Int, Int)>()
  for x in @x / @scale - reach..=@x / @scale + reach {
    for y in @y / @scale - reach..=@y / @scale + reach {
      (across, up) = (x * @scale - @x, y * @scale - @y)
      if (across * across + up * up) * @bottom == @top * @scale * @scale { found.push((x, y)) }
    }
  }

  found.sorted_by(((x, y)) => {
    angle = F64(y * @scale - @y).atan2(F64(x * @scale - @x))
    if angle < 0.0 { angle + tau } else { angle }
  })
}

// Few circles have any points, so a generated one is made to pass through a whole point.
pub data Through { x: Near, y: Near, scale: Int where 1 <= it <= 1000, point: (i8, i8) }
pub type Near = Int where -5000 <= it <= 5000

pub fn Through.circle(self) -> SmallCircle {
  across = (@x / @scale + @point.0) * @scale - @x
  up = (@y / @scale + @point.1) * @scale - @y
  SmallCircle {
    top: across * across + up * up,
    bottom: @scale * @scale,
    x: @x,
    y: @y,
    scale: @scale,
  }
}

// Every circle with a small numerator, around every center in a cell that has this scale.
pub fn small_circles(scale: Int) -> List<SmallCircle> {
  var all = List<SmallCircle>()
  for x in -scale..0 {
    for y in scale..2 * scale {
      for top in 0..=50 {
        for bottom in [2, scale * scale] { all.push(SmallCircle { top, bottom, x, y, scale }) }
      }
    }
  }

  all
}

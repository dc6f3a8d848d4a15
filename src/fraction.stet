// Squared radii that needn't be whole, such as 5^2 * 13 / 4.
import big { Nat }
import ./naturals { exact_quotient, is_one, nat }
import ./product { Power, product_of }

pub data Fraction { numerator: List<Power>, denominator: Nat } where not denominator.is_zero()

pub spec fn Fraction.top(self) -> Int { product_of(@numerator) }

pub spec fn Fraction.bottom(self) -> Int { @denominator.value() }

pub spec fn Fraction.equals(self, other: Fraction) -> Bool {
  @top() * other.bottom() == other.top() * @bottom()
}

pub spec fn Fraction.is_below(self, other: Fraction) -> Bool {
  @top() * other.bottom() < other.top() * @bottom()
}

// Multiplies the arguments together.
pub fn parse(arguments: [Text]) -> Fraction {
  var numerator = List<Power>(), denominator = nat(1)
  for argument in arguments {
    (above, below) = argument.cut('/')
    numerator.append(product.parse(above))
    if below is some(digits) { denominator = denominator.mul(product.parse_number(digits)) }
  }

  if denominator.is_zero() { fail product.Invalid.zero_denominator }
  Fraction { numerator, denominator }
}

// This factors nothing, so even a number that's too hard to factor cancels at once.
pub fn Fraction.in_lowest_terms(self) -> Fraction {
  claim result.equals(self)

  var reduced = Fraction { numerator: [], denominator: @denominator }
  for term in @numerator {
    var left = term.exponent
    while left > 0 { left -= reduced.multiply_by_some(term.base, left) }
  }

  Fraction { ..reduced, numerator: product.without_ones(reduced.numerator) }
}

// Multiplies by up to `most` copies of the base, for as long as each cancels as much as the first.
// Returns how many that was.
fn Fraction.multiply_by_some(edit self, base: Nat, most: Int) -> Int {
  require most > 0

  shared = base.gcd(@denominator)
  if is_one(shared) {
    @numerator.push(Power { base, exponent: most })
    return most
  }

  var copies = 0
  while copies < most and exact_quotient(@denominator, shared) is some(smaller) {
    @denominator = smaller
    copies += 1
  }

  rest = exact_quotient(base, shared) else panic("a common divisor leaves a remainder")
  @numerator.push(Power { base: rest, exponent: copies })
  copies
}

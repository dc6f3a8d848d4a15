// Squared radii that needn't be whole, such as 5^2 * 13 / 4.
import big { Nat, power }
import ./naturals { exact_quotient, is_one, nat }
import ./product { Power, product_of }

pub data Fraction { numerator: List<Power>, denominator: Nat } where not denominator.is_zero()

pub spec fn Fraction.top(self) -> Int { product_of(@numerator) }

pub spec fn Fraction.bottom(self) -> Int { @denominator.value() }

pub spec fn Fraction.equals(self, other: Fraction) -> Bool {
  @top() * other.bottom() == other.top() * @bottom()
}

pub spec fn Fraction.is_below(self, other: Fraction) -> Bool {
  @top() * other.bottom() < other.top() * @bottom()
}

// Multiplies the arguments together.
pub fn parse(arguments: [Text]) -> Fraction {
  var numerator = List<Power>(), denominator = nat(1)
  for argument in arguments {
    (above, below) = argument.cut('/')
    numerator.append(product.parse(above))
    if below is some(digits) { denominator = denominator.mul(product.parse_number(digits)) }
  }

  if denominator.is_zero() { fail product.Invalid.zero_denominator }
  Fraction { numerator, denominator }
}

// This factors nothing, so even a number that's too hard to factor cancels at once.
pub fn Fraction.in_lowest_terms(self) -> Fraction {
  claim result.equals(self)

  var reduced = Fraction { numerator: [], denominator: @denominator }
  for at, term in @numerator {
    // It equals the terms so far, over the whole denominator.
    invariant reduced.top() * @bottom() == product_of(@numerator[..at]) * reduced.bottom()

    spec before = reduced
    reduced.multiply_by(term)
    proof ratios_chain(product_of(@numerator[..at]), @bottom(), before, term.value(), reduced)
  }

  Fraction { ..reduced, numerator: product.without_ones(reduced.numerator) }
}

spec fn Fraction.is_multiple(self, of: Fraction, times: Int) -> Bool {
  @top() * of.bottom() == of.top() * times * @bottom()
}

proof fn ratios_chain(top: Int, bottom: Int, before: Fraction, times: Int, after: Fraction) {
  require before.top() * bottom == top * before.bottom(), after.is_multiple(before, times)
  claim after.top() * bottom == top * times * after.bottom()
}

fn Fraction.multiply_by(edit self, term: Power) {
  claim @is_multiple(old self, term.value())

  var done = 0
  while done < term.exponent {
    spec before = self
    copies = @multiply_by_some(term.base, term.exponent - done)
    proof ratios_chain(
      (old self).top() * power(term.base.value(), done),
      (old self).bottom(),
      before,
      power(term.base.value(), copies),
      self,
    )
    proof big.exponents_add(term.base.value(), done, copies)
    done += copies
  }
}

// Multiplies by up to `most` copies of the base, for as long as each cancels as much as the first.
// Returns how many that was.
fn Fraction.multiply_by_some(edit self, base: Nat, most: Int) -> Int {
  require most > 0
  claim 0 <= result <= most and @is_multiple(old self, power(base.value(), result))

  shared = base.gcd(@denominator)
  if is_one(shared) {
    @numerator.push(Power { base, exponent: most })
    return most
  }

  var copies = 0
  while copies < most and exact_quotient(@denominator, shared) is some(smaller) {
    invariant @bottom() * power(shared.value(), copies) == (old self).bottom()

    @denominator = smaller
    copies += 1
  }

  rest = exact_quotient(base, shared) else panic("a common divisor leaves a remainder")
  proof product.power_of_product(shared.value(), rest.value(), copies)
  @numerator.push(Power { base: rest, exponent: copies })
  copies
}

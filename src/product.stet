// Numbers that are written as products of powers, such as 5^2 * 13.
import big { Nat }
import ./naturals { is_one, nat }
import ./theory/divisors { divides, is_prime }

pub data Power { base: Nat, exponent: Int where it >= 0 }

pub spec fn Power.value(self) -> Int { big.power(@base.value(), @exponent) }

// The number that a product stands for, which may be far too long to work out.
pub spec fn product_of(powers: [Power]) -> Int {
  claim result >= 0
  claim (result == 0) == any power in powers { power.base.value() == 0 and power.exponent > 0 }

  last = powers.last() else return 1
  product_of(powers[..powers.size - 1]) * last.value()
}

// The bases are above 1 and in order, and none is repeated.
pub spec fn is_rising(powers: [Power]) -> Bool {
  every j, power in powers {
    power.base.value() > 1 and every i in 0..j { powers[i].base.value() < power.base.value() }
  }
}

pub proof fn power_of_one(exponent: Int) { claim big.power(1, exponent) == 1 }

pub proof fn power_of_product(a: Int, b: Int, exponent: Int) {
  claim big.power(a * b, exponent) == big.power(a, exponent) * big.power(b, exponent)
}

pub proof fn product_of_joined(left: [Power], right: [Power]) {
  claim product_of(left + right) == product_of(left) * product_of(right)
}

pub proof fn product_of_reversed(powers: [Power]) {
  decreases powers.size
  claim product_of(powers.reversed()) == product_of(powers)

  if powers.last() is some(last) {
    front = powers[..powers.size - 1]
    product_of_reversed(front)
    product_of_joined([last], front.reversed())
  }
}

pub proof fn product_around(powers: [Power], at: Int) {
  require 0 <= at < powers.size
  claim product_of(powers) == powers[at].value() * product_of(powers[..at] + powers[at + 1..])

  product_of_joined(powers[..at + 1], powers[at + 1..])
  product_of_joined(powers[..at], powers[at + 1..])
}

pub proof fn prime_divides_a_term(prime: Int, powers: [Power]) {
  require is_prime(prime)
  claim divides(prime, product_of(powers))
    == any power in powers { power.exponent > 0 and divides(prime, power.base.value()) }

  if powers.last() is some(last) {
    front = powers[..powers.size - 1]
    prime_divides_a_term(prime, front)
    divisors.prime_divides_power(prime, last.base.value(), last.exponent)
    divisors.prime_divides_a_factor(prime, product_of(front), last.value())
  }
}

pub Power is Shown {
  fn text(self) -> Text {
    if @exponent == 1 { "{@base}" } else { "{@base}^{@exponent}" }
  }
}

pub table Invalid  | message: Str {
  not_a_product    | "a squared radius is a whole number or a product, which may end in one / and a whole number, as in 325, 25/2 or 5^2*13/4"
  zero_denominator | "a denominator can't be 0"
  huge_exponent    | "an exponent is too large: each prime's has to be below 2^63"
}

pub fn parse(text: Str) -> List<Power> { text.split('*').map(term => parse_power(term)) }

fn parse_power(text: Str) -> Power {
  (base, exponent) = text.cut('^')
  Power {
    base: parse_number(base),
    exponent: parse_number(exponent else "1").to_integer().to_int() else fail Invalid.huge_exponent,
  }
}

pub fn parse_number(text: Str) -> Nat {
  Nat.parse_decimal(text.trim(), max_digits: text.size) else fail Invalid.not_a_product
}

pub fn show(powers: [Power]) -> Text {
  if powers.is_empty() { "1" } else { powers.map(power => power.text()).join(" * ") }
}

// Leaves out the terms that equal 1.
pub fn without_ones(powers: [Power]) -> List<Power> {
  claim product_of(result) == product_of(powers)
  claim every power in result { power.exponent > 0 and power.base.value() != 1 }

  var kept = List<Power>()
  for power in powers {
    proof power_of_one(power.exponent)
    if power.exponent > 0 and not is_one(power.base) { kept.push(power) }
  }

  kept
}

pub fn multiply_out(powers: [Power]) -> Nat {
  claim result.value() == product_of(powers)

  var total = nat(1)
  for power in powers { total = total.mul(power.base.pow(power.exponent)) }
  total
}

// Estimates how many bits a product has, without working it out. It's the logarithm to base 2, so
// a product of 0 has minus infinity.
pub fn bits_in(powers: [Power]) -> F64 {
  powers.sum(power => {
    // The bits below the top word make no difference.
    dropped = max(power.base.bit_length() - 64, 0)
    top = power.base.shr(dropped).to_u64() else panic("64 bits fit in a word")
    (F64(top).log2() + F64(dropped)) * F64(power.exponent)
  })
}

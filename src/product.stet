// Numbers that are written as products of powers, such as 5^2 * 13.
import big { Nat }
import ./naturals { nat }

pub data Power { base: Nat, exponent: Int where it >= 0 }

pub Power is Shown {
  fn text(self) -> Text {
    if @exponent == 1 { "{@base}" } else { "{@base}^{@exponent}" }
  }
}

pub table Invalid | message: Str {
  not_a_product   | "a squared radius is a whole number such as 325, or a product such as 5^2*13"
  huge_exponent   | "an exponent is too large: each prime's has to be below 2^63"
}

pub fn parse(text: Str) -> List<Power> { text.split('*').map(term => parse_power(term)) }

fn parse_power(text: Str) -> Power {
  (base, exponent) = text.cut('^')
  Power {
    base: parse_number(base),
    exponent: parse_number(exponent else "1").to_integer().to_int() else fail Invalid.huge_exponent,
  }
}

fn parse_number(text: Str) -> Nat {
  Nat.parse_decimal(text.trim(), max_digits: text.size) else fail Invalid.not_a_product
}

pub fn show(powers: [Power]) -> Text {
  if powers.is_empty() { "1" } else { powers.map(power => power.text()).join(" * ") }
}

pub fn multiply_out(powers: [Power]) -> Nat {
  var total = nat(1)
  for power in powers { total = total.mul(power.base.pow(power.exponent)) }
  total
}

// Estimates how many bits a product has, without working it out. If the bases are all above 1, the
// true number is from one to two times this, plus one.
pub fn rough_bit_length(powers: [Power]) -> i128 {
  var total = i128(0)
  for power in powers { total += i128(power.base.bit_length() - 1) * power.exponent }
  total
}

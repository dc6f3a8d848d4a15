import ./helpers { is_prime_by_division, mersenne }

fn factors(text: Str) -> List<Power> {
  var factoring = Factoring(product.parse(text))
  while not factoring.is_complete() { factoring.advance() }
  factoring.found
}

test "the factors are prime, in order, and multiply back to the number" (a: u32, b: u32) {
  (first, second) = (Int(a) + 2, Int(b) + 2)
  n = nat(first).pow(2).mul(nat(second))
  found = factors("{n}")
  expect product.multiply_out(found) == n
  for i, factor in found {
    expect is_prime_by_division(Int(factor.base.to_u64() else panic("it divides a u32")))
    expect i == 0 or is_less(found[i - 1].base, factor.base)
  }

  expect factors("{first}^2 * {second}") == found
}

test "terms that share primes are merged" {
  expect product.show(factors("65 * 10^3 * 5")) == "2^3 * 5^5 * 13"
  expect product.show(factors("65537 * 65537")) == "65537^2"
}

test "a long number whose primes are just past trial division is factored" {
  expected = primes.PrimeTable.below(75_000).list
    .filter(prime => prime > 65_536)
    .map(prime => Power { base: nat(prime), exponent: 1 })
  expect factors("{product.multiply_out(expected)}") == expected
}

test "a power of a large prime is recognized" {
  prime = mersenne(89)
  degree = each(2, 3, 10)
  expect product.show(factors("{prime.pow(degree)}")) == "{prime}^{degree}"
}

test "a prime that's given splits a term that would be too hard" {
  (p, q) = (mersenne(127), mersenne(521))
  expect product.show(factors("{p.mul(q)} * {p}")) == "{p}^2 * {q}"
}

test "a prime that's found in a longer term splits a shorter one that would be too hard" {
  (p, q) = (mersenne(107), mersenne(127))
  expect product.show(factors("{p.mul(q)} * {q.mul(nat(65537).pow(10))}"))
    == "65537^10 * {p} * {q}^2"
}

test "an exponent that overflows is refused" {
  expect factors(each("25^9223372036854775807", "5^9223372036854775807 * 5")) fails :huge_exponent
}

test "a large prime that's given twice is found once" {
  prime = mersenne(89)
  expect product.show(factors("{prime}^2 * 65537 * {prime}^3")) == "65537 * {prime}^5"
}

test "a term that's beyond rho is split by the curves, and both parts keep its exponent" {
  (p, q) = (nat(1_000_000_000_000_037), mersenne(61))
  expect product.show(factors("{p.mul(q)}^3")) == "{p}^3 * {q}^3"
}

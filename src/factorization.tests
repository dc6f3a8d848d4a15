import ./helpers { is_prime_by_division, mersenne, points_by_search }
import ./naturals { subtract }

fn factorize(text: Str) -> Factorization { Factorization.of(product.parse(text)) }

fn ways_of(text: Str) -> Nat {
  match factorize(text) {
    :zero => nat(1)
    :stopped(_, _) => nat(0)
    :complete(factors) => count_ways(factors)
  }
}

test "the count matches a search" {
  for n in 0..1500 { expect ways_of("{n}") == nat(points_by_search(n).size) }
}

test "the prime that's named is 4k + 3, and divides the number an odd number of times" {
  for n in 1..1500 {
    :stopped(factor, _) = factorize("{n}") else continue
    prime = Int(factor.base.limbs[0])
    expect is_prime_by_division(prime) and prime % 4 == 3 and factor.exponent % 2 == 1
    expect n % prime.pow(factor.exponent) == 0 and n % prime.pow(factor.exponent + 1) != 0
  }
}

test "odd powers in different terms pair up" {
  expect ways_of(each("3*3*5", "21*7*15", "65539*5*65539")) == nat(8)
  expect ways_of("65539 * {65539 * 65537}") == nat(8)
  expect ways_of("{65539 * 65543} * {65543 * 65551} * {65551 * 65539}") == nat(4)
}

test "a prime is named without factoring the rest" {
  hard = mersenne(521).mul(mersenne(607))
  prime = each(nat(7), nat(65539))
  terms = product.parse("{hard.mul(prime)}")
  expect Factorization.of(terms) == :stopped(Power { base: prime, exponent: 1 }, terms)
}

test "a prime is named although a shorter term is too hard to factor" {
  (hard, easy) = (mersenne(107).mul(mersenne(127)), mersenne(521).mul(nat(65539)))
  expect factorize("{hard} * {easy}") is :stopped(factor, _) and factor.text() == "65539"
}

// Primes 4k + 3, by the method that it takes to find them.
table Obstacle | prime: Int {
  by_division  | 65_519
  by_short_rho | 65_539
  by_long_rho  | 1_000_000_007
  by_curves    | 1_000_000_000_039
}

type Place = Int where 0 <= it < 3

test "a prime that can be found is named, however N is cut into terms" (
  obstacle: Obstacle,
  places: [Place; 3],
) {
  // All of their primes are 4k + 1. No method here could split the first, and the second is longer.
  hard = nat(10).pow(30).add(nat(57)).mul(nat(10).pow(30).add(nat(469)))
  padding = subtract(nat(1).shl(255), nat(19))

  var terms = List.filled(3, Power { base: nat(1), exponent: 1 })
  for at, piece in [nat(obstacle.prime), hard, padding] {
    edit term = terms[places[at]]
    term.base = term.base.mul(piece)
  }

  expect Factorization.of(terms) is :stopped(factor, _) and factor.text() == "{obstacle.prime}"
}

test "zeros, ones and huge exponents" {
  expect factorize("3*0") == :zero
  expect factorize("1^9*3^0*0^0") == :complete([])
  expect ways_of("5^9223372036854775807") == nat(1).shl(65)
}

test "of several small primes that rule points out, the smallest is named" {
  expect factorize("65519 * 11^3 * 3^2 * 65539") is :stopped(factor, _) and factor.text() == "11^3"
}

test "a large prime's exponent counts its copies in terms that aren't factored" {
  (prime, hard) = (mersenne(89), mersenne(521).mul(mersenne(607)))
  expect factorize("{hard.mul(prime)}^2 * {prime}") is :stopped(factor, _)
    and factor == Power { base: prime, exponent: 3 }
}

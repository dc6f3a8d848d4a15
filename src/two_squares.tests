import ./helpers { number }
import ./naturals { subtract }

test "small primes split just as a search says" {
  for prime in primes.small_primes.list[..1000] {
    var expected: Gaussian? = none
    for y in 1..=(prime / 2).isqrt() {
      x = (prime - y * y).isqrt()
      if x * x + y * y == prime { expected = Gaussian(x, y) }
    }

    expect (kind(nat(prime)) == :inert) == (expected is none)
    if expected is some(point) { expect of(nat(prime)) == point }
  }
}

test "a prime of several words splits" {
  point = of(subtract(nat(1).shl(255), nat(19)))
  expect point.x.magnitude == number("230614434303103947632580767254119327050")
  expect point.y.magnitude == number("68651491678749784955913861047835464643")
}

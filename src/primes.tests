import ./helpers { is_prime_by_division, mersenne, number }

test "the sieve and the prime test agree with trial division" {
  for n, is_unmarked in sieve(12_000) {
    expect is_unmarked == is_prime_by_division(n)
    expect is_prime(nat(n)) == is_unmarked
  }

  expect small_primes.list.size == 6542
}

// These are the starts of A001262 and A217719 in the OEIS.
test "each half of the test is fooled by just the published pseudoprimes" {
  var fool_fermat = List<Int>(), fool_lucas = List<Int>()
  for n in 3..12_000 by 2 {
    if is_prime_by_division(n) { continue }
    if passes_fermat_test(nat(n)) { fool_fermat.push(n) }
    if passes_lucas_test(nat(n)) { fool_lucas.push(n) }
  }

  expect fool_fermat == [2047, 3277, 4033, 4681, 8321]
  expect fool_lucas == [989, 3239, 5777, 10877]
}

test "large composites that pass the Fermat test are refused" {
  n = each(nat(1093 * 1093), nat(3825123056546413051), number("3317044064679887385961981"))
  expect passes_fermat_test(n) and not is_prime(n)
}

test "the Mersenne primes are recognized" {
  exponents = PrimeTable.below(620).list.filter(bits => is_prime(mersenne(bits)))
  expect exponents == [2, 3, 5, 7, 13, 17, 19, 31, 61, 89, 107, 127, 521, 607]
}

import ./helpers { Word, is_prime_by_division, mersenne, number, to_words }

test "the sieve and the prime test agree with trial division" {
  for n, is_unmarked in sieve(12_000) {
    expect is_unmarked == is_prime_by_division(n)
    expect is_prime(nat(n)) == is_unmarked
  }

  expect small_primes.list.size == 6542
}

// These are the starts of A001262 and A217719 in the OEIS.
test "each half of the test is fooled by just the published pseudoprimes" {
  var fool_fermat = List<Int>(), fool_lucas = List<Int>()
  for n in 3..12_000 by 2 {
    if is_prime_by_division(n) { continue }
    if passes_fermat_test(nat(n)) { fool_fermat.push(n) }
    if passes_lucas_test(nat(n)) { fool_lucas.push(n) }
  }

  expect fool_fermat == [2047, 3277, 4033, 4681, 8321]
  expect fool_lucas == [989, 3239, 5777, 10877]
}

test "large composites that pass the Fermat test are refused" {
  n = each(nat(1093 * 1093), nat(3825123056546413051), number("3317044064679887385961981"))
  expect passes_fermat_test(n) and not is_prime(n)
}

test "the Mersenne primes are recognized" {
  exponents = PrimeTable.below(620).list.filter(bits => is_prime(mersenne(bits)))
  expect exponents == [2, 3, 5, 7, 13, 17, 19, 31, 61, 89, 107, 127, 521, 607]
}

// The Miller-Rabin test with these bases is known to be exact below 2^64. This version shares no
// code with `is_prime`.
fn is_prime_word(n: u64) -> Bool {
  bases: List<u64> = [2, 3, 5, 7, 11, 13, 17, 19, 23, 29, 31, 37]
  if n < 2 or bases.any(base => n % base == 0) { return bases.has(n) }
  bases.all(base => {
    var exponent = n - 1
    while exponent % 2 == 0 {
      exponent /= 2
      if word_power(base, exponent, n) == n - 1 { return true }
    }

    word_power(base, exponent, n) == 1
  })
}

fn word_power(base: u64, exponent: u64, modulus: u64) -> u64 {
  if exponent == 0 { return 1 }
  root = word_power(base, exponent / 2, modulus)
  square = word_product(root, root, modulus)
  if exponent % 2 == 0 { square } else { word_product(square, base, modulus) }
}

fn word_product(a: u64, b: u64, modulus: u64) -> u64 { a.mul_high(b).div_wide(a *% b, modulus).1 }

// The claims on `smallest` suppose this, as `test_is_exact_on_words`.
test "the prime test is exact on words of every length" (word: Word, shift: u8) {
  top = to_words([word])[0] >> (shift % 64)
  for offset in 0..=min(top, 100) {
    expect is_prime(Nat.from_u64(top - offset)) == is_prime_word(top - offset)
  }
}

// For a prime p above 5, (4^p + 1) / 5 is always such a composite.
test "composites of many lengths that pass the Fermat test are refused" {
  for p in PrimeTable.below(200).list[3..] {
    n = naturals.divide(nat(4).pow(p).add(nat(1)), nat(5)).quotient
    expect passes_fermat_test(n) and not is_prime(n)
  }
}

// These are (2^p + 1) / 3, for p in A000978. They give the Lucas ladder many steps.
test "the Wagstaff primes are recognized" {
  exponents = PrimeTable.below(400).list[1..].filter(p => {
    is_prime(naturals.divide(nat(2).pow(p).add(nat(1)), nat(3)).quotient)
  })

  expect exponents
    == [3, 5, 7, 11, 13, 17, 19, 23, 31, 43, 61, 79, 101, 127, 167, 191, 199, 313, 347]
}

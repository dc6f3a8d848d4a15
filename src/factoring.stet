// Finds a number's prime factors in rounds, so that a caller can stop once it knows enough.
import big { Nat }
import ./ecm
import ./naturals { divide, exact_root, is_less, modulo_word, nat }
import ./primes
import ./product { Power }
import ./rho

// Rho is the quicker method for factors of up to about ten digits.
const longest_rho_lap = 1 << 16

// The number is the product of `exponents` and `remaining`. Between rounds, no prime in the former
// divides anything in the latter, so the exponents are final.
pub type Factoring { exponents: Map<Nat, Int>, remaining: List<Power> }

// Does the first round, which finds all the small primes.
pub fn Factoring.new(terms: [Power]) -> Factoring {
  require terms.all(term => term.base.bit_length() > 1 and term.exponent > 0)

  var factoring = Factoring { exponents: Map(), remaining: terms }
  for prime in primes.small_primes {
    if factoring.is_complete() { break }
    if factoring.remaining.any(term => modulo_word(term.base, u64(prime)) == 0) {
      factoring.extract(nat(prime))
    }
  }

  factoring
}

pub fn Factoring.is_complete(self) -> Bool { @remaining.is_empty() }

// The primes that have been found so far, in order, each with its exponent in the whole number.
pub fn Factoring.found(self) -> List<Power> {
  var factors = @exponents.map((base, exponent) => Power { base, exponent })
  factors.sort_with((a, b) => is_less(a.base, b.base))
  factors
}

// Takes out the terms that are prime. If there are none, it splits the shortest term.
pub fn Factoring.advance(edit self) {
  require not @is_complete()

  prime_terms = @remaining.filter(term => primes.is_prime(term.base))
  for term in prime_terms { @extract(term.base) }
  if prime_terms.is_empty() {
    shortest = @remaining.find_min_by(term => term.base.bit_length()) else panic("a term remains")
    composite = @remaining.swap_remove(shortest)
    for base in split_composite(composite.base) { @remaining.push(Power { ..composite, base }) }
  }
}

// Moves every copy of a prime from `remaining` to `exponents`.
fn Factoring.extract(edit self, prime: Nat) {
  edit exponent = @exponents.get_or_insert(prime, 0)
  for edit term in @remaining {
    copies = divide_out(edit term.base, prime)
    exponent =
      Int.of(i128(copies) * term.exponent + exponent) else fail product.Invalid.huge_exponent
  }

  @remaining.retain(term => term.base.bit_length() > 1)
}

// Divides n by the prime for as long as that's exact, and returns how many times it did.
fn divide_out(edit n: Nat, prime: Nat) -> Int {
  claim (old n).value() == n.value() * big.power(prime.value(), result)
  claim n.value() % prime.value() != 0

  var copies = 0
  loop {
    division = divide(n, prime)
    if not division.remainder.is_zero() { return copies }
    n = division.quotient
    copies += 1
  }
}

// Writes a composite that has no small primes as a product of smaller numbers.
fn split_composite(n: Nat) -> List<Nat> {
  if rho.find_divisor(n, longest_rho_lap) is some(small) {
    return [small, divide(n, small).quotient]
  }

  // The curves would take as long over p² as over a product of two such primes.
  for degree in primes.small_primes {
    if degree * primes.small_prime_bits > n.bit_length() { break }
    if exact_root(n, degree) is some(root) { return List.filled(degree, root) }
  }

  divisor = ecm.find_divisor(n)
  [divisor, divide(n, divisor).quotient]
}

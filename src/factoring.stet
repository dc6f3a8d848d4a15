// Finds a number's prime factors in rounds, so that a caller can stop once it knows enough.
part proofs/factoring

import big { Nat, power }
import ./ecm
import ./naturals { divide, exact_root, is_less, is_one, modulo_word, nat }
import ./primes
import ./product { Power, product_of }
import ./rho

// Rho is the quicker method for factors of up to about ten digits.
const longest_rho_lap = 1 << 16

// Between rounds, no prime that's been found divides a remaining term, so the exponents are final.
pub type Factoring {
  pub readonly found: List<Power>,  // The primes that have been found so far, in order.
  remaining: List<Power>,
}
  // No factor is ever lost or gained.
  claim every method {
    if succeeds { @number() == (old self).number() }
  }

// The number that's being factored.
pub spec fn Factoring.number(self) -> Int { product_of(@found) * product_of(@remaining) }

// Does the first round, which finds all the small primes.
pub fn Factoring.new(terms: [Power]) -> Factoring {
  require terms.all(term => term.base.bit_length() > 1 and term.exponent > 0)
  claim if succeeds { result.number() == product_of(terms) }

  var factoring = Factoring { found: [], remaining: terms }
  for prime in primes.small_primes {
    invariant factoring.number() == product_of(terms)

    if factoring.is_complete() { break }
    if factoring.remaining.any(term => modulo_word(term.base, u64(prime)) == 0) {
      factoring.extract(nat(prime))
    }
  }

  factoring
}

pub fn Factoring.is_complete(self) -> Bool { @remaining.is_empty() }

// Takes out the terms that are prime. If there are none, it splits the shortest term.
pub fn Factoring.advance(edit self) {
  require not @is_complete()

  prime_terms = @remaining.filter(term => primes.is_prime(term.base))
  for term in prime_terms { @extract(term.base) }
  if prime_terms.is_empty() {
    shortest = @remaining.find_min_by(term => term.base.bit_length()) else panic("a term remains")
    proof product_without(@remaining, shortest)
    parts = split_composite(@remaining.swap_remove(shortest))
    proof product.product_of_joined(@remaining, parts)
    @remaining.append(parts)
  }
}

// Moves every copy of a prime from `remaining` to `found`.
fn Factoring.extract(edit self, prime: Nat) {
  var exponent = 0, quotients = List<Power>()
  for at, term in @remaining {
    invariant exponent >= 0
    invariant product_of(@remaining[..at]) == power(prime.value(), exponent) * product_of(quotients)

    var base = copy term.base
    copies = divide_out(edit base, prime)
    proof power_of_multiple(base.value(), prime.value(), copies, term.exponent)
    proof big.exponents_add(prime.value(), copies * term.exponent, exponent)
    exponent =
      Int.of(i128(copies) * term.exponent + exponent) else fail product.Invalid.huge_exponent
    proof product.power_of_one(term.exponent)
    if not is_one(base) { quotients.push(Power { ..term, base }) }
  }

  if exponent == 0 { return }  // An equal term has been taken out already.
  place = @found.partition_point(factor => is_less(factor.base, prime))
  @found.insert(place, Power { base: prime, exponent })
  @remaining = quotients
  proof product.product_around(@found, place)
  prove @found[..place] + @found[place + 1..] == old @found
}

// Divides n by the prime for as long as that's exact, and returns how many times it did.
fn divide_out(edit n: Nat, prime: Nat) -> Int {
  claim result >= 0 and (old n).value() == n.value() * big.power(prime.value(), result)
  claim n.value() % prime.value() != 0

  var copies = 0
  loop {
    division = divide(n, prime)
    if not division.remainder.is_zero() { return copies }
    n = division.quotient
    copies += 1
  }
}

// Writes a composite that has no small primes as a product of smaller numbers.
fn split_composite(term: Power) -> List<Power> {
  claim product_of(result) == term.value()

  n = term.base
  if rho.find_divisor(n, longest_rho_lap) is some(small) { return split_at(term, small) }

  // The curves would take as long over p² as over a product of two such primes.
  for degree in primes.small_primes {
    if degree * primes.small_prime_bits > n.bit_length() { break }
    root = exact_root(n, degree) else continue
    proof power_of_multiple(1, root.value(), degree, term.exponent)
    roots = List.filled(degree, Power { ..term, base: root })
    proof product_of_copies(roots, roots[0])
    return roots
  }

  split_at(term, ecm.find_divisor(n))
}

// The searches for a divisor aren't proved, so what they find is checked here.
fn split_at(term: Power, divisor: Nat) -> List<Power> {
  claim product_of(result) == term.value()

  division = divide(term.base, divisor)
  if not division.remainder.is_zero() { panic("a divisor that was found leaves a remainder") }
  proof power_of_multiple(division.quotient.value(), divisor.value(), 1, term.exponent)
  [Power { ..term, base: divisor }, Power { ..term, base: division.quotient }]
}

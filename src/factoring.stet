// Finds a number's prime factors in rounds, so that a caller can stop once it knows enough.
part proofs/factoring

import big { Nat, power }
import ./ecm
import ./naturals { divide, exact_root, is_less, is_one, modulo, modulo_word, nat }
import ./primes
import ./product { Power, is_rising, product_of }
import ./rho
import ./theory/divisors { divides, exponent_in, is_prime }

// Rho is the quicker method for factors of up to about ten digits.
const longest_rho_lap = 1 << 16

pub type Factoring {
  pub readonly found: List<Power>,  // The primes that have been found so far, in order.
  remaining: List<Power>,
}
  claim is_rising(@found)
  claim every factor in @found { factor.exponent > 0 and primes.seems_prime(factor.base) }
  // A prime that's been found divides no other term, so its exponent is final.
  claim every factor in @found { divides_none(factor.base, @remaining) }
  claim every factor in @found {
    every other in @found {
      other.base.value() == factor.base.value()
        or not divides(factor.base.value(), other.base.value())
    }
  }
  // No factor is ever lost or gained.
  claim every method {
    if succeeds { @number() == (old self).number() }
  }

// The number that's being factored.
pub spec fn Factoring.number(self) -> Int { product_of(@found) * product_of(@remaining) }

spec fn divides_none(base: Nat, terms: [Power]) -> Bool {
  every term in terms { not divides(base.value(), term.base.value()) }
}

// A factor that's been found has its exponent in the whole number, however much is left to factor.
pub proof fn Factoring.exponent_is_final(self, factor: Power) {
  require @number() > 0, @found.has(factor)
  claim divides(factor.value(), @number())
  claim if is_prime(factor.base.value()) {
    exponent_in(@number(), factor.base.value()) == factor.exponent
  }

  if @found.find(factor) is some(at) {
    others = @found[..at] + @found[at + 1..]
    product.product_around(@found, at)
    product.product_of_joined(others, @remaining)
    if is_prime(factor.base.value()) {
      prove divides_none(factor.base, others)
      product.prime_divides_a_term(factor.base.value(), others + @remaining)
      divisors.exponent_is_unique(
        factor.base.value(),
        factor.exponent,
        product_of(others + @remaining),
      )
    }
  }
}

// Does the first round, which finds all the small primes.
pub fn Factoring.new(terms: [Power]) -> Factoring {
  require terms.all(term => term.base.bit_length() > 1 and term.exponent > 0)
  claim if succeeds { result.number() == product_of(terms) }

  var factoring = Factoring { found: [], remaining: terms }
  for prime in primes.small_primes.list {
    if factoring.is_complete() { break }
    if factoring.remaining.any(term => modulo_word(term.base, u64(prime)) == 0) {
      factoring.extract(nat(prime))
    }
  }

  factoring
}

pub fn Factoring.is_complete(self) -> Bool { @remaining.is_empty() }

// Takes out the terms that are prime. If there are none, it splits the shortest term.
pub fn Factoring.advance(edit self) {
  require not @is_complete()

  prime_terms = @remaining.filter(term => primes.is_prime(term.base))
  for term in prime_terms { @extract(term.base) }
  if prime_terms.is_empty() {
    shortest = @remaining.find_min_by(term => term.base.bit_length()) else panic("a term remains")
    proof product_without(@remaining, shortest)
    composite = @remaining.swap_remove(shortest)
    parts = split_composite(composite)
    prove every factor in @found { divides_none(factor.base, parts) } by {
      split_has_no_new_divisor(factor.base, composite, parts)
    }

    proof product.product_of_joined(@remaining, parts)
    @remaining.append(parts)
  }
}

// Moves every copy of a prime from `remaining` to `found`.
fn Factoring.extract(edit self, prime: Nat) {
  require is_less(nat(1), prime)
  proved require primes.seems_prime(prime)

  var exponent = 0, quotients = List<Power>()
  for at, term in @remaining {
    invariant every factor in @found {
      exponent == 0 or not divides(factor.base.value(), prime.value())
    }

    invariant product_of(@remaining[..at]) == power(prime.value(), exponent) * product_of(quotients)

    var base = copy term.base
    copies = divide_out(edit base, prime)
    proof parts_have_no_new_divisors(@found, base.value(), prime.value(), copies)
    proof power_of_multiple(base.value(), prime.value(), copies, term.exponent)
    proof big.exponents_add(prime.value(), copies * term.exponent, exponent)
    exponent =
      Int.of(i128(copies) * term.exponent + exponent) else fail product.Invalid.huge_exponent
    proof product.power_of_one(term.exponent)
    if not is_one(base) { quotients.push(Power { ..term, base }) }
  }

  if exponent == 0 { return }  // An equal term has been taken out already.
  place = @found.partition_point(factor => is_less(factor.base, prime))
  if @found[place..].any(larger => modulo(larger.base, prime).is_zero()) {
    panic("a composite passed the prime test")
  }

  prove divides_none(prime, @found[place..])
  prove every factor in @found[..place] { factor.base.value() < prime.value() }
  prove divides_none(prime, @found[..place])
  prove every factor in @found[place..] { factor.base.value() > prime.value() }
  @found.insert(place, Power { base: prime, exponent })
  @remaining = quotients
  proof product.product_around(@found, place)
  prove @found[..place] + @found[place + 1..] == old @found
}

// Divides n by the prime for as long as that's exact, and returns how many times it did.
fn divide_out(edit n: Nat, prime: Nat) -> Int {
  claim result >= 0 and (old n).value() == n.value() * big.power(prime.value(), result)
  claim n.value() % prime.value() != 0

  var copies = 0
  loop {
    division = divide(n, prime)
    if not division.remainder.is_zero() { return copies }
    n = division.quotient
    copies += 1
  }
}

spec fn is_split_of(term: Power, parts: [Power]) -> Bool {
  product_of(parts) == term.value() and every part in parts {
    part.base.value() == term.base.value() or divides(part.base.value(), term.base.value())
  }
}

// Writes a composite that has no small primes as a product of smaller numbers.
fn split_composite(term: Power) -> List<Power> {
  claim is_split_of(term, result)

  n = term.base
  if rho.find_divisor(n, longest_rho_lap) is some(small) { return split_at(term, small) }

  // The curves would take as long over p² as over a product of two such primes.
  for degree in primes.small_primes.list {
    if degree * primes.small_prime_bits > n.bit_length() { break }
    if split_into_roots(term, degree) is some(roots) { return roots }
  }

  split_at(term, ecm.find_divisor(n))
}

fn split_into_roots(term: Power, degree: Size) -> List<Power>? {
  claim if result is some(parts) { is_split_of(term, parts) }

  root = Power { ..term, base: try exact_root(term.base, degree) }
  roots = List.filled(degree, root)
  proof roots_are_a_split(term, roots)
  roots
}

// The searches for a divisor aren't proved, so what they find is checked here.
fn split_at(term: Power, divisor: Nat) -> List<Power> {
  claim is_split_of(term, result)

  division = divide(term.base, divisor)
  if not division.remainder.is_zero() { panic("a divisor that was found leaves a remainder") }
  proof power_of_multiple(division.quotient.value(), divisor.value(), 1, term.exponent)
  [Power { ..term, base: divisor }, Power { ..term, base: division.quotient }]
}

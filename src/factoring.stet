// Finds a number's prime factors in rounds, so that a caller can stop once it knows enough.
part proofs/factoring

import big { Nat, power }
import ./ecm
import ./naturals { divide, is_less, is_one, modulo, modulo_word, nat }
import ./primes
import ./product { Power, is_rising, product_of }
import ./rho
import ./roots { exact_root }
import ./theory/divisors { divides, exponent_in, is_prime }

// Rho is the quicker method for factors of up to about ten digits.
const longest_rho_lap = 1 << 16

// The attempts that are made on a term, in order.
type Attempt =
  // A root and a short run of rho, and then the prime test. So any later attempt is on a composite.
  | opening
  | long_rho
  | curves(round: Int)

fn Attempt.next(self) -> Attempt {
  match self {
    :opening => :long_rho
    :long_rho => :curves(0)
    :curves(round) => :curves(round + 1)
  }
}

// How many attempts a term has had, once this one is over.
fn Attempt.ordinal(self) -> Int {
  match self {
    :opening => 1
    :long_rho => 2
    :curves(round) => 3 + round
  }
}

// A term that's still to be factored, and the attempt that's due on it.
type Pending { term: Power, attempt: Attempt = :opening }

// A term's time, up to the end of its next attempt, is roughly the square of this: arithmetic slows
// as the square of the length, and each attempt is longer than the last.
fn Pending.effort(self) -> Int { @attempt.ordinal() * @term.base.bit_length() }

spec fn terms_of(list: [Pending]) -> List<Power> { list.map(pending => pending.term) }

pub type Factoring {
  pub readonly found: List<Power>,  // The primes that have been found so far, in order.
  remaining: List<Pending>,
}
  claim is_rising(@found)
  claim every factor in @found { factor.exponent > 0 and primes.seems_prime(factor.base) }
  // A prime that's been found divides no other term, so its exponent is final.
  claim every factor in @found {
    every pending in @remaining { not divides(factor.base.value(), pending.term.base.value()) }
  }
  claim every factor in @found {
    every other in @found {
      other.base.value() == factor.base.value()
        or not divides(factor.base.value(), other.base.value())
    }
  }
  // No factor is ever lost or gained.
  claim every method {
    if succeeds { @number() == (old self).number() }
  }

// The number that's being factored.
pub spec fn Factoring.number(self) -> Int { product_of(@found) * product_of(terms_of(@remaining)) }

spec fn divides_none(base: Nat, terms: [Power]) -> Bool {
  every term in terms { not divides(base.value(), term.base.value()) }
}

// A factor that's been found has its exponent in the whole number, however much is left to factor.
pub proof fn Factoring.exponent_is_final(self, factor: Power) {
  require @number() > 0, @found.has(factor)
  claim divides(factor.value(), @number())
  claim if is_prime(factor.base.value()) {
    exponent_in(@number(), factor.base.value()) == factor.exponent
  }

  if @found.find(factor) is some(at) {
    others = @found[..at] + @found[at + 1..]
    product.product_around(@found, at)
    product.product_of_joined(others, terms_of(@remaining))
    if is_prime(factor.base.value()) {
      prove divides_none(factor.base, others)
      product.prime_divides_a_term(factor.base.value(), others + terms_of(@remaining))
      divisors.exponent_is_unique(
        factor.base.value(),
        factor.exponent,
        product_of(others + terms_of(@remaining)),
      )
    }
  }
}

// Does the first round, which finds all the small primes.
pub fn Factoring.new(terms: [Power]) -> Factoring {
  require terms.all(term => term.base.bit_length() > 1 and term.exponent > 0)
  claim if succeeds { result.number() == product_of(terms) }

  var factoring = Factoring { found: [], remaining: terms.map(term => Pending { term }) }
  for prime in primes.small_primes.list {
    if factoring.is_complete() { break }
    if factoring.remaining.any(pending => modulo_word(pending.term.base, u64(prime)) == 0) {
      factoring.extract(nat(prime))
    }
  }

  factoring
}

pub fn Factoring.is_complete(self) -> Bool { @remaining.is_empty() }

// Makes one attempt, on the term with the least effort. So a term that's too hard can't hold up the
// others, whose primes may split it or make it needless.
pub fn Factoring.advance(edit self) {
  require not @is_complete()

  next = @remaining.find_min_by(pending => pending.effort()) else panic("a term remains")
  Pending { term, attempt } = @remaining[next]
  if try_to_split(term, attempt) is some(parts) {
    @replace(next, parts)
  } else if attempt == :opening and primes.is_prime(term.base) {
    @extract(term.base)
  } else {
    @remaining[next].attempt = attempt.next()
  }
}

// Puts a term's parts in its place.
fn Factoring.replace(edit self, at: Size, parts: [Power]) {
  proved require at < @remaining.size, is_split_of(@remaining[at].term, parts)

  proof product_without(terms_of(@remaining), at)
  composite = @remaining.swap_remove(at).term
  prove terms_of(@remaining) == terms_of(old @remaining).swap_removed(at)
  prove every factor in @found { divides_none(factor.base, parts) } by {
    split_has_no_new_divisor(factor.base, composite, parts)
  }

  proof product.product_of_joined(terms_of(@remaining), parts)
  spec others = terms_of(@remaining)
  @remaining.append(parts.map(term => Pending { term }))
  prove terms_of(@remaining) == others + parts
}

// Moves every copy of a prime from `remaining` to `found`.
fn Factoring.extract(edit self, prime: Nat) {
  require is_less(nat(1), prime)
  proved require primes.seems_prime(prime)

  var exponent = 0, quotients = List<Pending>()
  for at, pending in @remaining {
    invariant every factor in @found {
      exponent == 0 or not divides(factor.base.value(), prime.value())
    }

    invariant every quotient in quotients {
      not divides(prime.value(), quotient.term.base.value())
        and every factor in @found { not divides(factor.base.value(), quotient.term.base.value()) }
    }

    invariant product_of(terms_of(@remaining[..at]))
      == power(prime.value(), exponent) * product_of(terms_of(quotients))

    term = pending.term
    proof product_with_last(@remaining[..at + 1])
    var base = copy term.base
    copies = divide_out(edit base, prime)
    proof parts_have_no_new_divisors(@found, base.value(), prime.value(), copies)
    proof power_of_multiple(base.value(), prime.value(), copies, term.exponent)
    proof big.exponents_add(prime.value(), copies * term.exponent, exponent)
    exponent =
      Int.of(i128(copies) * term.exponent + exponent) else fail product.Invalid.huge_exponent
    proof product.power_of_one(term.exponent)

    // A quotient may be prime.
    attempt: Attempt = if copies == 0 { pending.attempt } else { :opening }
    if not is_one(base) {
      quotients.push(Pending { term: Power { ..term, base }, attempt })
      proof product_with_last(quotients)
    }
  }

  if exponent == 0 { panic("a prime that was found divides no term") }
  place = @found.partition_point(factor => is_less(factor.base, prime))
  if @found[place..].any(larger => modulo(larger.base, prime).is_zero()) {
    panic("a composite passed the prime test")
  }

  prove divides_none(prime, @found[place..])
  prove every factor in @found[..place] { factor.base.value() < prime.value() }
  prove divides_none(prime, @found[..place])
  prove every factor in @found[place..] { factor.base.value() > prime.value() }
  @found.insert(place, Power { base: prime, exponent })
  @remaining = quotients
  proof product.product_around(@found, place)
  prove @found[..place] + @found[place + 1..] == old @found
}

// Divides n by the prime for as long as that's exact, and returns how many times it did.
pub fn divide_out(edit n: Nat, prime: Nat) -> Int {
  claim result >= 0 and (old n).value() == n.value() * big.power(prime.value(), result)
  claim n.value() % prime.value() != 0

  var copies = 0
  loop {
    division = divide(n, prime)
    if not division.remainder.is_zero() { return copies }
    n = division.quotient
    copies += 1
  }
}

spec fn is_split_of(term: Power, parts: [Power]) -> Bool {
  product_of(parts) == term.value() and every part in parts {
    part.base.value() == term.base.value() or divides(part.base.value(), term.base.value())
  }
}

// Tries to write a term that has no small primes as a product of smaller numbers.
fn try_to_split(term: Power, attempt: Attempt) -> List<Power>? {
  claim if result is some(parts) { is_split_of(term, parts) }

  n = term.base
  match attempt {
    // These cost no more than the prime test that they may save, which is slow on a long number.
    :opening => split_perfect_power(term)
      else split_at(term, try rho.find_divisor(n, longest_lap: n.bit_length() / 4))
    :long_rho => split_at(term, try rho.find_divisor(n, longest_rho_lap))
    :curves(round) => split_at(term, try ecm.find_divisor(n, round))
  }
}

// The other methods would take as long over p² as over a product of two such primes.
fn split_perfect_power(term: Power) -> List<Power>? {
  claim if result is some(parts) { is_split_of(term, parts) }

  for degree in primes.small_primes.list {
    if degree * primes.small_prime_bits > term.base.bit_length() { break }
    if split_into_roots(term, degree) is some(roots) { return roots }
  }

  none
}

fn split_into_roots(term: Power, degree: Size) -> List<Power>? {
  claim if result is some(parts) { is_split_of(term, parts) }

  root = Power { ..term, base: try exact_root(term.base, degree) }
  roots = List.filled(degree, root)
  proof roots_are_a_split(term, roots)
  roots
}

// The searches for a divisor aren't proved, so what they find is checked here.
fn split_at(term: Power, divisor: Nat) -> List<Power> {
  claim is_split_of(term, result)

  division = divide(term.base, divisor)
  if not division.remainder.is_zero() { panic("a divisor that was found leaves a remainder") }
  proof power_of_multiple(division.quotient.value(), divisor.value(), 1, term.exponent)
  [Power { ..term, base: divisor }, Power { ..term, base: division.quotient }]
}

// Lemmas for the claims on `with_at_least`. In each round, some partial product that's kept is the
// start of the first circle that has enough points.
part of smallest

spec fn is_first_with(n: Int, wanted: Int) -> Bool {
  n > 0
    and count_on(n) >= 4 * wanted
    and every smaller in 1..n { count_on(smaller) <= 4 * (wanted - 1) }
}

spec fn first_with(wanted: Int) -> Int {
  opaque

  require wanted > 0
  claim is_first_with(result, wanted)

  proof jacobi.count_on_unit_circle()
  proof jacobi.count_of_prime_power(split_primes.list[0], wanted, 1)

  first_between(1, power(split_primes.list[0], wanted), wanted)
}

spec fn first_between(start: Int, end: Int, wanted: Int) -> Int {
  require 0 < start <= end, count_on(end) >= 4 * wanted
  decreases end - start
  claim result >= start and count_on(result) >= 4 * wanted
  claim every smaller in start..result { count_on(smaller) <= 4 * (wanted - 1) }

  if choices_on(start) >= wanted { start } else { first_between(start + 1, end, wanted) }
}

spec fn has_first_primes(factors: [Power]) -> Bool {
  factors.size <= split_primes.list.size
    and every at, factor in factors { factor.base.value() == split_primes.list[at] }
}

spec fn Partial.follows(self, shorter: Partial, exponent: Int) -> Bool {
  opaque

  prime = split_primes.list.get(shorter.factors.size) else return false
  last = @factors.last() else return false
  @factors == shorter.factors + [last]
    and last.base.value() == prime
    and last.exponent == exponent
    and @value.value() == shorter.value.value() * power(prime, exponent)
    and (@needed - 1) * (exponent + 1) < shorter.needed <= @needed * (exponent + 1)
}

// None of the factors' primes divides n.
spec fn is_free_of(n: Int, factors: [Power]) -> Bool {
  every factor in factors { exponent_in(n, factor.base.value()) == 0 }
}

// It's finished and no larger than n, or else the later primes can make it into n.
spec fn Partial.leads_to(self, n: Int) -> Bool {
  opaque

  claim if result { @value.value() <= n }

  @value.value() <= n
    and (@needed == 1
      or (divides(@value.value(), n) and is_free_of(quotient(n, @value.value()), @factors)))
}

proof fn partial_has_its_count(factors: [Power]) {
  require has_first_primes(factors)
  claim count_on(product_of(factors)) == 4 * choices_in(factors)

  factorization.prediction_is_right(factors)
}

proof fn counts_multiply(factors: [Power], rest: Int) {
  require has_first_primes(factors), rest > 0, is_free_of(rest, factors)
  claim choices_in(factors) > 0
    and count_on(product_of(factors) * rest) == choices_in(factors) * count_on(rest)

  if factors.last() is some(last) {
    (front, prime) = (factors[..factors.size - 1], last.base.value())
    prove every factor in front { exponent_in(last.value() * rest, factor.base.value()) == 0 } by {
      divisors.other_exponent_stays(factor.base.value(), prime, last.exponent, rest)
    }

    counts_multiply(front, last.value() * rest)
    jacobi.count_of_prime_power(prime, last.exponent, rest)
  }
}

// Multiplying by some of the first primes leaves a later one's exponent alone.
proof fn later_exponent_stays(factors: [Power], rest: Int, at: Int) {
  require has_first_primes(factors), rest > 0, factors.size <= at < split_primes.list.size

  spec prime = split_primes.list[at]
  claim exponent_in(product_of(factors) * rest, prime) == exponent_in(rest, prime)

  prove every factor in factors { not divides(prime, factor.base.value()) }
  product.prime_divides_a_term(prime, factors)
  divisors.exponent_of_product(prime, product_of(factors), rest)
}

// A count below 2^64 needs at most 2^62 choices, which this many primes offer.
const most_primes_needed = 62

proof fn a_prime_is_unused(n: Int, wanted: Int, primes: [Int], unused: Int) {
  require is_run(primes), primes.size > most_primes_needed
  require is_first_with(n, wanted), 0 < wanted <= 1 << most_primes_needed
  require trades.is_split(unused), unused >= primes[most_primes_needed]
  claim exponent_in(n, unused) == 0

  if exponent_in(n, unused) > 0 {
    // A minimal circle then uses all the earlier primes too, which are enough by themselves.
    prove is_minimal(n, 0)
    prove every at in 0..most_primes_needed { exponent_in(n, primes[at]) > 0 } by {
      trades.exponents_never_rise(n, 0, primes[at], unused)
    }

    trades.others_stay(n, unused, 0, unused)
    trades.used_primes_double(trades.without(n, unused), primes, most_primes_needed)
  }
}

proof fn fives_are_few(n: Int, wanted: Int) {
  require is_first_with(n, wanted), 0 < wanted <= 1 << most_primes_needed
  claim exponent_in(n, 5) <= highest_power_of_five

  (fives, unused) = (exponent_in(n, 5), split_primes.list[most_primes_needed])
  if fives > highest_power_of_five {
    a_prime_is_unused(n, wanted, split_primes.list, unused)
    big.exponents_add(5, fives - 5, 5)
    prove split_primes.list[0] == 5 and unused < power(5, 5)
    rival = trades.traded(n, 5, fives - 5, unused, 1)
    prove rival < n
    prove count_on(rival) >= count_on(n)
  }
}

// If the rest of the ideal circle offers any choices, it has the next prime, with an exponent that
// `extensions` tries.
proof fn next_exponent_is_tried(factors: [Power], rest: Int, wanted: Int) {
  require has_first_primes(factors), rest > 0, is_free_of(rest, factors), choices_on(rest) > 1
  require is_first_with(product_of(factors) * rest, wanted), 0 < wanted <= 1 << most_primes_needed
  claim factors.size < split_primes.list.size
    and 0
      < exponent_in(rest, split_primes.list[factors.size])
      <= (factors.last()?.exponent else highest_power_of_five)

  n = product_of(factors) * rest
  used = trades.holder_of(rest, divisors.least_prime_factor(choices_on(rest)))
  divisors.exponent_of_product(used, product_of(factors), rest)
  if used >= split_primes.list[most_primes_needed] {
    a_prime_is_unused(n, wanted, split_primes.list, used)
  }

  prove split_primes.list[0] == 5 and split_primes.list.has(used)
  prove factors.size < split_primes.list.size and split_primes.list[factors.size] <= used

  next = split_primes.list[factors.size]
  later_exponent_stays(factors, rest, factors.size)
  trades.exponents_never_rise(n, 0, next, used)
  if factors.last() is some(last) {
    later_exponent_stays(factors[..factors.size - 1], last.value() * rest, factors.size - 1)
    divisors.exponent_is_unique(last.base.value(), last.exponent, rest)
    trades.exponents_never_rise(n, 0, last.base.value(), next)
  } else {
    fives_are_few(n, wanted)
  }
}

proof fn rest_offers_enough(partial: Partial, n: Int, wanted: Int, round: Int) {
  require is_first_with(n, wanted),
    partial.is_sound(wanted, round),
    partial.leads_to(n),
    partial.needed > 1

  spec rest = quotient(n, partial.value.value())
  claim rest > 0
    and n == product_of(partial.factors) * rest
    and is_free_of(rest, partial.factors)
    and choices_on(rest) >= partial.needed

  counts_multiply(partial.factors, rest)
}

proof fn extension_is_sound(
  partial: Partial,
  next: Partial,
  exponent: Int,
  wanted: Int,
  round: Int,
) {
  require partial.is_sound(wanted, round), partial.needed > 1, next.follows(partial, exponent)
  claim next.is_sound(wanted, round + 1)

  choices = choices_in(partial.factors)
  prove choices > 0 and choices_in(next.factors) == choices * (exponent + 1)
  mul_monotonic((next.needed - 1) * (exponent + 1), partial.needed - 1, choices)
}

proof fn right_extension_leads_on(partial: Partial, next: Partial, rest: Int) {
  require has_first_primes(partial.factors), partial.factors.size < split_primes.list.size
  require partial.value.value() > 0, rest > 0, is_free_of(rest, partial.factors)
  require next.follows(partial, exponent_in(rest, split_primes.list[partial.factors.size]))
  claim next.leads_to(partial.value.value() * rest)

  prime = split_primes.list[partial.factors.size]
  trades.others_stay(rest, prime, 0, prime)
  prove is_free_of(trades.without(rest, prime), next.factors)
  divisors.divides_multiple(
    next.value.value(),
    trades.without(rest, prime),
    partial.value.value() * rest,
  )
}

proof fn an_extension_leads_on(partial: Partial, list: [Partial], n: Int, wanted: Int, round: Int) {
  require is_first_with(n, wanted), 0 < wanted <= 1 << most_primes_needed
  require partial.is_sound(wanted, round), are_extensions(list, partial)
  claim every next in list { next.is_sound(wanted, round + 1) }
  claim if partial.leads_to(n) {
    any next in list { next.leads_to(n) }
  }

  if partial.needed > 1 {
    prove every at, next in list { next.is_sound(wanted, round + 1) } by {
      extension_is_sound(partial, next, at + 1, wanted, round)
    }

    if partial.leads_to(n) {
      rest = quotient(n, partial.value.value())
      rest_offers_enough(partial, n, wanted, round)
      next_exponent_is_tried(partial.factors, rest, wanted)
      exponent = exponent_in(rest, split_primes.list[partial.factors.size])
      right_extension_leads_on(partial, list[exponent - 1], rest)
    }
  }
}

// If a smaller product beat the start of the ideal circle, the same rest would finish it for less.
proof fn winner_leads_too(winner: Partial, partial: Partial, n: Int, wanted: Int, round: Int) {
  require is_first_with(n, wanted), winner.is_sound(wanted, round), partial.is_sound(wanted, round)
  require winner.beats(partial), partial.leads_to(n)
  claim winner.leads_to(n)

  if winner.needed > 1 {
    rest = quotient(n, partial.value.value())
    rest_offers_enough(partial, n, wanted, round)
    prove every at, factor in winner.factors {
      factor.base.value() == partial.factors[at].base.value()
    }

    counts_multiply(winner.factors, rest)
    prove count_on(winner.value.value() * rest) >= 4 * wanted
  }
}

proof fn a_winner_leads_on(all: [Partial], winners: [Partial], n: Int, wanted: Int, round: Int) {
  require is_first_with(n, wanted),
    every partial in all + winners { partial.is_sound(wanted, round) }
  require every partial in all {
    any winner in winners { winner.beats(partial) }
  }

  require any partial in all { partial.leads_to(n) }
  claim any winner in winners { winner.leads_to(n) }

  if all.first_where(partial => partial.leads_to(n)) is some(start)
      and winners.first_where(each => each.beats(start)) is some(winner) {
    winner_leads_too(winner, start, n, wanted, round)
  }
}

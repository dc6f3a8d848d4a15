// Finds the smallest circle with a given number of points.
//
// Only primes 4k + 1 add points. One with the exponent e offers e + 1 choices, and a quadrant has
// the product of the choices. So the smallest circle uses the first few of those primes, and gives
// no prime more choices than the one before it.
import big { Nat }
import ./circle { Circle }
import ./factoring { Factoring }
import ./naturals { is_less, nat }
import ./primes { small_primes }
import ./product { Power, multiply_out }

pub type PointCount = Int where it >= 0

const split_primes: List<Int> = small_primes.list.filter(prime => prime % 4 == 1)

// Returns none if no circle has that many points.
pub fn with_exactly(count: PointCount) -> Circle? {
  claim if succeeds { (result is none) == (count != 1 and count % 4 != 0) }

  if count == 0 { return Circle.of([Power { base: nat(3), exponent: 1 }]) }
  if count == 1 { return :origin }
  if count % 4 != 0 { return none }

  // Each prime at least doubles the count, which limits how many there can be.
  choices = count / 4
  :factored(cheapest(choices, split_primes[..u64(choices).bit_width() - 1]))
}

// Returns the smallest product of these primes that offers exactly this many choices.
fn cheapest(choices: Int, primes: [Int]) -> List<Power> {
  if choices == 1 { return [] }

  // The first prime takes the largest share, which is at least this.
  least_share = largest_prime_factor(choices)
  var best = starting_with(least_share, choices, primes)
  for share in composite_shares(primes) {
    if share < least_share or choices % share != 0 { continue }

    // Composite shares are small, so both products are short enough to be multiplied out.
    rival = starting_with(share, choices, primes)
    if is_less(multiply_out(rival), multiply_out(best)) { best = rival }
  }

  best
}

fn starting_with(share: Int, choices: Int, primes: [Int]) -> List<Power> {
  var factors = cheapest(choices / share, primes[1..])
  factors.insert(0, Power { base: nat(primes[0]), exponent: share - 1 })
  factors
}

// Returns the composite shares that may be best for the first prime, p. A share of ab leaves the
// last prime q unused, and p^(b - 1) q^(a - 1) offers as many choices as p^(ab - 1) does. That's
// smaller unless p^b < q, which leaves only a handful to try.
fn composite_shares(primes: [Int]) -> List<Int> {
  var shares = List<Int>(), b = 2
  while primes[0].pow(b) < primes[primes.size - 1] {
    for a in 2..=b { shares.push(a * b) }
    b += 1
  }

  shares
}

fn largest_prime_factor(n: Int) -> Int {
  var factoring = Factoring([Power { base: nat(n), exponent: 1 }])
  while not factoring.is_complete() { factoring.advance() }
  factors = factoring.found
  Int(factors[factors.size - 1].base.to_u64() else panic("a factor is larger than its number"))
}

// A count below 2^63 leaves some prime below 5^5 unused. Trading five or more 5s for that prime
// shrinks the circle, and loses no points if that's half of them, rounded up.
const highest_power_of_five = 8

// A product of the first few primes, and how many choices the later ones have to offer.
type Partial { value: Nat, factors: List<Power>, needed: Int }

// This adds a prime at a time, and keeps only the partial products that might still be best.
pub fn with_at_least(count: PointCount) -> Circle {
  if count <= 1 { return :origin }

  var partials: List<Partial> = [Partial { value: nat(1), factors: [], needed: count.ceil_div(4) }]
  while partials[0].needed > 1 { partials = unbeaten(partials.flat_map(extensions)) }
  :factored(partials[0].factors)
}

// Returns each useful way to add the next prime. A finished product stays as it is.
fn extensions(partial: Partial) -> List<Partial> {
  if partial.needed == 1 { return [partial] }

  highest_exponent = partial.factors.last()?.exponent else highest_power_of_five
  prime = nat(split_primes[partial.factors.size])
  List.filled_by(highest_exponent, below => {
    exponent = below + 1
    Partial {
      value: partial.value.mul(prime.pow(exponent)),
      factors: partial.factors + [Power { base: prime, exponent }],
      needed: partial.needed.ceil_div(exponent + 1),
    }
  })
}

// Sorts the products, and drops each that needs at least as many choices as a smaller one does.
fn unbeaten(take partials: List<Partial>) -> List<Partial> {
  partials.sort_with((a, b) => is_less(a.value, b.value))
  var kept = List<Partial>()
  for partial in take partials {
    if kept.last() is some(smaller) and smaller.needed <= partial.needed { continue }
    kept.push(partial)
  }

  kept
}

// Finds the smallest circle with a given number of points.
//
// Only primes 4k + 1 add points. One with the exponent e offers e + 1 choices, and a quadrant has
// the product of the choices. So the smallest circle uses the first few of those primes, and gives
// no prime more choices than the one before it.
import ./circle { Circle }
import ./factoring { Factoring }
import ./naturals { is_less, nat }
import ./primes { small_primes }
import ./product { Power, multiply_out }

pub type PointCount = Int where it >= 0

const split_primes: List<Int> = small_primes.filter(prime => prime % 4 == 1)

// Returns none if no circle has that many points.
pub fn with_exactly(count: PointCount) -> Circle? {
  claim if succeeds { (result is none) == (count != 1 and count % 4 != 0) }

  if count == 0 { return Circle.of([Power { base: nat(3), exponent: 1 }]) }
  if count == 1 { return :origin }
  if count % 4 != 0 { return none }

  // Each prime at least doubles the count, which limits how many there can be.
  choices = count / 4
  :factored(cheapest(choices, split_primes[..u64(choices).bit_width() - 1]))
}

// Returns the smallest product of these primes that offers exactly this many choices.
fn cheapest(choices: Int, primes: [Int]) -> List<Power> {
  if choices == 1 { return [] }

  // The first prime takes the largest share, which is at least this.
  least_share = largest_prime_factor(choices)
  var best = starting_with(least_share, choices, primes)
  for share in composite_shares(primes) {
    if share < least_share or choices % share != 0 { continue }

    // Composite shares are small, so both products are short enough to be multiplied out.
    rival = starting_with(share, choices, primes)
    if is_less(multiply_out(rival), multiply_out(best)) { best = rival }
  }

  best
}

fn starting_with(share: Int, choices: Int, primes: [Int]) -> List<Power> {
  var factors = cheapest(choices / share, primes[1..])
  factors.insert(0, Power { base: nat(primes[0]), exponent: share - 1 })
  factors
}

// Returns the composite shares that may be best for the first prime, p. A share of ab leaves the
// last prime q unused, and p^(b - 1) q^(a - 1) offers as many choices as p^(ab - 1) does. That's
// smaller unless p^b < q, which leaves only a handful to try.
fn composite_shares(primes: [Int]) -> List<Int> {
  var shares = List<Int>(), b = 2
  while primes[0].pow(b) < primes[primes.size - 1] {
    for a in 2..=b { shares.push(a * b) }
    b += 1
  }

  shares
}

fn largest_prime_factor(n: Int) -> Int {
  var factoring = Factoring([Power { base: nat(n), exponent: 1 }])
  while not factoring.is_complete() { factoring.advance() }
  factors = factoring.found()
  Int(factors[factors.size - 1].base.to_u64() else panic("a factor is larger than its number"))
}

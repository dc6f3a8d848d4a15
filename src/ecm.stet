// Lenstra's elliptic curve method. Modulo each prime factor of n, a curve's points form a group.
// If that group's size has only small primes, multiplying a point by all of them sends it to
// infinity, and the factor then divides its z. Each new curve is a new chance.
import big { Nat }
import parallel
import ./modular { Residue, Ring }
import ./naturals { nat, subtract }
import ./primes

const curves_per_round = 8

// Stage one uses the primes up to a bound, which rises each round. These ends suit factors of about
// 15 and 35 digits.
const first_bound = 2000
const last_bound = 1_000_000

// Stage two allows one more prime, of up to this many times the bound.
const stage_two_reach = 100
const giant_step = 2310

// A point's x coordinate, as the fraction x / z. The method never needs y.
type Point { x: Residue, z: Residue }

// The Montgomery curve By² = x³ + Ax² + x, where (A + 2) / 4 is numerator / denominator.
type Curve {
  ring: Ring,
  numerator: Residue,
  denominator: Residue,
  sum: Residue,  // These two are scratch space.
  difference: Residue,
}

// Tries one round of curves, for a divisor other than 1 and n. Each round, from 0 up, has new
// curves and reaches further. n has to be odd, with at least two different primes and no small
// ones.
pub fn find_divisor(n: Nat, round: Int) -> Nat? {
  var bound = first_bound
  for _ in 0..round {
    bound = min(bound + first_bound / 2 + bound / 50, last_bound)
  }

  first_seed = 6 + round * curves_per_round
  is_prime = primes.sieve(bound * stage_two_reach)
  attempts =
    parallel.filled_by(curves_per_round, i => try_curve(n, first_seed + i, bound, is_prime))
  attempts.first_where(d => d != nat(1) and d != n)
}

// Returns a divisor of n, which is 1 or n if the curve was unlucky.
fn try_curve(n: Nat, seed: Int, bound: Int, is_prime: [Bool]) -> Nat {
  (first_curve, start) = suyama_curve(n, seed)
  var curve = first_curve
  point = curve.stage_one(start, is_prime[..bound])
  divisor = curve.ring.shared_divisor(point.z)
  if divisor == nat(1) { curve.stage_two(point, is_prime) } else { divisor }
}

// Returns a curve and a point on it. Its groups' sizes are multiples of 12, which is a head start.
fn suyama_curve(n: Nat, seed: Int) -> (Curve, Point) {
  require seed > 5

  ring = Ring(n)
  (u, v) = (nat(seed * seed - 5), nat(4 * seed))
  var numerator = ring.residue(nat(0))
  ring.subtract(edit numerator, ring.residue(subtract(u, v).pow(3).mul(u.mul(nat(3)).add(v))))
  denominator = ring.residue(u.pow(3).mul(v).mul(nat(16)))
  start = Point { x: ring.residue(u.pow(3)), z: ring.residue(v.pow(3)) }
  (Curve { ring, numerator, denominator, sum: ring.one(), difference: ring.one() }, start)
}

// Multiplies a point by the highest power of each prime that the sieve covers.
fn Curve.stage_one(edit self, start: Point, is_prime: [Bool]) -> Point {
  var point = copy start
  for prime in 2..is_prime.size {
    if not is_prime[prime] { continue }
    var power = prime
    while power * prime < is_prime.size { power *= prime }
    point = @multiple(point, power)
  }

  point
}

// If a prime g ± b sends the point to infinity, then its gth and bth multiples have the same x.
// Here g goes up in giant steps, and b is odd and less than half of one.
fn Curve.stage_two(edit self, point: Point, is_prime: [Bool]) -> Nat {
  odd_multiples = @odd_multiples(point, giant_step / 4)
  stride = @multiple(point, giant_step)
  var giant = copy stride, next_giant = @multiple(stride, 2)
  var product = @ring.one(), left = @ring.one(), right = @ring.one()
  for g in giant_step..is_prime.size - giant_step / 2 by giant_step {
    for at, baby in odd_multiples {
      b = 2 * at + 1
      if not is_prime[g - b] and not is_prime[g + b] { continue }
      left.copy_from(giant.x)
      @ring.multiply(edit left, baby.z)
      right.copy_from(baby.x)
      @ring.multiply(edit right, giant.z)
      @ring.subtract(edit left, right)
      @ring.multiply(edit product, left)
    }

    var after_next = copy next_giant
    @add(edit after_next, stride, giant)
    (giant, next_giant) = (next_giant, after_next)
  }

  @ring.shared_divisor(product)
}

// Returns the point times 1, 3, 5 and so on.
fn Curve.odd_multiples(edit self, point: Point, count: Size) -> List<Point> {
  twice = @multiple(point, 2)
  var multiples: List<Point> = [point, @multiple(point, 3)]
  for at in 2..count {
    var next = copy multiples[at - 1]
    @add(edit next, twice, multiples[at - 2])
    multiples.push(next)
  }

  multiples
}

// Montgomery's ladder keeps two multiples that always differ by the point itself.
fn Curve.multiple(edit self, point: Point, times: Int) -> Point {
  require times > 0

  var low = copy point, high = copy point
  @double(edit high)
  for bit in reverse 0..u64(times).bit_width() - 1 {
    if (times >> bit) & 1 == 1 {
      @add(edit low, high, point)
      @double(edit high)
    } else {
      @add(edit high, low, point)
      @double(edit low)
    }
  }

  low
}

// x' = denominator (x + z)² (x - z)², and z' = 4xz (denominator (x - z)² + numerator 4xz).
fn Curve.double(edit self, edit point: Point) {
  @set_sum_and_difference(point)
  @ring.square(edit @sum)
  @ring.square(edit @difference)
  point.x.copy_from(@sum)
  @ring.subtract(edit @sum, @difference)  // This is 4xz.
  @ring.multiply(edit @difference, @denominator)
  @ring.multiply(edit point.x, @difference)

  point.z.copy_from(@numerator)
  @ring.multiply(edit point.z, @sum)
  @ring.add(edit point.z, @difference)
  @ring.multiply(edit point.z, @sum)
}

// Without y, two points can only be added if the gap between them is known.
fn Curve.add(edit self, edit point: Point, other: Point, gap: Point) {
  @set_sum_and_difference(point)
  swap(edit point.x, edit @difference)
  swap(edit point.z, edit @sum)
  @set_sum_and_difference(other)
  @ring.multiply(edit point.x, @sum)
  @ring.multiply(edit point.z, @difference)

  @set_sum_and_difference(point)
  swap(edit point.x, edit @sum)
  swap(edit point.z, edit @difference)
  @ring.square(edit point.x)
  @ring.square(edit point.z)
  @ring.multiply(edit point.x, gap.z)
  @ring.multiply(edit point.z, gap.x)
}

fn Curve.set_sum_and_difference(edit self, point: Point) {
  @sum.copy_from(point.x)
  @ring.add(edit @sum, point.z)
  @difference.copy_from(point.x)
  @ring.subtract(edit @difference, point.z)
}

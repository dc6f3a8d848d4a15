import ./center { origin }
import ./helpers { ZeroToThree, center_behind }
import ./naturals { nat }
import ./plan { Plan }
import ./product { Power }
import ./two_squares

fn Sweep.drain(edit self, offset: Offset) -> List<Gaussian> {
  var found = List<Gaussian>()
  @restart(offset)
  while not @is_finished() {
    points = @next_points(5)
    for at in 0..points.count {
      x = Nat.from_limbs(points.x(at)).to_integer()
      y = Nat.from_limbs(points.y(at)).to_integer()
      found.push(Gaussian { x, y })
    }
  }

  found
}

// The plain version takes one prime at a time, drops repeats, and sorts by cross products.
fn plain_points(factors: [Power]) -> List<Gaussian> {
  var points: List<Gaussian> = [Gaussian(1, 0)]
  for factor in factors {
    piece = two_squares.of(factor.base)
    for _ in 0..factor.exponent {
      var next = Set<Gaussian>()
      for point in points {
        next.add(point.mul(piece).in_first_quadrant())
        next.add(point.mul(piece.conjugate()).in_first_quadrant())
      }

      points = next.keys()
    }
  }

  points.sort_with((a, b) => a.x.mul(b.y).compare(a.y.mul(b.x)) > 0)
  points
}

fn expect_plain_points(primes: Str) {
  factors = product.parse(primes)
  expected = plain_points(factors)
  var sweep = Sweep(Tables(Plan.of(factors, origin.offset)), product.multiply_out(factors), 1)
  for _ in 0..2 { expect sweep.drain(origin.offset) == expected }
}

test "the sweep matches the plain version" (twos: u8, exponents: [ZeroToThree; 4]) {
  [a, b, c, d] = exponents
  expect_plain_points("2^{twos} * 5^{a} * 13^{b} * 1000000009^{c} * 18446744073709551557^{d}")
}

test "radii at the edges of a word" {
  for twos in 110..135 {
    expect_plain_points("2^{twos} * 5^2 * 13 * 17")
    expect_plain_points("2^{twos + 128} * 5^2 * 13 * 17")
  }
}

// Each large prime here is n² + 1, so it turns a point by less than 10^-29 of a radian.
test "points whose keys tie are still in order" {
  large = [44, 50, 126].map(offset => nat(10).pow(30).add(nat(offset)).pow(2).add(nat(1)))
  expect_plain_points("5 * 13 * {large[0]} * {large[1]} * {large[2]}")
}

fn ends_on_grid(spoke: Gaussian, offset: Offset) -> Bool {
  [spoke.x.add_int(offset.x), spoke.y.add_int(offset.y)].all(
    end => naturals.modulo(end.magnitude, nat(offset.scale)).is_zero()
  )
}

test "from an offset, it yields the plain version's spokes that end on the grid" (
  scale: Scale,
  exponents: [ZeroToThree; 5],
  chosen: u16,
) {
  [a, b, c, d, e] = exponents
  factors = product.parse("2^{a} * 5^{b} * 13^{c} * 17^{d} * 29 * 18446744073709551557^{e}")
  all = plain_points(factors)
  spoke = all[chosen % all.size]
  offset = center_behind(spoke, scale).offset
  var sweep = Sweep(Tables(Plan.of(factors, offset)), product.multiply_out(factors), offset.scale)
  expect sweep.drain(offset) == all.filter(other => ends_on_grid(other, offset))
}

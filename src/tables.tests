import ./center { Offset }
import ./helpers { center_behind }
import ./naturals { nat }
import ./primes
import ./tally

test "the tables of 2 * 3^2 * 5^2 * 13, worked by hand" {
  expect Tables(Plan.of(product.parse("2 * 3^2 * 5^2 * 13"), center.origin.offset)) == Tables {
    rows: [Gaussian(15, 3), Gaussian(3, 15)],
    columns: [Gaussian(5, 0), Gaussian(4, 3), Gaussian(3, 4)],
  }
}

test "the tables stay balanced when the largest exponent comes last" {
  tables = Tables(Plan.of(product.parse("5 * 13 * 17 * 29 * 37^15"), center.origin.offset))
  expect tables.rows.size == 16 and tables.columns.size == 16
}

test "a prime that divides the scale gives one useful column, however high its power" {
  tables = Tables(Plan.of(product.parse("5^1000 * 13"), Offset { x: 1, y: 2, scale: 5 }))
  expect tables.rows == [Gaussian(3, 2), Gaussian(2, 3)] and tables.columns.size == 1
}

// Modulo 101, a loose prime's two pieces are in the same class, so either one will do. A tight
// prime's are 2 + i and 2 - i, and only one mixture of those lands.
type Role = loose | tight

test "the tables have about the square root of the count, whichever primes the center holds tight" (
  roles: [Role; 24],
) {
  var factors = List<Power>(), spoke = Gaussian(1, 0), x = 2
  for role in roles {
    y = if role == :loose { 101 } else { 1 }
    while not primes.is_prime(nat(x * x + y * y)) { x += 202 }
    factors.push(Power { base: nat(x * x + y * y), exponent: 1 })
    spoke = spoke.mul(Gaussian(x, y))
    x += 202
  }

  offset = center_behind(spoke, 101).offset
  count = tally.count_landings(factors, offset).to_integer().to_int() else panic("it's small")
  tables = Tables(Plan.of(factors, offset))
  expect max(tables.rows.size, tables.columns.size) <= 2 * count.isqrt()
}

// Factors a circle into two smaller ones. Up to a turn by right angles, each of its points is the
// product of just one point from each, so a circle of n points usually needs tables of about √n.
import big { power }
import ./center { Offset, Scale }
import ./circle { kind }
import ./classes { Class }
import ./gaussian { Gaussian }
import ./naturals { is_less, modulo, nat }
import ./product { Power, product_of }
import ./pruning
import ./two_squares

// Each list has points of the first quadrant, in order of angle.
pub data Tables { rows: List<Gaussian>, columns: List<Gaussian> }

// `factors` are the prime factors of a circle that has points. Those that divide the center's scale
// go in the columns, and may come twice.
pub fn Tables.new(factors: [Power], offset: Offset) -> Tables {
  // Any row times any column is on the circle.
  claim every row in result.rows {
    every column in result.columns { row.norm() * column.norm() == product_of(factors) }
  }

  var rows: List<Gaussian> = [Gaussian(1, 0)], columns: List<Gaussian> = [Gaussian(1, 0)]
  spec var row_norm = 1
  spec var column_norm = 1
  scale = offset.scale
  goes_in_rows = share_out(factors, scale)
  choices = factors.map(factor => pieces(factor, scale))
  piece_classes = choices.map(list => Set.of(list.map(piece => Class.of(piece, scale))))
  useful = pruning.useful_classes(piece_classes, goes_in_rows, offset)
  for at, factor in factors {
    invariant every row in rows { row.norm() == row_norm }
    invariant every column in columns { column.norm() == column_norm }
    invariant row_norm * column_norm == product_of(factors[..at])

    if goes_in_rows[at] {
      rows = products(rows, choices[at])
      rows.retain(row => useful[at].has(Class.of(row, scale)))
      spec row_norm *= power(factor.base.value(), factor.exponent)
    } else {
      columns = products(columns, choices[at])
      columns.retain(column => useful[at].has(Class.of(column, scale)))
      spec column_norm *= power(factor.base.value(), factor.exponent)
    }
  }

  rows.sort_with(is_lower)
  columns.sort_with(is_lower)
  Tables { rows, columns }
}

// In the first quadrant of one circle, the order of angle is the order of height.
fn is_lower(a: Gaussian, b: Gaussian) -> Bool { a.y.compare(b.y) < 0 }

// Says which factors go in the rows, so that the two tables have about the same size.
fn share_out(factors: [Power], scale: Scale) -> List<Bool> {
  sizes = factors.map(factor => piece_count(factor, scale))
  is_free = factors.map(factor => not divides_scale(factor, scale))

  // After those that have to go in the columns, the largest come first.
  order = List.filled_by(sizes.size, at => at).sorted_by(at => (is_free[at], -sizes[at]))
  var goes_in_rows = List.filled(factors.size, false), row_count = nat(1), column_count = nat(1)
  for at in order {
    goes_in_rows[at] = is_free[at] and is_less(row_count, column_count)
    edit count = if goes_in_rows[at] { row_count } else { column_count }
    count = count.mul(nat(sizes[at]))
  }

  goes_in_rows
}

fn divides_scale(factor: Power, scale: Scale) -> Bool { modulo(nat(scale), factor.base).is_zero() }

fn piece_count(factor: Power, scale: Scale) -> Int {
  if kind(factor.base) != :split { return 1 }
  if divides_scale(factor, scale) { 2 } else { factor.exponent + 1 }
}

// Returns the complex integers whose norm is this power of a prime, with one of each four that are
// right angles apart.
fn pieces(factor: Power, scale: Scale) -> List<Gaussian> {
  require kind(factor.base) != :inert or factor.exponent % 2 == 0
  claim every piece in result { piece.norm() == power(factor.base.value(), factor.exponent) }

  Power { base: prime, exponent } = factor
  match kind(prime) {
    :ramified => [two_squares.split(prime).pow(exponent)]
    :inert => {
      proof big.exponents_add(prime.value(), exponent / 2, exponent / 2)
      [Gaussian.real(prime.pow(exponent / 2))]
    }
    // Any other mixture is a multiple of the prime, and such a spoke never ends on the grid.
    :split if exponent > 0 and divides_scale(factor, scale) => {
      unmixed = two_squares.split(prime).pow(exponent)
      [unmixed.conjugate(), unmixed]
    }
    :split => mixtures(two_squares.split(prime), exponent)
  }
}

// Returns each product of `count` numbers, of which some are z and the rest are its conjugate.
fn mixtures(z: Gaussian, count: Size) -> List<Gaussian> {
  claim every mixture in result { mixture.norm() == power(z.norm(), count) }

  var powers: List<Gaussian> = [Gaussian(1, 0)]
  for done in 0..count {
    invariant powers.size == done + 1
    invariant every k, item in powers { item.norm() == power(z.norm(), k) }

    powers.push(powers[done].mul(z))
  }

  var found = List<Gaussian>()
  for k in 0..count + 1 {
    proof big.exponents_add(z.norm(), k, count - k)
    found.push(powers[k].mul(powers[count - k].conjugate()))
  }

  found
}

fn products(left: [Gaussian], right: [Gaussian]) -> List<Gaussian> {
  claim every point in result {
    any a in left {
      any b in right { point.norm() == a.norm() * b.norm() }
    }
  }

  var found = List<Gaussian>()
  for a in left {
    for b in right { found.push(a.mul(b).in_first_quadrant()) }
  }

  found
}

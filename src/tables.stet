// Factors a circle into two smaller ones. Up to a turn by right angles, each of its points is the
// product of just one point from each, so a circle of n points usually needs tables of about √n.
import ./center { Scale }
import ./classes { Class }
import ./gaussian { Gaussian }
import ./pieces { pieces_of }
import ./plan { Plan, Side }
import ./product { Power, product_of }
import ./pruning { Counts }

// Each list has points of the first quadrant, in order of angle.
pub data Tables { rows: List<Gaussian>, columns: List<Gaussian> }

pub fn Tables.new(plan: Plan) -> Tables {
  // Any row times any column is on the circle.
  claim every row in result.rows {
    every column in result.columns { row.norm() * column.norm() == plan.norm() }
  }

  Tables { rows: table_for(plan.rows, plan.scale), columns: table_for(plan.columns, plan.scale) }
}

fn table_for(side: Side, scale: Scale) -> List<Gaussian> {
  claim every entry in result { entry.norm() == side.norm() }

  var table: List<Gaussian> = [Gaussian(1, 0)]
  for at, factor in side.factors {
    invariant every entry in table { entry.norm() == product_of(side.factors[..at]) }

    table = products(table, pieces_of(factor, scale), side.useful[at + 1], scale)
  }

  finished(table, only_product(side.fixed, scale))
}

// Only the useful products are worked out.
fn products(left: [Gaussian], right: [Gaussian], useful: Counts, scale: Scale) -> List<Gaussian> {
  claim every point in result {
    any a in left {
      any b in right { point.norm() == a.norm() * b.norm() }
    }
  }

  right_classes = right.map(b => Class.of(b, scale))
  var found = List<Gaussian>()
  for a in left {
    class = Class.of(a, scale)
    for at, b in right {
      if useful.has(class.mul(right_classes[at], scale)) { found.push(a.mul(b)) }
    }
  }

  found
}

// Multiplies together some factors that have one piece each.
fn only_product(factors: [Power], scale: Scale) -> Gaussian {
  claim result.norm() == product_of(factors)

  var total = Gaussian(1, 0)
  for factor in factors { total = total.mul(pieces_of(factor, scale)[0]) }
  total
}

// Multiplies each entry, turns it into the first quadrant, and sorts them.
fn finished(take table: List<Gaussian>, multiplier: Gaussian) -> List<Gaussian> {
  claim every point in result {
    any entry in old table { point.norm() == entry.norm() * multiplier.norm() }
  }

  for at in 0..table.size {
    invariant every k in 0..at { table[k].norm() == (old table)[k].norm() * multiplier.norm() }

    table[at] = table[at].mul(multiplier).in_first_quadrant()
  }

  table.sort_with(is_lower)
  table
}

// In the first quadrant of one circle, the order of angle is the order of height.
fn is_lower(a: Gaussian, b: Gaussian) -> Bool { a.y.compare(b.y) < 0 }

// Shares a circle's primes between the two tables, so that they take little memory. Around a
// fractional center a prime may give a table fewer entries than it has pieces, so the entries are
// counted, by class, before any is made.
import ./center { Offset, Scale }
import ./classes { Class }
import ./footprint { Extent, Growth }
import ./naturals { is_less, nat }
import ./pieces { divides_scale, piece_classes, piece_count }
import ./product { Power, bits_in, product_of }
import ./pruning { Counts, counts_of, useful_products }

// What goes in one table.
pub data Side {
  factors: List<Power>,     // These are multiplied in first, in this order.
  useful: List<Counts>,     // Item k counts the entries that are worth keeping after the first k.
  fixed: List<Power> = [],  // These come last. They have one piece each, so they add no entries.
}

pub spec fn Side.norm(self) -> Int { product_of(@factors) * product_of(@fixed) }

// The estimate is for just these sides, so `Tables.new` has to follow them, and decides nothing.
pub type Plan {
  pub readonly rows: Side,
  pub readonly columns: Side,
  pub readonly scale: Scale,
  pub readonly bytes: F64,  // The estimate for the tables, and the sweep through them.
}

pub spec fn Plan.norm(self) -> Int { @rows.norm() * @columns.norm() }

// `factors` are the prime factors of a circle that has points. Those that divide the center's scale
// go in the columns, and may come twice.
pub fn Plan.of(factors: [Power], offset: Offset) -> Plan {
  claim result.norm() == product_of(factors)

  scale = offset.scale
  (fixed, order) = line_up(factors, scale)
  var fixed_class = Class.one(scale)
  for factor in fixed {
    fixed_class = fixed_class.mul(piece_classes(factor, scale)[0], scale)
  }

  // The rows take factors from the front of the line, and the columns take the rest from the back.
  choices = order.map(factor => counts_of(piece_classes(factor, scale)))
  rows = Side { factors: order, useful: useful_products(choices, fixed_class, offset) }
  columns = Side {
    factors: order.reversed(),
    useful: useful_products(choices.reversed(), fixed_class, offset),
  }

  fixed_bits = bits_in(fixed)
  free_count = order.count(factor => not divides_scale(factor, scale))
  cuts = List.filled_by(
    free_count + 1,
    at => Cut.of(rows.growth(at), columns.growth(order.size - at), fixed_bits),
  )
  best = cuts.find_min_by(cut => cut.bytes) else panic("the columns can take every factor")
  Cut { rows_take_fixed, bytes } = cuts[best]
  proof ends_make_the_line(order, best)
  Plan {
    rows: rows.first(best, fixed: if rows_take_fixed { fixed } else { [] }),
    columns: columns.first(order.size - best, fixed: if rows_take_fixed { [] } else { fixed }),
    scale,
    bytes,
  }
}

// What comes of cutting the line at some place.
type Cut { rows_take_fixed: Bool, bytes: F64 }

// The fixed factors lengthen every entry of their table, so they go in the one that has fewer.
fn Cut.of(rows: Growth, columns: Growth, fixed_bits: F64) -> Cut {
  rows_take_fixed = rows.after.count < columns.after.count
  bytes = if rows_take_fixed {
    footprint.of_tables(rows.lengthened(fixed_bits), columns)
  } else {
    footprint.of_tables(rows, columns.lengthened(fixed_bits))
  }

  Cut { rows_take_fixed, bytes }
}

proof fn ends_make_the_line(line: [Power], cut: Int) {
  require 0 <= cut <= line.size
  claim product_of(line[..cut]) * product_of(line.reversed()[..line.size - cut]) == product_of(line)

  product.product_of_joined(line[..cut], line[cut..])
  product.product_of_reversed(line[cut..])
}

// Takes out the fixed factors, and puts the others in a line that has two halves with about the
// same number of products. Those that divide the scale come last.
fn line_up(factors: [Power], scale: Scale) -> (List<Power>, List<Power>) {
  claim product_of(result.0) * product_of(result.1) == product_of(factors)

  is_in_front = share_out(factors, scale)
  var fixed = List<Power>(), front = List<Power>(), back = List<Power>(), last = List<Power>()
  for at, factor in factors {
    invariant product_of(fixed) * product_of(front) * product_of(back) * product_of(last)
      == product_of(factors[..at])

    if divides_scale(factor, scale) {
      last.push(factor)
    } else if piece_count(factor, scale) == 1 {
      fixed.push(factor)
    } else if is_in_front[at] {
      front.push(factor)
    } else {
      back.push(factor)
    }
  }

  proof product.product_of_joined(front + back, last)
  (fixed, front + back + last)
}

// Says which factors go in the front half.
fn share_out(factors: [Power], scale: Scale) -> List<Bool> {
  sizes = factors.map(factor => piece_count(factor, scale))
  is_free = factors.map(factor => not divides_scale(factor, scale))

  // After those that have to go at the back, the largest come first.
  order = List.filled_by(sizes.size, at => at).sorted_by(at => (is_free[at], -sizes[at]))
  var is_in_front = List.filled(factors.size, false), front_count = nat(1), back_count = nat(1)
  for at in order {
    is_in_front[at] = is_free[at] and is_less(front_count, back_count)
    edit count = if is_in_front[at] { front_count } else { back_count }
    count = count.mul(nat(sizes[at]))
  }

  is_in_front
}

fn Side.first(self, count: Size, fixed: [Power]) -> Side {
  Side { factors: @factors[..count], useful: @useful[..count + 1], fixed }
}

fn Side.extent(self, factor_count: Size) -> Extent {
  Extent { count: @useful[factor_count].values().sum(), bits: bits_in(@factors[..factor_count]) }
}

fn Side.growth(self, factor_count: Size) -> Growth {
  Growth { before: @extent(max(factor_count - 1, 0)), after: @extent(factor_count) }
}

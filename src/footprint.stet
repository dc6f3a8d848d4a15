// Estimates how much memory a list needs, in bytes. The estimates are meant to be a little high.
import ./center { Scale }
import ./pieces { piece_count }
import ./product { Power, bits_in }

// Some complex integers: how many there are, and the length of their norm in bits.
pub data Extent { count: F64, bits: F64 }

// A table, and the one that it's made from by multiplying in its last prime.
pub data Growth { before: Extent, after: Extent }

// A complex integer's own bytes, besides its words, and its share of the space for sorting.
const gaussian_overhead = 100.0

// The allocator rounds a size up by as much as a quarter, and leaves some gaps.
const rounding = 1.35

// The program, its arguments, the counts by class, and a batch of short lines.
const base_bytes = 150e6

// Multiplying long numbers and writing their digits take scratch space, on up to three cores at
// once. In all, it's at most this many times the size of a point.
const scratch_points = 40.0

// What the sweep keeps for each row and each column, besides its coordinates.
const row_overhead = 136.0
const column_overhead = 56.0

// Each coordinate has half of the norm's bits, rounded up to a whole word.
fn Extent.packed_bytes(self) -> F64 { @count * (@bits / 8.0 + 16.0) }

fn Extent.list_bytes(self) -> F64 { @packed_bytes() * rounding + @count * gaussian_overhead }

pub fn Growth.lengthened(self, bits: F64) -> Growth {
  Growth { ..self, after: Extent { ..@after, bits: @after.bits + bits } }
}

fn Growth.bytes(self) -> F64 {
  @before.list_bytes() + @after.list_bytes() + @after.packed_bytes()
}

// For all but the tables and the sweep. It takes no time, however large the exponents are.
pub fn of_factors(factors: [Power], scale: Scale) -> F64 {
  scratch = Extent { count: scratch_points, bits: bits_in(factors) }
  base_bytes + scratch.packed_bytes() + factors.sum(factor => of_pieces(factor, scale))
}

// A prime's pieces are made from as many powers, which on average are half as long.
fn of_pieces(factor: Power, scale: Scale) -> F64 {
  pieces = Extent { count: F64(piece_count(factor, scale)), bits: bits_in([factor]) }
  pieces.list_bytes() + Extent { ..pieces, bits: pieces.bits / 2.0 }.list_bytes()
}

// For the two tables, and the sweep through them.
pub fn of_tables(rows: Growth, columns: Growth) -> F64 {
  heads = Extent { count: rows.after.count, bits: rows.after.bits + columns.after.bits }
  overhead = rows.after.count * row_overhead + columns.after.count * column_overhead
  rows.bytes() + columns.bytes() + heads.packed_bytes() + overhead
}

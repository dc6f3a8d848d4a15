// Lemmas for the claims in halves.stet.
part of halves

proof fn norm_shows_parity(spoke: Point) {
  claim spoke.norm() % 4 == spoke.x.floor_mod(2) + spoke.y.floor_mod(2)

  square_shows_parity(spoke.x)
  square_shows_parity(spoke.y)  // Each odd part adds 1.
}

proof fn square_shows_parity(n: Int) { claim n * n % 4 == n.floor_mod(2) }

// From the middle of a cell, a spoke lands if both of its parts are odd.
proof fn landings_from_cell(norm: Int, offset: Offset) {
  require offset.scale == 2, offset.x == offset.y
  claim landings_on(norm, offset) == if norm % 4 == 2 { count_on(norm / 2) } else { 0 }

  prove offset.x == 1
  prove every spoke in points_on(norm) { lands(spoke, offset) == (norm % 4 == 2) } by {
    norm_shows_parity(spoke)
  }

  jacobi.count_after_prime(2, norm / 2)
}

proof fn each_lands_or_misses(all: [Point], offset: Offset) {
  claim all.count(spoke => lands(spoke, offset)) + all.count(spoke => not lands(spoke, offset))
    == all.size
}

spec fn mirrored(spoke: Point) -> Point { Point { x: spoke.y, y: spoke.x } }

// From the middle of an edge, a spoke of odd norm lands just if its mirror image doesn't.
proof fn landings_from_edge(norm: Int, offset: Offset) {
  require offset.scale == 2, offset.x != offset.y
  claim 2 * landings_on(norm, offset) == if norm % 4 == 1 { count_on(norm) } else { 0 }
  claim norm % 4 != 3 or count_on(norm) == 0

  all = points_on(norm)
  prove every spoke in all {
    norm % 4 != 3
      and all.has(mirrored(spoke))
      and Int(lands(spoke, offset)) + Int(lands(mirrored(spoke), offset)) == Int(norm % 4 == 1)
  } by {
    norm_shows_parity(spoke)
    is_on_its_circle(mirrored(spoke))
  }

  if norm % 4 == 1 {
    landing = all.filter(spoke => lands(spoke, offset))
    missing = all.filter(spoke => not lands(spoke, offset))
    pigeonhole(landing, spoke => mirrored(spoke), missing)
    pigeonhole(missing, spoke => mirrored(spoke), landing)
    each_lands_or_misses(all, offset)
  }
}

proof fn split_primes_are_odd(original: Factorization, spot: Spot) {
  claim if has_only_split_primes(original) and original is :complete(factors) {
    original.number() % 2 == 1 and circle.none_divides(factors, spot.denominator)
  }

  if has_only_split_primes(original) and original is :complete(factors) {
    product.prime_divides_a_term(2, factors)
  }
}

proof fn copy_has_its_count(n: Fraction, original: Int, spot: Spot, offset: Offset) {
  require Spot.of(offset) == spot,
    is_copy(n, original, spot),
    spot == :grid_point or original % 2 == 1
  claim count_around(n, offset) * spot.thinning == count_on(original)

  norm = if spot == :mid_cell { 2 * original } else { original }
  spokes.count_by_norm(norm, n, offset)
  match spot {
    :grid_point => spokes.every_spoke_lands_from_the_grid(norm, offset)
    :mid_edge => landings_from_edge(norm, offset)
    :mid_cell => landings_from_cell(norm, offset)
  }
}

spec fn original_of(n: Fraction, spot: Spot, offset: Offset) -> Int {
  if spot == :mid_cell { spoke_norm(n, offset) / 2 } else { spoke_norm(n, offset) }
}

// A circle that has points is a copy of one around the origin.
proof fn has_an_original(n: Fraction, spot: Spot, offset: Offset) {
  require Spot.of(offset) == spot

  spec original = original_of(n, spot, offset)
  claim if count_around(n, offset) > 0 {
    original >= 0
      and is_copy(n, original, spot)
      and count_around(n, offset) * spot.thinning == count_on(original)
      and (count_on(original) % 4 == 0 or (spot == :grid_point and count_on(original) == 1))
  }

  if count_around(n, offset) > 0 {
    norm = spoke_norm(n, offset)
    spokes.count_by_norm(norm, n, offset)
    match spot {
      :grid_point => spokes.every_spoke_lands_from_the_grid(norm, offset)
      :mid_edge => landings_from_edge(norm, offset)
      :mid_cell => landings_from_cell(norm, offset)
    }

    jacobi.count_on_origin()
    prove original >= 0
    prove original == 0 or count_on(original) == 4 * trades.choices_on(original)
  }
}

proof fn rival_has_a_smaller_original(
  n: Fraction,
  best: Fraction,
  original: Int,
  spot: Spot,
  offset: Offset,
) {
  require Spot.of(offset) == spot, n.is_below(best), is_copy(best, original, spot)

  spec smaller = original_of(n, spot, offset)
  claim if count_around(n, offset) > 0 {
    0 <= smaller < original and count_around(n, offset) * spot.thinning == count_on(smaller)
  }

  has_an_original(n, spot, offset)
  if count_around(n, offset) > 0 {
    prove smaller * (n.bottom() * best.bottom()) < original * (n.bottom() * best.bottom())
  }
}

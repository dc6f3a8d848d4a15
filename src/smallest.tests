fn factors_of(found: Factorization?) -> List<Power> {
  some(:complete(factors)) = found else panic("expected a circle with points")
  factors
}

fn squared_radius(found: Factorization?) -> Nat { multiply_out(factors_of(found)) }

fn point_count(found: Factorization?) -> Nat { factorization.count_ways(factors_of(found)) }

// Says how many points each circle below the limit has, by visiting every point of a quadrant.
fn tally(limit: Size) -> List<Int> {
  var counts = List.filled(limit, 0)
  for x in 1..=(limit - 1).isqrt() {
    for y in 0..=(limit - 1 - x * x).isqrt() { counts[x * x + y * y] += 4 }
  }

  counts
}

test "the first circle with each count is the one that a tally finds" {
  var seen = Set<Int>()
  for n, count in tally(500_000) {
    if count == 0 or seen.has(count) { continue }
    seen.add(count)
    expect squared_radius(with_exactly(count)) == nat(n)
  }
}

// Tries every way of writing `choices` as a product of shares that don't rise.
fn plain_cheapest(choices: Int, largest_share: Int, at: Size) -> Nat? {
  if choices == 1 { return nat(1) }
  var best: Nat? = none
  for share in 2..=min(choices, largest_share) {
    if choices % share != 0 { continue }
    rest = plain_cheapest(choices / share, share, at + 1) else continue
    candidate = nat(split_primes.list[at]).pow(share - 1).mul(rest)
    if best is some(known) and is_less(known, candidate) { continue }
    best = candidate
  }

  best
}

test "the pruned search matches a full one" {
  for choices in List.filled_by(600, i => i + 1) + [1024, 2187, 4096, 5040, 7776, 16384] {
    expect squared_radius(with_exactly(4 * choices)) == plain_cheapest(choices, choices, 0)
  }
}

type Choices = Int where 0 < it < 1 << 61

test "the circle has the count that was asked for" (choices: Choices) {
  expect point_count(with_exactly(4 * choices)) == nat(4 * choices)
}

test "the first circle with at least each count is the one that a tally finds" {
  var record = 1
  for n, count in tally(500_000) {
    for wanted in record + 1..=count { expect squared_radius(with_at_least(wanted)) == nat(n) }
    record = max(record, count)
  }

  expect with_at_least(0) == :zero and with_at_least(1) == :zero
}

// Dropping one prime at most halves a count, so the best count is less than twice the least.
test "at least so many is the best of the exact counts from there up" {
  least = each(49, 100, 257, 1000)
  var best = squared_radius(with_exactly(4 * least))
  for choices in least..2 * least {
    rival = squared_radius(with_exactly(4 * choices))
    if is_less(rival, best) { best = rival }
  }

  expect squared_radius(with_at_least(4 * least)) == best
}

test "the two searches agree on large counts" {
  least = each(1_000_000, 1_000_000_000_000, 1 << 62)
  found = with_at_least(least)
  count = point_count(found).to_integer().to_int() else panic("it's less than twice the least")
  expect count >= least and with_exactly(count) == found
}

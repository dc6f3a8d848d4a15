import big { Nat }

fn squared_radius(circle: Circle?) -> Nat {
  some(:factored(factors)) = circle else panic("expected a circle with points")
  multiply_out(factors)
}

// Says how many points each circle below the limit has, by visiting every point of a quadrant.
fn tally(limit: Size) -> List<Int> {
  var counts = List.filled(limit, 0)
  for x in 1..=(limit - 1).isqrt() {
    for y in 0..=(limit - 1 - x * x).isqrt() { counts[x * x + y * y] += 4 }
  }

  counts
}

test "the first circle with each count is the one that a tally finds" {
  var seen = Set<Int>()
  for n, count in tally(500_000) {
    if count == 0 or seen.has(count) { continue }
    seen.add(count)
    expect squared_radius(with_exactly(count)) == nat(n)
  }
}

// Tries every way of writing `choices` as a product of shares that don't rise.
fn plain_cheapest(choices: Int, largest_share: Int, at: Size) -> Nat? {
  if choices == 1 { return nat(1) }
  var best: Nat? = none
  for share in 2..=min(choices, largest_share) {
    if choices % share != 0 { continue }
    rest = plain_cheapest(choices / share, share, at + 1) else continue
    candidate = nat(split_primes[at]).pow(share - 1).mul(rest)
    if best is some(known) and is_less(known, candidate) { continue }
    best = candidate
  }

  best
}

test "the pruned search matches a full one" {
  for choices in List.filled_by(600, i => i + 1) + [1024, 2187, 4096, 5040, 7776, 16384] {
    expect squared_radius(with_exactly(4 * choices)) == plain_cheapest(choices, choices, 0)
  }
}

type Choices = Int where 0 < it < 1 << 61

test "the circle has the count that was asked for" (choices: Choices) {
  expect with_exactly(4 * choices)?.point_count() == nat(4 * choices)
}

import ./helpers { mersenne }

// Modulo this prime, a group has about as many points as the prime itself, so no more than one of
// its primes is above the first bound, and that one is within stage two's reach.
test "stage two finishes what stage one leaves" {
  prime = nat(1_000_003)
  n = mersenne(127).mul(prime)
  is_prime = primes.sieve(first_bound * stage_two_reach)
  var left_by_stage_one = 0
  for seed in 6..22 {
    (first_curve, start) = suyama_curve(n, seed)
    var curve = first_curve
    point = curve.stage_one(start, is_prime[..first_bound])
    if curve.ring.shared_divisor(point.z) == nat(1) { left_by_stage_one += 1 }
    expect try_curve(n, seed, first_bound, is_prime) == prime
  }

  expect 0 < left_by_stage_one < 16
}

test "the 16-digit factor of the eighth Fermat number is found" {
  n = nat(1).shl(256).add(nat(1))
  var round = 0
  while find_divisor(n, round) is none { round += 1 }
  expect find_divisor(n, round) == nat(1238926361552897)
}

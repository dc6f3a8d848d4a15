import ./helpers { mersenne }
import ./primes { small_primes }

test "a product of two small primes is split" (first: u8, second: u8) {
  (p, q) = (small_primes.list[1000 + Int(first)], small_primes.list[2000 + Int(second)])
  divisor = find_divisor(nat(p * q), 1 << 16)
  expect divisor == nat(p) or divisor == nat(q)
}

test "a small factor of a long number is found" {
  expect find_divisor(mersenne(127).mul(nat(1_000_003)), 1 << 16) == nat(1_000_003)
}

test "it gives up when every factor is large" {
  expect find_divisor(mersenne(61).mul(mersenne(89)), 256) is none
}

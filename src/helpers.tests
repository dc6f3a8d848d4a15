import big { Nat }
import ./naturals { nat, subtract }

pub fn number(digits: Str) -> Nat { Nat.parse_decimal(digits) else panic("expected digits") }

pub fn mersenne(bits: Size) -> Nat { subtract(nat(1).shl(bits), nat(1)) }

pub fn is_prime_by_division(n: Int) -> Bool {
  if n < 2 { return false }
  for divisor in 2..=n.isqrt() {
    if n % divisor == 0 { return false }
  }

  true
}

// Carries go wrong at words that are all zeros or all ones, so those are generated often.
pub type Word = empty | full | plain(u64) | scrambled(u64)

pub fn to_words(choices: [Word]) -> List<u64> {
  choices.map(choice => match choice {
    :empty => u64(0)
    :full => u64.max_value()
    :plain(word) => word
    :scrambled(seed) => (seed +% 1) *% 0x9e37_79b9_7f4a_7c15
  })
}

// Tries every x, leftward over the top of the circle and then back under it.
pub fn points_by_search(squared_radius: Int) -> List<(Int, Int)> {
  radius = squared_radius.isqrt()
  var upper = List<(Int, Int)>()
  for x in reverse -radius..=radius {
    y = (squared_radius - x * x).isqrt()
    if x * x + y * y == squared_radius { upper.push((x, y)) }
  }

  upper + upper.reversed().filter(((_, y)) => y > 0).map(((x, y)) => (x, -y))
}

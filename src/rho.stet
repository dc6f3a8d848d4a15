// Pollard's rho method, in Brent's form. The walk x -> x² + c starts to repeat modulo a prime p
// after about √p steps, and p then divides the difference between two of its values.
import big { Nat }
import ./modular { Residue, Ring }
import ./naturals { nat }

// This many differences are multiplied together for each gcd.
const batch_size = 128

type Walk { increment: Residue, position: Residue, landmark: Residue }

// Takes some steps, and returns the divisor of the modulus that they reveal, which may be 1.
fn Walk.advance(edit self, edit ring: Ring, steps: Int) -> Nat {
  var product = ring.one(), difference = ring.one()
  for _ in 0..steps {
    ring.square(edit @position)
    ring.add(edit @position, @increment)
    difference.copy_from(@position)
    ring.subtract(edit difference, @landmark)
    ring.multiply(edit product, difference)
  }

  ring.shared_divisor(product)
}

// Looks for a divisor of an odd number, other than 1 and itself. It's likely to succeed if the
// number is composite, and has a prime factor below the square of `longest_lap`.
pub fn find_divisor(n: Nat, longest_lap: Int) -> Nat? {
  var ring = Ring(n), increment = 1
  loop {
    divisor = try first_repeat(edit ring, increment, longest_lap)
    if divisor != n { return divisor }
    increment += 1  // That walk repeated modulo all the primes at once.
  }
}

fn first_repeat(edit ring: Ring, increment: Int, longest_lap: Int) -> Nat? {
  start = ring.residue(nat(2))
  var walk = Walk { increment: ring.residue(nat(increment)), position: start, landmark: start }
  var lap = 1
  while lap <= longest_lap {
    walk.landmark = walk.position
    steps = min(lap, batch_size)
    for _ in 0..lap / steps {
      var replay = copy walk
      revealed = walk.advance(edit ring, steps)
      if revealed == nat(1) { continue }
      if revealed != ring.modulus { return revealed }

      // All the primes turned up in this batch, so find the first.
      loop {
        divisor = replay.advance(edit ring, 1)
        if divisor != nat(1) { return divisor }
      }
    }

    lap *= 2
  }

  none
}

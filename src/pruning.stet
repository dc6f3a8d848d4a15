// Works out which partial products can still become a spoke that ends on the grid. If its primes'
// pieces fall in few classes, a circle can have one such spoke among 2^100, and tables of all the
// products would never fit.
import ./center { Offset, Scale }
import ./classes { Class }

// `choices` has the classes of each factor's pieces. For each factor, this returns the classes that
// are worth keeping in its table, once it's been multiplied in.
pub fn useful_classes(
  choices: [Set<Class>],
  goes_in_rows: [Bool],
  offset: Offset,
) -> List<Set<Class>> {
  scale = offset.scale
  units = Set.of(classes.units(scale))
  var reached = [units, units], reached_before = List<Set<Class>>()
  for at, pieces in choices {
    side = Int(goes_in_rows[at])
    reached_before.push(reached[side])
    reached[side] = products(reached[side], pieces, scale)
  }

  landing = Set.of([Class.landing(offset)])
  var wanted = [
    leading_to(landing, reached[0], reached[1], scale),
    leading_to(landing, reached[1], reached[0], scale),
  ]

  var useful = List.filled(choices.size, Set<Class>())
  for at, pieces in reverse choices {
    side = Int(goes_in_rows[at])
    useful[at] = copy wanted[side]
    wanted[side] = leading_to(useful[at], reached_before[at], pieces, scale)
  }

  useful
}

fn products(left: Set<Class>, right: Set<Class>, scale: Scale) -> Set<Class> {
  var found = Set<Class>()
  for a in left {
    for b in right { found.add(a.mul(b, scale)) }
  }

  found
}

// The starts that give a goal when they're multiplied by some step.
fn leading_to(
  goals: Set<Class>,
  starts: Set<Class>,
  steps: Set<Class>,
  scale: Scale,
) -> Set<Class> {
  var kept = copy starts
  kept.retain(start => steps.any(step => goals.has(start.mul(step, scale))))
  kept
}

// Works out which partial products can still become a spoke that ends on the grid. If its primes'
// pieces fall in few classes, a circle can have one such spoke among 2^100, and tables of all the
// products would never fit.
import ./center { Offset, Scale }
import ./classes { Class }

// The number of products in each class. It's a float because a useless class can have any number.
pub type Counts = Map<Class, F64>

pub fn counts_of(list: [Class]) -> Counts {
  var counts = Map<Class, F64>()
  for class in list { counts.get_or_insert(class, 0.0) += 1.0 }
  counts
}

// A spoke is one piece from each of `choices`, times `fixed`, turned by some right angles. Item k
// of the result counts the products of the first k choices that are part of a spoke that lands.
pub fn useful_products(choices: [Counts], fixed: Class, offset: Offset) -> List<Counts> {
  scale = offset.scale
  var stages: List<Counts> = [counts_of([Class.one(scale)])]
  for at, pieces in choices { stages.push(products(stages[at], pieces, scale)) }

  turns = classes.units(scale).map(unit => unit.mul(fixed, scale))
  stages[choices.size].retain((class, _) => turns.any(turn => class.mul(turn, scale).lands(offset)))
  for at, pieces in reverse choices {
    stages[at] = leading_to(stages[at + 1], stages[at], pieces, scale)
  }

  stages
}

fn products(left: Counts, right: Counts, scale: Scale) -> Counts {
  var found = Map<Class, F64>()
  for a, a_count in left {
    for b, b_count in right {
      found.get_or_insert(a.mul(b, scale), 0.0) += a_count * b_count
    }
  }

  found
}

// The starts that give a goal when they're multiplied by some step.
fn leading_to(goals: Counts, starts: Counts, steps: Counts, scale: Scale) -> Counts {
  var kept = copy starts
  kept.retain((start, _) => steps.any((step, _) => goals.has(start.mul(step, scale))))
  kept
}

// Finds a quick lower bound on the number of spokes that end on the grid. Counting them exactly can
// take minutes, when the count has thousands of digits.
import ./center { Offset, Scale }
import ./classes { Class }
import ./pieces { Recipe, piece_classes }
import ./product { Power }

// It's 0 just if no spoke lands.
pub fn least_count(factors: [Power], offset: Offset) -> F64 {
  scale = offset.scale

  // Each class that can still land has at least `least` spokes.
  var reached = Set.of(classes.units(scale)), least = 1.0
  for factor in factors {
    if not Recipe.of(factor, scale).mixes_freely {
      reached = products(reached, piece_classes(factor, scale), scale)
      continue
    }

    z = pieces.seed(factor.base)
    both = [Class.of(z, scale), Class.of(z.conjugate(), scale)]
    var copies = 0
    while copies < factor.exponent {
      more = products(reached, both, scale)
      if more.size == reached.size { break }
      reached = more
      copies += 1
    }

    // Further copies reach no more classes, so any `copies + 1` mixtures in a row reach them all.
    reached = products(reached, [Class.of_power(z, factor.exponent - copies, scale)], scale)
    least *= F64((factor.exponent - copies) / (copies + 1)) + 1.0
  }

  if reached.has(Class.landing(offset)) { least } else { 0.0 }
}

fn products(left: Set<Class>, right: [Class], scale: Scale) -> Set<Class> {
  var found = Set<Class>()
  for a in left {
    for b in right { found.add(a.mul(b, scale)) }
  }

  found
}

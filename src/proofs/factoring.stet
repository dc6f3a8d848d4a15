// Lemmas for the claims in factoring.stet.
part of factoring

proof fn power_of_multiple(rest: Int, prime: Int, copies: Int, exponent: Int) {
  require copies >= 0, exponent >= 0
  claim power(rest * power(prime, copies), exponent)
    == power(rest, exponent) * power(prime, copies * exponent)

  if exponent > 0 {
    power_of_multiple(rest, prime, copies, exponent - 1)
    big.exponents_add(prime, copies, copies * (exponent - 1))
  }
}

proof fn product_without(terms: [Power], at: Int) {
  require 0 <= at < terms.size
  claim product_of(terms) == terms[at].value() * product_of(terms.swap_removed(at))

  if at < terms.size - 1 {
    (front, rest) = (terms[..terms.size - 1], terms.swap_removed(at))
    product.product_around(front, at)
    product.product_around(rest, at)
    prove rest[..at] + rest[at + 1..] == front[..at] + front[at + 1..]
  }
}

proof fn product_with_last(list: [Pending]) {
  require list.size > 0
  claim product_of(terms_of(list))
    == product_of(terms_of(list[..list.size - 1])) * list[list.size - 1].term.value()
}

proof fn product_of_copies(terms: [Power], term: Power) {
  require every other in terms { other == term }
  claim product_of(terms) == power(term.base.value(), terms.size * term.exponent)

  if not terms.is_empty() {
    product_of_copies(terms[..terms.size - 1], term)
    big.exponents_add(term.base.value(), (terms.size - 1) * term.exponent, term.exponent)
  }
}

proof fn parts_have_no_new_divisors(found: [Power], rest: Int, prime: Int, copies: Int) {
  require every factor in found {
    not divides(factor.base.value(), rest * power(prime, copies))
  }

  claim every factor in found {
    not divides(factor.base.value(), rest)
      and (copies <= 0 or not divides(factor.base.value(), prime))
  }
}

proof fn split_has_no_new_divisor(base: Nat, term: Power, parts: [Power]) {
  require is_split_of(term, parts), not divides(base.value(), term.base.value())
  claim every part in parts { not divides(base.value(), part.base.value()) }
}

proof fn roots_are_a_split(term: Power, roots: [Power]) {
  require roots.size > 0, every root in roots { root == roots[0] }
  require roots[0].exponent == term.exponent
  require power(roots[0].base.value(), roots.size) == term.base.value()
  claim is_split_of(term, roots)

  base = roots[0].base.value()
  product_of_copies(roots, roots[0])
  power_of_multiple(1, base, roots.size, term.exponent)
  product.power_of_one(term.exponent)
}

import ./gaussian { Gaussian }
import ./helpers { OneToFour, center_behind }
import ./tables { Tables }

test "a plan counts the entries that its tables get" (scale: Scale, exponents: [OneToFour; 4]) {
  [a, b, c, d] = exponents
  factors = product.parse("2 * 7^2 * 5^{a} * 13^{b} * 17^{c} * 29^{d} * 37")
  var spoke = Class.one(scale)
  for factor in factors { spoke = spoke.mul(piece_classes(factor, scale)[0], scale) }

  // A plan is only made for a circle that has points, and such a spoke lands from no center.
  if spoke.x.gcd(spoke.y).gcd(scale) != 1 { return }
  plan = Plan.of(factors, center_behind(Gaussian(spoke.x, spoke.y), scale).offset)
  tables = Tables(plan)
  expect F64(tables.rows.size) == plan.rows.extent(plan.rows.factors.size).count
  expect F64(tables.columns.size) == plan.columns.extent(plan.columns.factors.size).count
}

test "a long fixed factor keeps one table short, since each of its entries is as long" {
  plan = Plan.of(product.parse("2^1000000 * 5 * 13 * 17 * 29"), center.origin.offset)
  expect plan.rows.factors.is_empty() and plan.columns.factors.size == 4
  expect product.show(plan.rows.fixed) == "2^1000000" and plan.columns.fixed.is_empty()
}

test "the tables of 2 * 3^2 * 5^2 * 13, worked by hand" {
  expect Tables(product.parse("2 * 3^2 * 5^2 * 13"), center.origin.offset) == Tables {
    rows: [Gaussian(15, 3), Gaussian(3, 15)],
    columns: [Gaussian(5, 0), Gaussian(4, 3), Gaussian(3, 4)],
  }
}

test "the tables stay balanced when the largest exponent comes last" {
  tables = Tables(product.parse("5 * 13 * 17 * 29 * 37^15"), center.origin.offset)
  expect tables.rows.size == 16 and tables.columns.size == 16
}

test "a prime that divides the scale gives one useful column, however high its power" {
  tables = Tables(product.parse("5^1000 * 13"), Offset { x: 1, y: 2, scale: 5 })
  expect tables.rows == [Gaussian(3, 2), Gaussian(2, 3)] and tables.columns.size == 1
}

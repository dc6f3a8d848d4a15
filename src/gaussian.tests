test "products and powers, worked by hand" {
  expect Gaussian(2, 1).mul(Gaussian(3, 2)) == Gaussian(4, 7)
  expect Gaussian(2, 1).mul(Gaussian(3, 2).conjugate()) == Gaussian(8, -1)
  expect Gaussian(2, 1).pow(5) == Gaussian(-38, 41)
  expect Gaussian(1, 1).pow(400) == Gaussian.real(Nat.from_u64(1).shl(200))
}

test "all four turns of a point lead back to the first quadrant" {
  point = each(Gaussian(3, 0), Gaussian(3, 1), Gaussian(1, 3), Gaussian(2, 2))
  expect point.mul(Gaussian(0, 1).pow(each(0..4))).in_first_quadrant() == point
}

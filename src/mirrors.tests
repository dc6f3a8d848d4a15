import ./center { Center }

fn sizes_around(center: Str) -> Text {
  offset = Center.parse(center).offset
  List.filled_by(16, at => "{family_size(at, offset)}").join("")
}

test "around a whole center or the middle of a cell, families start in the first eighth" {
  expect sizes_around(each("0,0", "1/2,-1/2")) == "4840000000000000"
}

test "where fewer mirrors keep the grid, families are smaller and start later too" {
  expect sizes_around(each("1/2,0", "0,1/2")) == "2444200000000000"
  expect sizes_around(each("1/3,0", "1/3,1/2")) == "1222222210000000"
  expect sizes_around(each("0,1/3", "1/2,1/4")) == "2222100002221000"
  expect sizes_around("1/3,1/3") == "2210022222100000"
  expect sizes_around("1/3,2/3") == "2222221000000210"
  expect sizes_around("1/5,2/5") == "1111111111111111"
}

test "a spoke's sector is exact, however near it is to a mirror line" {
  turns = each(0..4)
  expect sector([5, 9], [0, 0], turns) == 4 * turns
  expect sector([5, 9], [1, 0], turns) == 4 * turns + 1
  expect sector([5, 9], [4, 9], turns) == 4 * turns + 1
  expect sector([5, 9], [5, 9], turns) == 4 * turns + 2
  expect sector([5, 9], [6, 9], turns) == 4 * turns + 3
}

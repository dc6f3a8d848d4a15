test "a center is a corner and an offset" {
  expect Center.parse("-5/6,9/4")
    == Center { corner: Gaussian(-1, 2), offset: Offset { x: 2, y: 3, scale: 12 } }
  expect Center.parse(each("0,0", "-0,00", "0/7,-0/5000")) == origin
}

test "a center is shown in lowest terms" {
  expect Center.parse("18/44,5/22").text() == "9/22,5/22"
  expect Center.parse("-10/12,-4/2").text() == "-5/6,-2"
}

test "a center's numbers may have any length" {
  zeros = "0".repeat(6000)
  expect Center.parse("-1{zeros}/3,1{zeros}/4{zeros}").text() == "-1{zeros}/3,1/4"
}

test "the limit is on the least common denominator, once it's reduced" {
  expect Center.parse(each("1/1000,0", "1/8,1/125", "3/3000,7/500")).offset.scale == 1000
  for text in ["1/1001,0", "1/7,1/143", "1/1000,1/3", "0,1/99999999999999999999999"] {
    expect Center.parse(text) fails :too_fine
  }
}

test "any other form of center is refused" {
  bad = each("", "-", "0.5", "+1", "--1", "1/-2", "1/", "/2", "1/2/3", " 1", "2^2", "2*3", "1,2")
  for text in ["{bad},0", "0,{bad}", "1"] { expect Center.parse(text) fails :not_a_pair }
  for text in ["1/0,0", "0,0/0"] { expect Center.parse(text) fails :zero_denominator }
}

data Small { top: i32, bottom: Int where 1 <= it <= 31 }

test "a center has the value that was written, and reads back the same" (x: Small, y: Small) {
  center = Center.parse("{x.top}/{x.bottom},{y.top}/{y.bottom}")
  Center { corner, offset } = center
  for (whole, part, given) in [(corner.x, offset.x, x), (corner.y, offset.y, y)] {
    expect whole.mul_int(offset.scale).add_int(part).mul_int(given.bottom)
      == Integer.from_int(given.top * offset.scale)
  }

  expect Center.parse(center.text()) == center
}

test "no text makes the center's parser panic" (text: Text) {
  _ = Center.parse(text) catch _ {}
}

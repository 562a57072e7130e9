const uneven = Axis { column: Column { name: "x", places: 0 }, breakpoints: [-10, 0, 40] }

test "a coordinate is located between uneven breakpoints" {
  expect uneven.locate(-10) == Position { index: 0, fraction: 0 }
  expect uneven.locate(-5) == Position { index: 0, fraction: whole / 2 }
  expect uneven.locate(10) == Position { index: 1, fraction: whole / 4 }
  expect uneven.locate(40) == Position { index: 2, fraction: 0 }
}

test "mixing rounds to the nearest integer, and a half upward" {
  expect mix(10, 20, whole / 4) == 13 and mix(20, 10, whole / 4) == 18
  expect mix(10, 11, whole / 4) == 10
  expect mix(0xffff_ffff, 0xffff_ffff, whole - 1) == 0xffff_ffff
}

test "a straight line is followed exactly" (start: u16, slope: u8, before: u16, after: u16) {
  length = Int(before) + after + 1
  fraction = fraction_between(0, length, before)
  expect Int(mix(start, u32(start + slope * length), fraction)) == start + Int(slope) * before
}

test "points are counted up to the reader's limit" {
  expect point_count([uneven, uneven]) == 9
  expect point_count(List.filled(19, uneven)) is none
}

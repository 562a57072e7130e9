import ./number { Units }

fn table_of(breakpoints: [List<Units>], scale: Scale, codes: [u32]) -> Table {
  column = Column { name: "x", places: 0 }
  axes = breakpoints.map(each_axis => Axis { column, breakpoints: each_axis })
  Table { axes, value: column, scale, cells: pack_codes(codes, scale.bits) }
}

// Its rows are -100, -90, -30 and -80, -50, -40.
fn small_table() -> Table {
  table_of([[0, 10], [-4, 0, 100]], Scale { base: -100, step: 10, bits: 3 }, [0, 1, 7, 2, 5, 6])
}

test "codes are packed lowest bit first" {
  expect pack_codes([6, 1, 4], 3) == [0b00_001_110, 0b1]
  expect pack_codes([0xabc, 0x123], 12) == [0xbc, 0x3a, 0x12]
}

test "codes of any width are unpacked as they were" (numbers: List<u32>, bits: Bits) {
  codes = numbers.map(number => u32(Int(number) % (1 << bits)))
  bytes = pack_codes(codes, bits)
  expect bytes.size == packed_size(codes.size, bits)
  for cell, code in codes { expect unpack_code(bytes, cell, bits) == code }
}

test "answers worked by hand" {
  table = small_table()
  expect table.lookup([0, -4]) == -100 and table.lookup([10, 100]) == -40
  expect table.lookup([5, 0]) == -70 and table.lookup([0, 25]) == -75
  expect table.lookup([5, -2]) == -80
}

test "a question just outside is refused, and the refusal names the axis" {
  table = small_table()
  expect table.lookup([each(-1, 11, Int.min_value()), 0]) fails OutOfRange { axis: 0 }
  expect table.lookup([5, each(-5, 101, Int.max_value())]) fails OutOfRange { axis: 1 }
}

test "an axis with one breakpoint answers only there" {
  table = table_of([[7], [0, 2]], Scale { base: 0, step: 8, bits: 1 }, [0, 1])
  expect table.lookup([7, 1]) == 4
  expect table.lookup([each(6, 8), 1]) fails OutOfRange { axis: 0 }
}

test "the widest table doesn't overflow" {
  limit = number.max_units
  scale = Scale { base: i32(-limit), step: 1, bits: 31 }
  table = table_of([[-limit, limit]], scale, [0, u32(2 * limit)])
  expect table.lookup([-limit]) == i32(-limit) and table.lookup([limit]) == i32(limit)
  expect table.lookup([0]) == 0
}

// The packed table, and its reader.
//
// A cell holds a code of `bits` bits, which stands for the value base + code × step. The cells
// are in order with the last axis changing fastest, and are packed lowest bit first.
part proofs/packed

import ./axis { Axis, Column, Position, entry_at, mix, points, whole }

pub type Bits = Int where 1 <= it <= 31

pub data Scale { base: i32, step: i32, bits: Bits } where is_scale(base, step, bits)

// Every code has to stand for a value that fits in 32 bits.
pub fn is_scale(base: i32, step: i32, bits: Bits) -> Bool {
  step >= 1 and Int(base) + ((1 << bits) - 1) * Int(step) <= Int(i32.max_value())
}

pub data Table { axes: List<Axis>, value: Column, scale: Scale, cells: List<u8> }
  where fills(axes, cells, scale.bits)

// Whether the bytes hold one cell for each grid point.
pub fn fills(axes: [Axis], cells: [u8], bits: Bits) -> Bool {
  axes.size > 0 and axis.point_count(axes) is some(count) and cells.size == packed_size(count, bits)
}

fn packed_size(count: Size, bits: Bits) -> Int { (count * bits + 7) / 8 }

pub fn pack_codes(codes: [u32], bits: Bits) -> List<u8> {
  proved require codes.all(code => Int(code) < 1 << bits)
  claim result.size == (codes.size * bits + 7) / 8

  var bytes = List<u8>(), pending = u64(0), pending_bits = 0
  for i, code in codes {
    invariant 0 <= pending_bits < 8 and pending < 1 << pending_bits
    invariant 8 * bytes.size + pending_bits == i * bits

    pending |= u64(code) << pending_bits
    pending_bits += bits
    while pending_bits >= 8 {
      invariant 0 <= pending_bits < 40 and pending < 1 << pending_bits
      invariant 8 * bytes.size + pending_bits == (i + 1) * bits

      bytes.push(u8.wrap(pending))
      pending >>= 8
      pending_bits -= 8
    }
  }

  if pending_bits > 0 { bytes.push(u8(pending)) }
  bytes
}

// The bytes that a cell touches are one number, lowest byte first, and its code is `bits` bits of
// that.
spec fn code_in(bytes: [u8], cell: Int, bits: Bits) -> Int {
  opaque

  require cell >= 0, (cell + 1) * bits <= 8 * bytes.size
  claim 0 <= result < 1 << bits

  first_bit = cell * bits
  (little_endian(bytes[first_bit / 8..(first_bit + bits + 7) / 8]) >> (first_bit % 8)) % (1 << bits)
}

fn unpack_code(bytes: [u8], cell: Size, bits: Bits) -> u32 {
  proved require (cell + 1) * bits <= 8 * bytes.size
  claim result == code_in(bytes, cell, bits)

  first_bit = cell * bits
  var word = u64(0)
  for i, byte in bytes[first_bit / 8..(first_bit + bits + 7) / 8] { word |= u64(byte) << (8 * i) }
  u32((word >> (first_bit % 8)) & ((u64(1) << bits) - 1))
}

pub spec fn Table.covers(self, question: [Int]) -> Bool {
  question.size == @axes.size and every i, axis in @axes { axis.covers(question[i]) }
}

// The value that's stored for a grid point.
spec fn Table.value_at(self, point: [Int]) -> Int {
  require point.size == @axes.size
  claim @scale.base <= result <= @scale.base + @scale.span()

  @scale.base + code_in(@cells, entry_at(@axes, point, @axes.size), @scale.bits) * @scale.step
}

// From the lowest code's value to the highest's.
pub spec fn Scale.span(self) -> Int { ((1 << @bits) - 1) * @step }

// The values of the cells around a point, along the first `count` axes. Where the point is on a
// breakpoint, the cells on either side of that don't count.
spec fn Table.values_around(self, point: [Int], count: Int) -> [Int] {
  require 0 <= count <= @axes.size, @covers(point)

  if count == 0 { return [@value_at(point)] }
  i = count - 1
  (low, high) = (@axes[i].below(point[i]), @axes[i].above(point[i]))
  if low == high { return @values_around(point, i) }
  @values_around(point.with_item_at(i, low), i) + @values_around(point.with_item_at(i, high), i)
}

// Exact linear interpolation along the first `count` axes gives weighted_sum / total_weight.
spec fn Table.weighted_sum(self, point: [Int], count: Int) -> Int {
  require 0 <= count <= @axes.size, @covers(point)

  if count == 0 { return @value_at(point) }
  i = count - 1
  (low, high) = (@axes[i].below(point[i]), @axes[i].above(point[i]))
  if low == high { return @weighted_sum(point, i) }
  (high - point[i]) * @weighted_sum(point.with_item_at(i, low), i)
    + (point[i] - low) * @weighted_sum(point.with_item_at(i, high), i)
}

spec fn Table.total_weight(self, point: [Int], count: Int) -> Int {
  require 0 <= count <= @axes.size, @covers(point)
  claim result >= 1

  if count == 0 { return 1 }
  i = count - 1
  max(@axes[i].above(point[i]) - @axes[i].below(point[i]), 1) * @total_weight(point, i)
}

spec fn Table.is_between_cells(self, point: [Int], count: Int, answer: Int) -> Bool {
  require 0 <= count <= @axes.size, @covers(point)

  values = @values_around(point, count)
  values.any(value => value <= answer) and values.any(value => value >= answer)
}

// Each axis may add half a unit by rounding, and one part in 2^31 of the scale's span by its
// fraction.
spec fn Table.is_near_exact(self, point: [Int], count: Int, answer: Int) -> Bool {
  require 0 <= count <= @axes.size, @covers(point)

  weight = @total_weight(point, count)
  (answer * weight - @weighted_sum(point, count)).abs() * whole
    <= count * (whole / 2 + @scale.span()) * weight
}

// The question's coordinate on this axis is outside the table.
pub data OutOfRange { axis: Size }

// Answers a question, which has one coordinate for each axis.
pub fn Table.lookup(self, question: [Int]) -> i32 fails OutOfRange {
  require question.size == @axes.size

  // It refuses every question that's outside the table, and no other.
  claim succeeds == every i, axis in @axes {
    axis.breakpoints[0] <= question[i] <= axis.breakpoints[axis.breakpoints.size - 1]
  }

  claim if fails refusal {
    refusal.axis < @axes.size and not @axes[refusal.axis].covers(question[refusal.axis])
  }

  // On a grid point it gives that cell's value, and it's never above or below all the cells around.
  claim if succeeds and axis.is_grid_point(@axes, question) { result == @value_at(question) }
  claim if succeeds { @is_between_cells(question, @axes.size, result) }

  // It's what linear interpolation gives, but for rounding.
  claim if succeeds { @is_near_exact(question, @axes.size, result) }

  var positions = List<Position>(), cell = 0
  for i, axis in @axes {
    invariant positions.size == i and cell == entry_at(@axes, question, i)
    invariant every j in 0..i { @axes[j].is_at(positions[j], question[j]) }

    proof points_are_few(self, i + 1)
    coordinate = question[i]
    if coordinate < axis.first() or coordinate > axis.last() { fail OutOfRange { axis: i } }
    position = axis.locate(coordinate)
    cell = cell * axis.breakpoints.size + position.index
    positions.push(position)
  }

  proof points_are_few(self, @axes.size)
  proof if axis.is_grid_point(@axes, question) {
    one_cell_on_a_grid_point(self, question, @axes.size)
  }

  i32(Int(@scale.base) + @blend(positions, cell, 1, proof_only(question)))
}

// Returns a height above the base, interpolated from `cell` along the first axes, one for each
// position. Each mix rounds, so the order matters: the first axis is mixed first.
//
// `point` is the question, moved to the cell's own breakpoints on the later axes.
fn Table.blend(
  self,
  positions: [Position],
  cell: Size,
  stride: Size,
  point: ProofOnly<List<Int>>,
) -> u32 {
  proved require positions.size <= @axes.size, @covers(point)
  proved require every i, position in positions { @axes[i].is_at(position, point[i]) }
  proved require cell == entry_at(@axes, point, @axes.size)
  proved require stride == stride_of(@axes, positions.size, @axes.size)
  claim result <= @scale.span()
  claim @is_between_cells(point, positions.size, @scale.base + result)
  claim @is_near_exact(point, positions.size, @scale.base + result)

  proof points_are_few(self, @axes.size)
  position = positions.last() else return unpack_code(@cells, cell, @scale.bits) * u32(@scale.step)
  earlier = positions[..positions.size - 1]
  spec i = earlier.size
  proof strides_are_short(self, i)
  wider = stride * @axes[earlier.size].breakpoints.size
  spec below = point.with_item_at(i, @axes[i].below(point[i]))
  spec above = point.with_item_at(i, @axes[i].above(point[i]))
  proof neighbors_are_a_stride_apart(self, point, i)
  low = @blend(earlier, cell, wider, proof_only(below))

  // On a breakpoint, the next cell isn't needed, and the last breakpoint has none.
  if position.fraction == 0 {
    prove below == point
    return low
  }

  high = @blend(earlier, cell + stride, wider, proof_only(above))
  mixed = mix(low, high, position.fraction)
  proof mixing_stays_near(self, point, i, position, low, high, mixed)
  mixed
}

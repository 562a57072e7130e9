// The packed table, and its reader.
//
// A cell holds a code of `bits` bits, which stands for the value base + code × step. The cells
// are in order with the last axis changing fastest, and are packed lowest bit first.
import ./axis { Axis, Column, Position, mix }

pub type Bits = Int where 1 <= it <= 31

pub data Scale { base: i32, step: i32, bits: Bits } where is_scale(base, step, bits)

// Every code has to stand for a value that fits in 32 bits.
pub fn is_scale(base: i32, step: i32, bits: Bits) -> Bool {
  step >= 1 and Int(base) + ((1 << bits) - 1) * Int(step) <= Int(i32.max_value())
}

pub data Table { axes: List<Axis>, value: Column, scale: Scale, cells: List<u8> }
  where fills(axes, cells, scale.bits)

// Whether the bytes hold one cell for each grid point.
pub fn fills(axes: [Axis], cells: [u8], bits: Bits) -> Bool {
  axes.size > 0 and axis.point_count(axes) is some(count) and cells.size == packed_size(count, bits)
}

fn packed_size(count: Size, bits: Bits) -> Int { (count * bits + 7) / 8 }

pub fn pack_codes(codes: [u32], bits: Bits) -> List<u8> {
  require codes.all(code => Int(code) < 1 << bits)

  var bytes = List<u8>(), pending = u64(0), pending_bits = 0
  for code in codes {
    pending |= u64(code) << pending_bits
    pending_bits += bits
    while pending_bits >= 8 {
      bytes.push(u8.wrap(pending))
      pending >>= 8
      pending_bits -= 8
    }
  }

  if pending_bits > 0 { bytes.push(u8(pending)) }
  bytes
}

fn unpack_code(bytes: [u8], cell: Size, bits: Bits) -> u32 {
  first_bit = cell * bits
  var word = u64(0)
  for i, byte in bytes[first_bit / 8..(first_bit + bits + 7) / 8] { word |= u64(byte) << (8 * i) }
  u32((word >> (first_bit % 8)) & ((u64(1) << bits) - 1))
}

// The question's coordinate on this axis is outside the table.
pub data OutOfRange { axis: Size }

// Answers a question, which has one coordinate for each axis.
pub fn Table.lookup(self, question: [Int]) -> i32 fails OutOfRange {
  require question.size == @axes.size

  // It refuses every question that's outside the table, and no other.
  claim succeeds == every i, axis in @axes {
    axis.breakpoints[0] <= question[i] <= axis.breakpoints[axis.breakpoints.size - 1]
  }

  var positions = List<Position>(), cell = 0
  for i, axis in @axes {
    coordinate = question[i]
    if coordinate < axis.first() or coordinate > axis.last() { fail OutOfRange { axis: i } }
    position = axis.locate(coordinate)
    cell = cell * axis.breakpoints.size + position.index
    positions.push(position)
  }

  i32(Int(@scale.base) + @blend(positions, cell, 1))
}

// Returns a height above the base, interpolated from `cell` along the first axes, one for each
// position. Each mix rounds, so the order matters: the first axis is mixed first.
fn Table.blend(self, positions: [Position], cell: Size, stride: Size) -> u32 {
  position = positions.last() else return unpack_code(@cells, cell, @scale.bits) * u32(@scale.step)
  earlier = positions[..positions.size - 1]
  wider = stride * @axes[earlier.size].breakpoints.size
  low = @blend(earlier, cell, wider)

  // On a breakpoint, the next cell isn't needed, and the last breakpoint has none.
  if position.fraction == 0 { return low }
  mix(low, @blend(earlier, cell + stride, wider), position.fraction)
}

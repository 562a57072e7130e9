// The table as the user wrote it: its entries in the order of their lines, each with its
// coordinates first and its value last. Ignored columns are already gone.
import ./axis
import ./number { Number }

pub type Sheet {
  pub readonly names: List<Text>,  // It's empty if the input had no line of names.

  // Each axis's coordinates, in the order that they first appear, and each entry's indexes in them.
  pub readonly coordinates: List<List<Number>>,
  pub readonly indexes: List<u32> = [],
  pub readonly values: List<Number> = [],
  pub readonly lines: List<Size> = [],
  index_of: List<Map<Number, u32>>,
}
  claim @names.size != 1
    and @names.size <= axis.max_points
    and @coordinates.size == max(@names.size - 1, 0)
  claim @values.size <= axis.max_points and @lines.size == @values.size
  claim if @names.is_empty() { @values.is_empty() }
  claim @indexes.size == @values.size * @coordinates.size and @index_of.size == @coordinates.size
  claim every i, known in @coordinates {
    known.size <= @values.size and is_index_of(@index_of[i], known)
  }
  claim every row in 0..@values.size {
    every i, known in @coordinates { @indexes[slot(row, i, @coordinates.size)] < known.size }
  }

// Where an entry's index on axis i is kept.
pub spec fn slot(row: Int, i: Int, axes: Int) -> Int {
  opaque
  row * axes + i
}

spec fn is_index_of(index_of: Map<Number, u32>, known: [Number]) -> Bool {
  every number, index in index_of { known.get(index) == number }
}

// The number that an entry has in a column.
pub spec fn Sheet.number(self, row: Int, column: Int) -> Number {
  require 0 <= row < @values.size, 0 <= column < @names.size

  if column == @coordinates.size { return @values[row] }
  @coordinates[column][@indexes[slot(row, column, @coordinates.size)]]
}

pub fn Sheet.new(names: [Text]) -> Sheet {
  proved require names.size != 1, names.size <= axis.max_points

  axes = max(names.size - 1, 0)
  Sheet { names, coordinates: List.filled(axes, []), index_of: List.filled(axes, Map()) }
}

pub fn Sheet.add_row(edit self, numbers: [Number], line: Size) {
  proved require numbers.size == @names.size, @names.size > 0, @values.size < axis.max_points
  spec before = old self
  claim @values.size == before.values.size + 1 and @lines[before.values.size] == line
  claim every column, number in numbers { @number(before.values.size, column) == number }
  claim every row in 0..before.values.size {
    every column in 0..@names.size { @number(row, column) == before.number(row, column) }
  }

  spec axes = @coordinates.size
  for i in 0..@coordinates.size {
    invariant @coordinates.size == axes and @index_of.size == axes

    // Each axis adds one index, after those of the earlier entries.
    invariant @indexes.size == before.indexes.size + i and before.indexes.is_prefix_of(@indexes)
    invariant every j, known in @coordinates {
      known.size <= @values.size + Int(j < i)
        and is_index_of(@index_of[j], known)
        and before.coordinates[j].is_prefix_of(known)
    }

    invariant every j in 0..i {
      @coordinates[j].get(@indexes[before.indexes.size + j]) == numbers[j]
    }

    edit known = @coordinates[i]
    index = @index_of[i].get_or_insert(numbers[i], u32(known.size))
    if index == known.size { known.push(numbers[i]) }
    @indexes.push(index)
  }

  @values.push(numbers[@coordinates.size])
  @lines.push(line)
}

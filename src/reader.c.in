// Returns a cell's height above the base. Codes are packed lowest bit first.
static inline uint32_t $name_height(uint32_t cell) {
  const uint8_t *byte = $name_cells + (cell / 8 * $NAME_BITS + cell % 8 * $NAME_BITS / 8);
  unsigned skip = (unsigned)(cell % 8 * $NAME_BITS % 8), have;
  uint32_t code = (uint32_t)*byte >> skip;
  for (have = 8 - skip; have < $NAME_BITS; have += 8) code |= (uint32_t)*++byte << have;
  return (code & (((uint32_t)1 << $NAME_BITS) - 1)) * (uint32_t)$NAME_STEP;
}

// Interpolates from a cell along the first `axes` axes. A fraction has 31 bits.
static inline uint32_t $name_blend(const uint32_t *fractions, int axes, uint32_t cell,
                                   uint32_t stride) {
  const uint32_t whole = (uint32_t)1 << 31;
  uint32_t fraction, wider, low, high;
  if (axes == 0) return $name_height(cell);
  fraction = fractions[axes - 1];
  wider = stride * $name_sizes[axes - 1];
  low = $name_blend(fractions, axes - 1, cell, wider);
  if (fraction == 0) return low;
  high = $name_blend(fractions, axes - 1, cell + stride, wider);
  return (uint32_t)(((uint64_t)low * (whole - fraction) + (uint64_t)high * fraction + whole / 2) >> 31);
}

static inline int $name_lookup(const int32_t at[$NAME_AXES], int32_t *answer) {
  uint32_t fractions[$NAME_AXES], cell = 0, first = 0;
  int axis;
  for (axis = 0; axis < $NAME_AXES; axis++) {
    uint32_t size = $name_sizes[axis], low = first, high = first + size;
    int32_t start;
    if (at[axis] < $name_breakpoints[low] || at[axis] > $name_breakpoints[high - 1]) return axis + 1;
    while (high - low > 1) {
      uint32_t middle = low + (high - low) / 2;
      if ($name_breakpoints[middle] <= at[axis]) low = middle; else high = middle;
    }
    start = $name_breakpoints[low];
    fractions[axis] = at[axis] == start ? 0
      : (uint32_t)(((uint64_t)(at[axis] - start) << 31) / (uint32_t)($name_breakpoints[high] - start));
    cell = cell * size + (low - first);
    first += size;
  }
  *answer = (int32_t)($NAME_BASE + (int64_t)$name_blend(fractions, $NAME_AXES, cell, 1));
  return 0;
}

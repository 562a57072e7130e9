// A lookup table and its reader, written by thin. Don't edit it: run thin again.
//
//   int pump_1_lookup(const int32_t at[1], int32_t *answer);
//
//   at[0] is "x" in units of 0.00000001 (from 33333333 to 166666667), rounded from the table's 0.33333333333333 to 1.66666666666667
//   *answer is "v" in units of 0.0001 (within 100 at each original grid point)
//
// It returns 0 and sets *answer. If at[i] is out of range, it returns i + 1, and leaves *answer
// as it was.
#ifndef PUMP_1_THIN_TABLE
#define PUMP_1_THIN_TABLE

#include <stdint.h>

#define PUMP_1_AXES 1
#define PUMP_1_BITS 3
#define PUMP_1_BASE (0)
#define PUMP_1_STEP 2500

static const uint8_t pump_1_sizes[] = {
  3,
};

static const int32_t pump_1_breakpoints[] = {
  33333333, 100000000, 166666667,
};

static const uint8_t pump_1_cells[] = {
  24, 1,
};

// Returns a cell's height above the base. Codes are packed lowest bit first.
static inline uint32_t pump_1_height(uint32_t cell) {
  const uint8_t *byte = pump_1_cells + (cell / 8 * PUMP_1_BITS + cell % 8 * PUMP_1_BITS / 8);
  unsigned skip = (unsigned)(cell % 8 * PUMP_1_BITS % 8), have;
  uint32_t code = (uint32_t)*byte >> skip;
  for (have = 8 - skip; have < PUMP_1_BITS; have += 8) code |= (uint32_t)*++byte << have;
  return (code & (((uint32_t)1 << PUMP_1_BITS) - 1)) * (uint32_t)PUMP_1_STEP;
}

// Interpolates from a cell along the first `axes` axes. A fraction has 31 bits.
static inline uint32_t pump_1_blend(const uint32_t *fractions, int axes, uint32_t cell,
                                   uint32_t stride) {
  const uint32_t whole = (uint32_t)1 << 31;
  uint32_t fraction, wider, low, high;
  if (axes == 0) return pump_1_height(cell);
  fraction = fractions[axes - 1];
  wider = stride * pump_1_sizes[axes - 1];
  low = pump_1_blend(fractions, axes - 1, cell, wider);
  if (fraction == 0) return low;
  high = pump_1_blend(fractions, axes - 1, cell + stride, wider);
  return (uint32_t)(((uint64_t)low * (whole - fraction) + (uint64_t)high * fraction + whole / 2) >> 31);
}

static inline int pump_1_lookup(const int32_t at[PUMP_1_AXES], int32_t *answer) {
  uint32_t fractions[PUMP_1_AXES], cell = 0, first = 0;
  int axis;
  for (axis = 0; axis < PUMP_1_AXES; axis++) {
    uint32_t size = pump_1_sizes[axis], low = first, high = first + size;
    int32_t start;
    if (at[axis] < pump_1_breakpoints[low] || at[axis] > pump_1_breakpoints[high - 1]) return axis + 1;
    while (high - low > 1) {
      uint32_t middle = low + (high - low) / 2;
      if (pump_1_breakpoints[middle] <= at[axis]) low = middle; else high = middle;
    }
    start = pump_1_breakpoints[low];
    fractions[axis] = at[axis] == start ? 0
      : (uint32_t)(((uint64_t)(at[axis] - start) << 31) / (uint32_t)(pump_1_breakpoints[high] - start));
    cell = cell * size + (low - first);
    first += size;
  }
  *answer = (int32_t)(PUMP_1_BASE + (int64_t)pump_1_blend(fractions, PUMP_1_AXES, cell, 1));
  return 0;
}

#endif

// Why the pass down gives exact sums, and why rows that share a slot in the band never meet there.

part of down

// Where a tile's sample is kept: in which part, and in which of its Ints.
spec fn part_of(at: Int) -> Int { at / 16 * 2 + at % 2 }
spec fn lane_of(at: Int) -> Int { at % 16 / 2 }

// Returns a sample of one of a tile's rows.
pub spec fn sample(row: [[i32; 16]; part_count], at: Int) -> Int {
  opaque

  require 0 <= at < tile_size

  row[part_of(at)][2 * lane_of(at)]
}

// The first `thirds` of `row` have the tile's row `y`.
spec fn is_transposed(tile: Tile, row: [[i32; 16]; part_count], y: Int, thirds: Int) -> Bool {
  require 0 <= y < block_rows, thirds <= 3

  every at in 0..16 * thirds { row[part_of(at)][2 * lane_of(at)] == tile[at][y] }
}

// What the pass across makes of a tile's samples. Each has a light for every source row so far.
pub spec data Lines { lights: List<List<Int>>, height: Int } where lights.size <= tile_size

pub spec fn Lines.are_bounded(self) -> Bool {
  every at in 0..@lights.size {
    @lights[at].size == @height and model.is_within(@lights[at], 2 * light.middle)
  }
}

// `rows` have these lights, from source row `top` on. Past the last row they can have anything.
pub spec fn Lines.are_in(self, rows: [[[i32; 16]; part_count]], top: Int) -> Bool {
  every y in 0..rows.size {
    every at in 0..@lights.size {
      if @lights[at].get(top + y) is some(value) { sample(rows[y], at) == value - light.middle }
    }
  }
}

// `sums` have an output row's exact shares of the source rows before `end`.
pub spec fn Lines.are_summed(self, sums: Sums, row: Kernel, end: Int) -> Bool {
  opaque

  every at in 0..@lights.size {
    sums[part_of(at)][lane_of(at)] == initial_sum + model.partial_sum(row, @lights[at], end)
  }
}

// Row `y` of `levels` has the tile's finished samples, from `left` on.
pub spec fn Lines.are_written(
  self,
  levels: [u8],
  row_size: Int,
  left: Int,
  y: Int,
  row: Kernel,
) -> Bool {
  every x in left..left + @lights.size {
    grid.cell(levels, row_size, y, x) == model.clamped_level(model.filtered(row, @lights[x - left]))
  }
}

pub spec fn slot_of(row: Int, band_size: Int) -> Int {
  opaque

  require band_size > 0
  claim 0 <= result < band_size

  row.floor_mod(band_size)
}

pub proof fn slots_shift(row: Int, step: Int, band_size: Int) {
  require row >= 0, step >= 0, band_size > 0
  claim slot_of(slot_of(row, band_size) + step, band_size) == slot_of(row + step, band_size)

  place = row % band_size + step
  index_splits(row / band_size + place / band_size, place % band_size, band_size)
}

proof fn near_rows_have_other_slots(row: Int, later: Int, band_size: Int) {
  require 0 <= row < later < row + band_size

  about slot_of(row, band_size), slot_of(later, band_size)
  claim slot_of(row, band_size) != slot_of(later, band_size)
}

// The source rows from `from` on, as they're added to one output row.
spec data Summing { lines: Lines, row: Kernel, from: Int }

// `after` is `before` with a row's share added, by operators that wrap.
spec fn has_share(before: Sums, after: Sums, row: [[i32; 16]; part_count], weight: i32) -> Bool {
  every part in 0..part_count {
    every x in 0..8 {
      after[part][x] == before[part][x] +% (Int(row[part][2 * x]) * Int(weight))
    }
  }
}

// They never do wrap, since a sum stays under 2^48.
proof fn share_is_exact(
  lines: Lines,
  before: Sums,
  after: Sums,
  row: Kernel,
  end: Int,
  lights: [[i32; 16]; part_count],
) {
  require lines.are_bounded(), row.first <= end < min(row.end(), lines.height)
  require every at in 0..lines.lights.size {
    sample(lights, at) == lines.lights[at][end] - light.middle
  }

  require lines.are_summed(before, row, end),
    has_share(before, after, lights, row.weights[end - row.first])
  claim lines.are_summed(after, row, end + 1)

  prove every at in 0..lines.lights.size {
    after[part_of(at)][lane_of(at)]
      == initial_sum + model.partial_sum(row, lines.lights[at], end + 1)
  } by {
    model.sum_is_bounded(row, lines.lights[at], 2 * light.middle, end + 1)
  }
}

spec fn is_rounded(sums: Sums, lights: [u16; tile_size], at: Int) -> Bool {
  require 0 <= at < tile_size

  lights[at] == i32.wrap(sums[part_of(at)][lane_of(at)] >> fraction_bits).clamp(0, light.white)
}

// Nor does a finished sum wrap as it's narrowed, so overshoot is clamped on the side that it's on.
proof fn narrowing_is_exact(lines: Lines, sums: Sums, row: Kernel, lights: [u16; tile_size]) {
  require lines.are_bounded(), lines.are_summed(sums, row, row.end())
  require every at in 0..tile_size { is_rounded(sums, lights, at) }
  claim every at in 0..lines.lights.size {
    light.to_level(lights[at]) == model.clamped_level(model.filtered(row, lines.lights[at]))
  } by {
    model.sum_is_bounded(row, lines.lights[at], 2 * light.middle, row.end())
    model.sum_is_complete(row, lines.lights[at], row.end())
  }
}

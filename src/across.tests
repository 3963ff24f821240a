// Rounding to a level hides most small errors, so these tests compare the light itself.

import random

// Returns the filtered light of each of a block's rows.
fn filtered(columns: Columns, block: Block) -> List<List<Int>> {
  var rows = List.filled(block_rows, List<Int>())
  var window = columns.new_window(), tile = [[i32(0); block_rows]; tile_size]
  for number in 0..columns.tile_count() {
    columns.filter(block, u32(number), edit window, edit tile)
    for lanes in tile[..min(tile_size, columns.row_size - number * tile_size)] {
      for y in 0..block_rows { rows[y].push(Int(lanes[y]) + light.middle) }
    }
  }

  rows
}

// Filters a block whose levels are a function of x and y, and checks it against plain sums.
fn expect_exact(kernels: [Kernel], width: Int, layout: Layout, level: fn(Int, Int) -> u8) {
  channels = layout.channels
  row_size = width * channels
  pixels =
    List.filled_by(block_rows * row_size, at => level(at % row_size / channels, at / row_size))
  for y, row in filtered(Columns(kernels, layout), Block { pixels, row_size }) {
    expect row.size == kernels.size * channels
    for at, found in row {
      column = kernels[at / channels]
      var sum = kernel.one / 2
      for tap, weight in column.weights {
        sample = (column.first + tap) * channels + at % channels
        sum += Int(weight) * light.from_level(pixels[y * row_size + sample])
      }

      expect found == sum.floor_div(kernel.one)
    }
  }
}

type Width = Int where 1 <= it <= 300

test "the sums of the pass across are exact" (
  source: Width,
  target: Width,
  layout: Layout,
  seed: u32,
) {
  var rng = random.new(seed)
  expect_exact(kernel.for_axis(source, target), source, layout, (_, _) => u8(rng.below(256)))
}

test "a flat row stays exactly as it was" (source: Width, target: Width, level: u8) {
  block = Block { pixels: List.filled(block_rows * source, level), row_size: source }
  rows = filtered(Columns(kernel.for_axis(source, target), :gray), block)
  expect rows.all(row => row == List.filled(target, Int(light.from_level(level))))
}

// Rows are white just where a weight's high part, or its low part, is positive or is negative.
fn expect_extremes_exact(column: Kernel, layout: Layout) {
  split = Columns([column], :gray).plan.split
  expect_exact([column], column.end(), layout, (x, y) => {
    (high, low) = parts(column.weights.get(x - column.first) else 0, low_bits(split.pairs))
    part = if y % 2 == 0 { high } else { low }
    if (part > 0) == (y / 2 % 2 == 0) { 255 } else { 0 }
  })
}

test "the rows that give a kernel its largest sums don't overflow them" {
  source = each(5, 10, 11, 18, 24, 36, 41, 71, 530)
  layout = each(Layout.all)
  for column in kernel.for_axis(source, 10) { expect_extremes_exact(column, layout) }
}

test "the rows that give a very long kernel its largest sums don't overflow them" {
  expect_extremes_exact(kernel.for_axis(each(19_000, 40_000), 1)[0], each(Layout.all))
}

test "a step has room for low parts that are all as large as they can be" {
  (split, count) = each((Split.at_bit_16, 2), (Split.at_bit_15, 8), (Split.at_bit_14, 32))
  bits = low_bits(split.pairs)
  low = each(-(1 << (bits - 1)), (1 << (bits - 1)) - 1)

  // The last weight makes up the sum, and in the shortest kernel it's too large for another split.
  share = if count == 2 { -(1 << 20) } else { kernel.one / count }
  var weights = List.filled(count, i32(share + low))
  weights.push(i32(kernel.one - count * (share + low)))

  column = kernel.with_weights(weights)
  expect Columns([column], :gray).plan.split == split
  expect_extremes_exact(column, each(Layout.all))
}

test "the split follows the reduction" {
  (source, split) = each((100, Split.at_bit_16), (178, Split.at_bit_15), (700, Split.at_bit_14))
  expect Columns(kernel.for_axis(source, 100), :rgb).plan.split == split
}

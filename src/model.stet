// What the package has to compute, a sample at a time and in numbers that can't overflow. The
// claims compare the real passes with this, so it mustn't call them, or one slip would change both.

part proofs/model, proofs/pictures, proofs/pieces

import ./grid
import ./image { Layout }
import ./kernel { Kernel, one }
import ./light

// Returns the output's levels, a row after another. `source` has the source's rows.
pub spec fn picture(source: [List<u8>], layout: Layout, columns: [Kernel], rows: [Kernel]) -> [u8] {
  opaque

  claim result.size == rows.size * (columns.size * layout.channels)

  down = rows.last() else return []
  picture(source, layout, columns, rows[..rows.size - 1])
    + output_row(source, layout, columns, down)
}

// Returns the output row whose kernel is `down`.
pub spec fn output_row(
  source: [List<u8>],
  layout: Layout,
  columns: [Kernel],
  down: Kernel,
) -> [u8] {
  opaque

  claim result.size == columns.size * layout.channels
  claim every at in 0..result.size { result[at] == level(source, layout, columns, down, at) }

  range_list(0, columns.size * layout.channels).map(at => level(source, layout, columns, down, at))
}

// Returns that row's sample `at`.
pub spec fn level(
  source: [List<u8>],
  layout: Layout,
  columns: [Kernel],
  down: Kernel,
  at: Int,
) -> u8 {
  opaque

  require 0 <= at < columns.size * layout.channels

  clamped_level(filtered(down, column_lights(source, layout, columns, at)))
}

// Overshoot stops at black or white, however far it goes.
pub spec fn clamped_level(amount: Int) -> u8 {
  opaque

  claim if amount <= 0 { result == 0 }
  claim if amount >= light.white { result == 255 }

  light.to_level(amount.clamp(0, light.white))
}

// Returns what the pass across makes of one sample, in each of the source's rows.
pub spec fn column_lights(source: [List<u8>], layout: Layout, columns: [Kernel], at: Int) -> [Int] {
  opaque

  require 0 <= at < columns.size * layout.channels
  claim result.size == source.size
  claim every y in 0..source.size { result[y] == across(source[y], layout, columns, at) }

  source.map(row => across(row, layout, columns, at))
}

// Returns the light of one sample of a row, after the pass across.
pub spec fn across(row: [u8], layout: Layout, columns: [Kernel], at: Int) -> Int {
  opaque

  require 0 <= at < columns.size * layout.channels

  filtered(columns[at / layout.channels], channel_lights(row, layout, at % layout.channels))
}

// Returns the light of one channel of each of a row's pixels.
pub spec fn channel_lights(row: [u8], layout: Layout, channel: Int) -> [Int] {
  opaque

  require 0 <= channel < layout.channels
  claim result.size == row.size / layout.channels
  claim every x in 0..result.size {
    result[x] == light.from_level(row[x * layout.channels + channel])
  }

  range_list(0, row.size / layout.channels)
    .map(x => Int(light.from_level(row[x * layout.channels + channel])))
}

// Returns the weighted sum of the lights, rounded.
pub spec fn filtered(kernel: Kernel, lights: [Int]) -> Int {
  opaque

  sum = range_list(0, kernel.weights.size)
    .sum(at => kernel.weights[at] * (lights.get(kernel.first + at) else 0))
  (sum + one / 2).floor_div(one)
}

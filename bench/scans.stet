// Makes scans for the programs here, and gives them to the package whole or by rows.

import lanczos { Cut, Cutter, Dimensions, Image, Layout, Scaler }
import random

// Each row is a slice of `pattern`, so a scan needn't take the memory of all its pixels. A row
// starts `step` bytes after the one above, and they repeat every `period` rows.
pub type Scan {
  dimensions: Dimensions,
  layout: Layout,
  pattern: List<u8>,
  step: Size,
  period: Size,
}

// The squares are single pixels, in black and white.
pub fn checkerboard(dimensions: Dimensions, layout: Layout) -> Scan {
  step = layout.channels
  pattern = List.filled_by((dimensions.width + 1) * step, at => u8(at / step % 2 * 255))
  Scan { dimensions, layout, pattern, step, period: 2 }
}

// Alternate black and white columns, in gray.
pub fn lines(dimensions: Dimensions) -> Scan {
  Scan { ..checkerboard(dimensions, :gray), period: 1 }
}

// Uneven colors, which hold little more than one row in memory.
pub fn mottled(dimensions: Dimensions) -> Scan {
  period = 251
  pattern = List.filled_by(dimensions.width * 3 + period, at => u8.wrap(at * at / 7))
  Scan { dimensions, layout: :rgb, pattern, step: 1, period }
}

// Random colors. No row repeats, so all of them are in memory.
pub fn noise(dimensions: Dimensions) -> Scan {
  var rng = random.new(1)
  step = dimensions.width * 3
  pattern = List.filled_by(step * dimensions.height, _ => u8(rng.below(256)))
  Scan { dimensions, layout: :rgb, pattern, step, period: dimensions.height }
}

fn Scan.row_size(self) -> Size { @dimensions.width * @layout.channels }
fn Scan.row(self, y: Int) -> [u8] { @pattern[y % @period * @step..][..@row_size()] }

pub fn Scan.whole(self) -> Image {
  var pixels = List<u8>()
  pixels.reserve(@row_size() * @dimensions.height)
  for y in 0..@dimensions.height { pixels.extend(@row(y)) }
  Image(@dimensions, @layout, pixels)
}

pub fn Scan.scale_by_rows(self, target: Dimensions) -> Image {
  var scaler = Scaler(@dimensions, target, @layout)
  for y in 0..@dimensions.height { scaler.add_row(@row(y)) }
  scaler.finish()
}

pub fn Scan.cut_by_rows(self, cuts: [Cut]) -> List<Image> {
  var cutter = Cutter(@dimensions, cuts, @layout)
  for y in 0..@dimensions.height { cutter.add_row(@row(y)) }
  cutter.finish()
}

// Scales a picture that's all in memory. The output is cut into runs of rows, which the cores
// share.

import parallel
import ./across { Columns }
import ./decode { Block, block_rows }
import ./image { Dimensions, Image }
import ./kernel { Kernel }
import ./region { Region }

// Returns the pixels of the scaled picture.
pub fn scale(source: Image, target: Dimensions) -> List<u8> {
  scale_in_runs(source, target, run_count(source, target))
}

// Two neighboring runs both filter the source rows between them, which is the work of about six
// output rows. So there are only more than four runs when that's a small part of each.
fn run_count(source: Image, target: Dimensions) -> Int {
  samples = source.pixels.size + target.width * target.height * source.layout.channels
  if samples < 1 << 18 { return 1 }  // Waking the other cores would take longer.

  if target.height < 1024 { min(target.height.ceil_div(8), 4) } else { target.height / 512 * 4 }
}

fn scale_in_runs(source: Image, target: Dimensions, runs: Int) -> List<u8> {
  require 1 <= runs <= target.height

  columns = Columns(kernel.for_axis(source.dimensions.width, target.width), source.layout)
  rows = kernel.for_axis(source.dimensions.height, target.height)

  var pixels = List.filled(columns.row_size * target.height, u8(0))
  tops = List.filled_by(runs + 1, run => run * target.height / runs)

  // allow(slow-guard): There's only one bound to check for each run.
  parallel.parts(edit pixels, tops.map(top => top * columns.row_size), (run, edit levels) => {
    scale_run(source, columns, rows[tops[run]..tops[run + 1]], edit levels)
  })

  pixels
}

fn scale_run(source: Image, columns: Columns, rows: [Kernel], edit levels: [u8]) {
  row_size = source.dimensions.width * source.layout.channels
  var run = Region(columns, rows)
  for top in rows[0].first..rows[rows.size - 1].end() by block_rows {
    block = Block { pixels: source.pixels[top * row_size..], row_size }
    run.add_block(
      columns,
      rows,
      block,
      edit levels[run.rows_finished * columns.row_size..],
      proof_only([]),
    )
  }
}

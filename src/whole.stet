// Scales a picture that's all in memory. The output is cut into runs of rows, which the cores
// share.

import parallel
import ./across { Columns }
import ./decode { Block }
import ./image { Image }
import ./kernel { Kernel }
import ./model
import ./region { Region }
import ./sharing

// Returns the pixels that these kernels make of the picture.
pub fn filter(source: Image, columns: [Kernel], rows: [Kernel]) -> List<u8> {
  proved require kernel.are_for(columns, source.dimensions.width)
  proved require kernel.are_for(rows, source.dimensions.height)
  claim result == model.picture(source.rows(), source.layout, columns, rows)

  scale_in_runs(source, columns, rows, sharing.run_count(columns, rows, source.layout))
}

fn scale_in_runs(source: Image, kernels: [Kernel], rows: [Kernel], runs: Int) -> List<u8> {
  require 1 <= runs <= rows.size
  proved require kernel.are_for(kernels, source.dimensions.width)
  proved require kernel.are_for(rows, source.dimensions.height)
  claim result == model.picture(source.rows(), source.layout, kernels, rows)

  columns = Columns(kernels, source.layout)
  prove columns.reads_within(source.dimensions.width * source.layout.channels)

  var pixels = List.filled(columns.row_size * rows.size, u8(0))
  tops = List.filled_by(runs + 1, run => run * rows.size / runs)
  prove tops[0] == 0 and tops[runs] == rows.size

  // allow(slow-guard): There's only one bound to check for each run.
  parallel.parts(edit pixels, tops.map(top => top * columns.row_size), (run, edit levels) => {
    invariant 0 <= tops[run] <= rows.size
      and model.picture(source.rows(), source.layout, columns.kernels, rows[..tops[run]])
        .is_prefix_of(pixels)

    scale_run(source, columns, rows[tops[run]..tops[run + 1]], edit levels)
    proof model.pictures_join(
      source.rows(),
      source.layout,
      columns.kernels,
      rows,
      tops[run],
      tops[run + 1],
    )
  })

  pixels
}

fn scale_run(source: Image, columns: Columns, rows: [Kernel], edit levels: [u8]) {
  spec layout = columns.layout()

  require rows.size > 0
  proved require kernel.in_order(rows)
    and every row in rows { row.end() <= source.dimensions.height }
  proved require columns.reads_within(source.dimensions.width * source.layout.channels)
  claim model.picture(source.rows(), layout, columns.kernels, rows).is_prefix_of(levels)

  row_size = source.dimensions.width * source.layout.channels
  var run = Region(columns, rows, rows[0].first)
  proof region.source_grows(run, columns, rows, [], source.rows())
  while run.rows_finished < rows.size {
    invariant model.picture(source.rows(), layout, columns.kernels, rows[..run.rows_finished])
      .is_prefix_of(levels)

    finished = run.rows_finished
    block = Block { pixels: source.pixels[run.top * row_size..], row_size }
    proof decode.block_starts(block, source.pixels, source.rows(), 0, run.top)
    run.add_block(
      columns,
      rows,
      block,
      edit levels[finished * columns.row_size..],
      proof_only(source.rows()),
    )
    proof model.pictures_join(
      source.rows(),
      layout,
      columns.kernels,
      rows,
      finished,
      run.rows_finished,
    )
  }
}

import ../tests/helpers/pictures { MediumSide, noisy }
import ./image { Dimensions, Image }
import ./kernel { Span }
import ./whole

type Few = Int where 1 <= it <= 8

fn expect_same_as_whole(source: Image, target: Dimensions, count: Int, blocks: Int) {
  columns = kernel.for_axis(source.dimensions.width, target.width)
  rows = kernel.for_axis(source.dimensions.height, target.height)
  expect in_batches(source, columns, rows, count, blocks) == whole.filter(source, columns, rows)
}

// Gives the strips just the batches that their kernels read.
fn in_batches(
  source: Image,
  columns: [Kernel],
  rows: [Kernel],
  count: Int,
  blocks: Int,
) -> List<u8> {
  batch_rows = blocks * block_rows
  var top = rows[0].first / batch_rows * batch_rows
  above: ProofOnly<List<List<u8>>> = proof_only(source.rows()[..top])
  var strips = Strips(columns, rows, source.dimensions.width, source.layout, count, above)
  size = strips.source_row_size
  while top < rows[rows.size - 1].end() {
    bottom = min(top + batch_rows, source.dimensions.height)
    strips.add_rows(source.pixels[top * size..bottom * size], top, bottom)
    top = bottom
  }

  strips.finish()
}

test "the pixels are the same however many strips and batches there are" (
  from: (MediumSide, MediumSide),
  to: (MediumSide, MediumSide),
  count: Few,
  blocks: Few,
  layout: Layout,
  seed: u32,
) {
  source = noisy(Dimensions(from.0, from.1), layout, :any_level, seed)
  expect_same_as_whole(source, Dimensions(to.0, to.1), min(count, to.0), blocks)
}

test "strips give the whole scan's pixels when the output is joined in several goes" {
  expect_same_as_whole(noisy(Dimensions(90, 70), :rgb, :any_level, 1), Dimensions(1030, 260), 8, 1)
}

test "strips give the whole scan's pixels when the kernels start and end partway down" (
  start: u8,
  length: MediumSide,
  target: MediumSide,
  blocks: Few,
  seed: u32,
) {
  // The scan is just tall enough for the last start and the greatest length.
  source = noisy(Dimensions(9, 355), :gray, :any_level, seed)
  span = Span { size: 355, start, length, target }
  (columns, rows) = (kernel.for_axis(9, 4), each(kernel.alone(span), kernel.in_place(span)))
  expect in_batches(source, columns, rows, 2, blocks) == whole.filter(source, columns, rows)
}

import random
import ./image { Image }
import ./whole

type ShortSide = Int where 1 <= it <= 70
type Few = Int where 1 <= it <= 8

fn noise(dimensions: Dimensions, layout: Layout, seed: u32) -> Image {
  var rng = random.new(seed)
  size = dimensions.width * dimensions.height * layout.channels
  Image(dimensions, layout, List.filled_by(size, _ => u8(rng.below(256))))
}

fn expect_same_as_whole(source: Image, target: Dimensions, count: Int, blocks: Int) {
  var strips = Strips(source.dimensions, target, source.layout, count), bottom = 0
  for batch in source.pixels.chunks(blocks * block_rows * strips.source_row_size) {
    bottom += batch.size / strips.source_row_size
    strips.add_rows(batch, bottom)
  }

  columns = kernel.for_axis(source.dimensions.width, target.width)
  rows = kernel.for_axis(source.dimensions.height, target.height)
  expect strips.finish() == whole.filter(source, columns, rows)
}

test "the pixels are the same however many strips and batches there are" (
  from: (ShortSide, ShortSide),
  to: (ShortSide, ShortSide),
  count: Few,
  blocks: Few,
  layout: Layout,
  seed: u32,
) {
  source = noise(Dimensions(from.0, from.1), layout, seed)
  expect_same_as_whole(source, Dimensions(to.0, to.1), min(count, to.0), blocks)
}

test "and when the output is joined in several goes" {
  expect_same_as_whole(noise(Dimensions(90, 70), :rgb, 1), Dimensions(1030, 260), 8, 1)
}

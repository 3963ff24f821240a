// Why a block that's sliced from a picture's pixels has that picture's rows.

part of decode

// `pixels` has the source's rows from `first` on, and the block starts at one of them.
pub proof fn block_starts(block: Block, pixels: [u8], source: [List<u8>], first: Int, top: Int) {
  spec size = block.row_size

  require 0 <= first <= min(top, source.size), grid.has_rows(pixels, size, source[first..])
  require 0 <= (top - first) * size <= pixels.size, block.pixels == pixels[(top - first) * size..]

  claim block.starts_at(source, top)
}

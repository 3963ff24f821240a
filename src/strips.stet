// Shares a streamed picture among the cores. Only a few rows are at hand, so the output is cut into
// strips of columns.

import parallel
import ./across { Columns }
import ./decode { Block, block_rows }
import ./image { Dimensions, Layout }
import ./kernel { Kernel }
import ./region { Region }

pub type Strips {
  source_row_size: Size,
  target_row_size: Size,
  rows: List<Kernel>,
  strips: List<Strip>,
  // The output so far, which has `rows_joined` rows and room for the rest.
  pixels: List<u8>,
  rows_joined: Size = 0,
}

// `left` is where the strip starts in an output row. `levels` has its part of each row that's been
// finished but not joined, since a core can't be given a column of the output to write to.
type Strip { left: Size, columns: Columns, region: Region, levels: List<u8> = [] }

// Finished rows are joined once there are this many bytes of them, so that cores can share that
// too.
const join_bytes = 1 << 18

// Neighboring strips both decode the source columns between them, so none should be too narrow.
pub fn count_for(target: Dimensions) -> Int {
  if target.width < 1024 { min(target.width.ceil_div(16), 4) } else { 8 }
}

pub fn Strips.new(source: Dimensions, target: Dimensions, layout: Layout, count: Int) -> Strips {
  require 1 <= count <= target.width

  all_columns = kernel.for_axis(source.width, target.width)
  rows = kernel.for_axis(source.height, target.height)
  strips = parallel.filled_by(count, number => {
    (left, right) = (number * target.width / count, (number + 1) * target.width / count)
    columns = Columns(all_columns[left..right], layout)
    region = Region(columns, rows)
    Strip { left: left * layout.channels, columns, region }
  })

  target_row_size = target.width * layout.channels
  Strips {
    source_row_size: source.width * layout.channels,
    target_row_size,
    rows,
    strips,
    pixels: List.filled(target_row_size * target.height, u8(0)),
  }
}

// Takes the source's next rows, which end before row `bottom`. They have to be whole blocks, unless
// they're the last.
pub fn Strips.add_rows(edit self, source_rows: [u8], bottom: Size) {
  (rows, row_size, joined) = (@rows[..], @source_row_size, @rows_joined)
  finished = rows.partition_point(row => row.end() <= bottom)
  source: ProofOnly<List<List<u8>>> = proof_only([])
  @strips.parallel_each((_, edit strip) => {
    strip.levels.grow_to((finished - joined) * strip.columns.row_size, 0)
    for start in 0..source_rows.size by block_rows * row_size {
      block = Block { pixels: source_rows[start..], row_size }
      at = (strip.region.rows_finished - joined) * strip.columns.row_size
      strip.region.add_block(strip.columns, rows, block, edit strip.levels[at..], source)
    }
  })

  if (finished - joined) * @target_row_size >= join_bytes or finished == @rows.size {
    @join(finished)
  }
}

fn Strips.join(edit self, finished: Size) {
  (strips, row_size) = (@strips[..], @target_row_size)
  edit new_rows = @pixels[@rows_joined * row_size..finished * row_size]
  parallel.each_index(finished - @rows_joined, y => {
    edit row = new_rows.chunk(y, row_size)
    for strip in strips {
      size = strip.columns.row_size
      row[strip.left..strip.left + size].copy_from(strip.levels.chunk(y, size))
    }
  })

  @rows_joined = finished
}

// Returns the most unfinished rows that a strip holds.
pub fn Strips.band_rows(self) -> Size { @strips[0].region.band_rows }

// Returns the output's pixels, once every source row has been added.
pub fn Strips.finish(take self) -> List<u8> {
  require @rows_joined == @rows.size

  take @pixels
}

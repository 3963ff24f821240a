// Shares a streamed picture among the cores. Only a few rows are at hand, so the output is cut into
// strips of columns.

part proofs/strips

import parallel
import ./across { Columns }
import ./decode { Block, block_rows }
import ./grid
import ./image { Layout }
import ./kernel { Kernel, Side }
import ./model
import ./region { Region }
import ./sharing

pub type Strips {
  // The source's rows so far.
  pub readonly source: ProofOnly<List<List<u8>>> = proof_only([]),
  pub readonly layout: ProofOnly<Layout>,
  pub readonly columns: ProofOnly<List<Kernel>>,
  pub readonly source_row_size: Size,
  target_row_size: Size,
  pub readonly rows: List<Kernel>,
  strips: List<Strip>,
  // The output so far, which has `rows_joined` rows and room for the rest.
  pixels: List<u8>,
  rows_finished: Size = 0,
  rows_joined: Size = 0,
}
  claim @source_row_size > 0 and @target_row_size == @columns.size * @layout.channels
  claim kernel.in_order(@rows) and @pixels.size == @rows.size * @target_row_size
  claim @rows_joined <= @rows_finished
    and region.is_finished_count(@rows, @source.size, @rows_finished)
  claim model.picture(@source, @layout, @columns, @rows[..@rows_joined]).is_prefix_of(@pixels)
  claim cover(@strips, @target_row_size) and every strip in @strips { strip.is_at(@progress()) }

pub spec fn Strips.needs_rows(self) -> Bool { @rows_finished < @rows.size }

spec fn Strips.progress(self) -> Progress {
  Progress {
    source: @source,
    source_row_size: @source_row_size,
    layout: @layout,
    columns: @columns,
    rows: @rows,
    joined: @rows_joined,
    finished: @rows_finished,
  }
}

// `left` is where the strip starts in an output row. `levels` has its part of each row that's been
// finished but not joined, since a core can't be given a column of the output to write to.
type Strip { left: Size, columns: Columns, region: Region, levels: List<u8> = [] }

// The strips can start at any batch that's not past the first row that they read. `source` has the
// rows above that batch.
pub fn Strips.new(
  columns: [Kernel],
  take rows: List<Kernel>,
  source_width: Side,
  layout: Layout,
  count: Int,
  source: ProofOnly<List<List<u8>>>,
) -> Strips {
  require 1 <= count <= columns.size, rows.size > 0
  proved require kernel.are_for(columns, source_width)
  proved require kernel.in_order(rows)
  proved require source.size <= rows[0].first and source.size % block_rows == 0
  claim result.source == source and result.layout == layout
  claim result.source_row_size == source_width * layout.channels
  claim result.columns == columns and result.rows == old rows and result.needs_rows()

  source_row_size = source_width * layout.channels
  start: ProofOnly<Progress> =
    proof_only(Progress { source, source_row_size, layout, columns, rows, joined: 0, finished: 0 })
  prove every column in columns { column.end() * layout.channels <= source_row_size }
  lefts = List.filled_by(count + 1, number => number * columns.size / count)
  prove lefts[0] == 0 and lefts[count] == columns.size
  strips = parallel.filled_by(count, number => {
    Strip(columns, lefts[number], lefts[number + 1], rows, layout, start)
  })

  target_row_size = columns.size * layout.channels
  prove cover(strips, target_row_size)
  pixels = List.filled(target_row_size * rows.size, u8(0))
  Strips {
    source,
    layout: proof_only(layout),
    columns: proof_only(columns),
    source_row_size,
    target_row_size,
    rows,
    strips,
    pixels,
  }
}

// Makes the strip for the output's columns from `left` up to `right`.
fn Strip.new(
  all_columns: [Kernel],
  left: Int,
  right: Int,
  rows: [Kernel],
  layout: Layout,
  start: ProofOnly<Progress>,
) -> Strip {
  require 0 <= left < right <= all_columns.size, rows.size > 0
  proved require kernel.in_order(all_columns) and kernel.in_order(rows)
  proved require start.source.size <= rows[0].first and start.source.size % block_rows == 0
  proved require every column in all_columns {
    column.end() * layout.channels <= start.source_row_size
  }

  proved require identical(start, Progress {
    ..start,
    layout,
    columns: all_columns,
    rows,
    joined: 0,
    finished: 0,
  })

  claim result.is_at(start)

  claim result.left == left * layout.channels
  claim result.left + result.columns.row_size == right * layout.channels

  columns = Columns(all_columns[left..right], layout)
  region = Region(columns, rows, rows[0].first / block_rows * block_rows)
  Strip { left: left * layout.channels, columns, region }
}

// Takes the source's next rows, from `top` up to `bottom`.
pub fn Strips.add_rows(edit self, source_rows: [u8], top: Size, bottom: Size) {
  spec count = bottom - top

  proved require top == @source.size and @needs_rows()
  proved require count >= 0 and source_rows.size == count * @source_row_size

  // They have to be whole blocks, unless they're the last.
  proved require @source.size % block_rows == 0
  proved require bottom % block_rows == 0 or every row in @rows { row.end() <= bottom }

  claim @source == old @source + grid.rows_of(source_rows, @source_row_size, count)
  claim @layout == old @layout and @columns == old @columns and @rows == old @rows
  claim @source_row_size == old @source_row_size
  claim if @is_finished() {
    every row in @rows { row.end() <= bottom }
  } else {
    @needs_rows()
  }

  (rows, row_size, joined) = (@rows[..], @source_row_size, @rows_joined)
  finished = rows.partition_point(row => row.end() <= bottom)
  before: ProofOnly<Progress> = proof_only(@progress())
  after: ProofOnly<Progress> = proof_only(
    Progress { ..before, source: @source + grid.rows_of(source_rows, row_size, count), finished }
  )
  proof model.later_rows_keep_picture(@source, after.source, @layout, @columns, rows[..joined])
  batch = Block { pixels: source_rows, row_size }
  spec earlier = @strips
  @strips.parallel_each((number, edit strip) => {
    invariant every done in 0..number {
      @strips[done].is_at(after)
        and @strips[done].left == earlier[done].left
        and @strips[done].columns.row_size == earlier[done].columns.row_size
    }

    strip.add_rows(rows, batch, top, joined, finished, before, after)
  })

  (@source, @rows_finished) = (proof_only(after.source), finished)
  if (finished - joined) * @target_row_size >= sharing.join_bytes or finished == @rows.size {
    @join()
  }
}

// `batch` is the block at `top`, and has the rest of the new rows too. Blocks above the strip's
// first kernel or below its last are skipped.
fn Strip.add_rows(
  edit self,
  rows: [Kernel],
  batch: Block,
  top: Size,
  joined: Size,
  finished: Size,
  before: ProofOnly<Progress>,
  after: ProofOnly<Progress>,
) {
  spec source = after.source
  spec layout = after.layout

  require batch.row_size > 0
  proved require @is_at(before) and is_next_batch(before, after, batch.pixels)
  proved require rows == after.rows and batch.row_size == after.source_row_size
  proved require top == before.source.size and joined == after.joined and finished == after.finished
  proved require before.finished < rows.size
  claim @is_at(after)
  claim @left == old @left and @columns.row_size == old @columns.row_size

  proof {
    unfold Strip.is_at
    region.source_grows(@region, @columns, rows, before.source, source)
    model.later_rows_keep_picture(
      before.source,
      source,
      layout,
      @columns.kernels,
      rows[joined..before.finished],
    )
  }

  @levels.grow_to((finished - joined) * @columns.row_size, 0)
  var start = (@region.top - top) * batch.row_size
  while start < batch.pixels.size and @region.rows_finished < rows.size {
    decreases batch.pixels.size - start
    invariant @region.has_read(@columns, rows, source)
    invariant top <= @region.top and @region.top % block_rows == 0
    invariant @region.top < source.size + block_rows or @region.top <= rows[0].first
    invariant start == (@region.top - before.source.size) * batch.row_size
    invariant model.picture(source, layout, @columns.kernels, rows[joined..@region.rows_finished])
      .is_prefix_of(@levels)

    block = Block { ..batch, pixels: batch.pixels[start..] }
    done = @region.rows_finished - joined
    prove @region.top < source.size
    proof decode.block_starts(block, batch.pixels, source, before.source.size, @region.top)
    @region.add_block(
      @columns,
      rows,
      block,
      edit @levels[done * @columns.row_size..],
      proof_only(source),
    )
    proof {
      now_done = @region.rows_finished - joined
      model.pictures_join(source, layout, @columns.kernels, rows[joined..], done, now_done)
    }

    start += block_rows * batch.row_size
  }

  prove @region.top >= source.size or @region.rows_finished == rows.size
  prove region.is_finished_count(rows, @region.top, finished)
  prove @region.rows_finished == finished
}

fn Strips.join(edit self) {
  claim @source == old @source
    and @layout == old @layout
    and @columns == old @columns
    and @rows == old @rows
  claim @source_row_size == old @source_row_size
  claim @rows_joined == @rows_finished == old @rows_finished

  row_size = @target_row_size
  spec now = @progress()
  wanted: ProofOnly<List<u8>> =
    proof_only(model.picture(@source, @layout, @columns, @rows[@rows_joined..@rows_finished]))
  prove every strip in @strips {
    every y in 0..@rows_finished - @rows_joined { strip.has_part(wanted, row_size, y) }
  } by {
    strip_has_parts(strip, now, wanted, row_size)
  }

  prove every strip in @strips { strip.is_at(Progress { ..now, joined: now.finished }) }

  proof model.pictures_join(@source, @layout, @columns, @rows, @rows_joined, @rows_finished)

  join_rows(
    @strips,
    @rows_finished - @rows_joined,
    row_size,
    edit @pixels[@rows_joined * row_size..@rows_finished * row_size],
    wanted,
  )
  @rows_joined = @rows_finished
}

fn join_rows(
  strips: [Strip],
  count: Size,
  row_size: Size,
  edit rows: [u8],
  wanted: ProofOnly<List<u8>>,
) {
  proved require cover(strips, row_size) and rows.size == wanted.size == count * row_size
  proved require every strip in strips {
    every y in 0..count { strip.has_part(wanted, row_size, y) }
  }

  claim rows == wanted

  parallel.each_index(count, y => { join_row(strips, y, edit rows.chunk(y, row_size), wanted) })
}

inline fn join_row(strips: [Strip], y: Int, edit row: [u8], wanted: ProofOnly<List<u8>>) {
  spec whole = grid.row_of(wanted, old row.size, y)

  proved require cover(strips, row.size)
    and every strip in strips { strip.has_part(wanted, row.size, y) }
  claim row == whole

  prove whole.size == row.size by { unfold grid.row_of }

  for number, strip in strips {
    invariant every x in 0..(if number < strips.size { strips[number].left } else { row.size }) {
      row.get(x) == whole.get(x)
    }

    size = strip.columns.row_size
    part = strip.levels.chunk(y, size)
    row[strip.left..strip.left + size].copy_from(part)
  }
}

// Returns the most unfinished rows that a strip holds.
pub fn Strips.band_rows(self) -> Size { @strips[0].region.band_rows }

// Every source row that the kernels read has been added.
pub fn Strips.is_finished(self) -> Bool { @rows_joined == @rows.size }

// Returns the output's pixels.
pub fn Strips.finish(take self) -> List<u8> {
  require @is_finished()
  claim result == model.picture(@source, @layout, @columns, @rows)

  take @pixels
}

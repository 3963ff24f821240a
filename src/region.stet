// Makes a rectangle of the output from the source's rows, a block at a time.
//
// Each block is filtered across, added to every output row that it has a share in, and then
// forgotten. So the band holds unfinished output rows, of which shrinking needs at most six however
// great the reduction is. A band of source rows would grow with it.

part proofs/region

import ./across { Columns, Tile, Window, tile_size }
import ./decode { Block, block_rows }
import ./down { Lines, Shares, Sums, TileRows }
import ./grid
import ./kernel { Kernel }
import ./light
import ./model

pub type Region {
  // The first source row of the next block.
  pub readonly top: Size,
  pub readonly rows_finished: Size = 0,
  pub readonly band_rows: Size,
  // The sums of the unfinished rows, one tile after another.
  band: List<Sums>,
  window: Window,
}

// The region is for these columns and rows, and has read the rows of `source` that are above `top`.
pub spec fn Region.has_read(self, columns: Columns, rows: [Kernel], source: [List<u8>]) -> Bool {
  opaque

  @is_for(rows) and columns.has_window(@window) and every number in 0..columns.tile_count() {
    has_tile(@band, @band_rows, columns, rows, source, @top, number)
  }
}

spec fn Region.is_for(self, rows: [Kernel]) -> Bool {
  rows.size > 0
    and kernel.in_order(rows)
    and @band_rows > 0
    and has_room(rows, @top % block_rows, rows[rows.size - 1].end(), @band_rows)
    and is_finished_count(rows, @top, @rows_finished)
}

// The first `count` rows need no source row from `top` on, and the rest do.
pub spec fn is_finished_count(rows: [Kernel], top: Int, count: Int) -> Bool {
  0 <= count <= rows.size and every y, row in rows { (y < count) == (row.end() <= top) }
}

// `top` is the first source row of the first block.
pub fn Region.new(columns: Columns, rows: [Kernel], top: Size) -> Region {
  require rows.size > 0
  proved require kernel.in_order(rows) and top <= rows[0].first
  claim result.top == top and result.rows_finished == 0
  claim result.has_read(columns, rows, [])

  band_rows = most_unfinished(rows, top)
  Region {
    top,
    band_rows,
    band: List.filled(band_rows * columns.tile_count(), [[0; 8]; 6]),
    window: columns.new_window(),
  }
}

// Returns the most rows that are unfinished between two blocks, or 1 if there are never any.
fn most_unfinished(rows: [Kernel], start: Size) -> Size {
  proved require rows.size > 0 and kernel.in_order(rows) and start <= rows[0].first
  claim result > 0 and has_room(rows, start % block_rows, rows[rows.size - 1].end(), result)

  var most = 1, started = 0, finished = 0, top = start
  while top < rows[rows.size - 1].end() {
    invariant most > 0 and top % block_rows == start % block_rows
    invariant has_room(rows, start % block_rows, top, most)
    invariant every y in 0..finished { rows[y].end() <= top }

    while started < rows.size and rows[started].first < top { started += 1 }
    while rows[finished].end() <= top { finished += 1 }
    most = max(most, started - finished)
    top += block_rows
  }

  most
}

// Filters the next block. The rows that it finishes are written from the start of `levels`.
pub fn Region.add_block(
  edit self,
  columns: Columns,
  rows: [Kernel],
  block: Block,
  edit levels: [u8],
  source: ProofOnly<List<List<u8>>>,
) {
  proved require @has_read(columns, rows, source) and columns.reads_within(block.row_size)
  proved require block.starts_at(source, @top)

  // Only the last block may be short.
  proved require @top + block_rows <= source.size or every row in rows { row.end() <= source.size }

  claim @has_read(columns, rows, source) by { unfold Region.has_read }
  claim never allocates
  claim @top == old @top + block_rows
  claim old @rows_finished <= @rows_finished and is_finished_count(rows, @top, @rows_finished)
  claim model.picture(
    source,
    columns.layout(),
    columns.kernels,
    rows[old @rows_finished..@rows_finished],
  ).is_prefix_of(levels)

  bottom = @top + block_rows
  shares = @next_shares(rows)
  spec start = self
  proof shares_fit(start, rows, shares, source.size)

  var tile = [[i32(0); block_rows]; tile_size], tile_rows = [[[i32(0); 16]; 6]; block_rows]
  for number in 0..columns.tile_count() {
    // The tiles come in order, as the ring needs, and those that are done have their levels.
    invariant columns.is_at_tile(@window, block, number)
    invariant has_levels(levels, columns, shares.kernels, source, bottom, number * tile_size)
    invariant every done in 0..number {
      has_tile(@band, @band_rows, columns, rows, source, bottom, done)
    }

    invariant every later in number..columns.tile_count() {
      has_tile(@band, @band_rows, columns, rows, source, @top, later)
    }

    columns.filter(block, u32(number), edit @window, edit tile)
    down.transpose(tile, edit tile_rows)

    spec (band_before, levels_before) = (@band, levels)
    edit band = @band.chunk(number, @band_rows)
    proof tile_has_lines(columns, source, block, @top, number, tile, tile_rows)
    proof tile_is_in_slots(start, band_before, columns, rows, source, shares, @top, number)
    down.filter(
      tile_rows,
      shares,
      edit band,
      edit levels,
      u32(number * tile_size),
      u32(columns.row_size),
      proof_only(tile_lines(columns, source, number)),
    )

    proof {
      tile_is_in_slots(start, @band, columns, rows, source, shares, bottom, number)
      other_tiles_are_kept(band_before, @band, @band_rows, columns, rows, source, @top, number)
      other_tiles_are_kept(band_before, @band, @band_rows, columns, rows, source, bottom, number)
      tile_has_levels(levels_before, levels, columns, shares.kernels, source, bottom, number)
    }
  }

  finished = shares.kernels.count(row => row.end() <= bottom)
  proof finished_rows_come_first(shares.kernels, bottom)
  proof rows_are_finished(levels, columns, shares.kernels, source, bottom, finished)
  @rows_finished += finished
  @top = bottom
}

fn Region.next_shares(self, rows: [Kernel]) -> Shares {
  from rows
  proved require @is_for(rows)
  claim @has_shares(rows, result)

  unfinished = rows[@rows_finished..]
  Shares {
    kernels: unfinished[..unfinished.partition_point(row => row.first < @top + block_rows)],
    top: u32(@top),
    first_slot: @rows_finished % @band_rows,
  }
}

// Makes a rectangle of the output from the source's rows, a block at a time.
//
// Each block is filtered across, added to every output row that it has a share in, and then
// forgotten. So the band holds unfinished output rows, of which shrinking needs at most six however
// great the reduction is. A band of source rows would grow with it.

import ./across { Columns, Window, tile_size }
import ./decode { Block, block_rows }
import ./down { Shares, Sums }
import ./kernel { Kernel }

// Every call on a Region has to be given the columns and rows that it was made for.
pub type Region {
  // The first source row of the next block.
  top: Size,
  pub readonly rows_finished: Size = 0,
  pub readonly band_rows: Size,
  // The sums of the unfinished rows, one tile after another.
  band: List<Sums>,
  window: Window,
}

pub fn Region.new(columns: Columns, rows: [Kernel]) -> Region {
  require rows.size > 0

  band_rows = most_unfinished(rows)
  Region {
    top: rows[0].first,
    band_rows,
    band: List.filled(band_rows * columns.tile_count(), [[0; 8]; 6]),
    window: columns.new_window(),
  }
}

// Returns the most rows that are unfinished between two blocks, or 1 if there are never any.
fn most_unfinished(rows: [Kernel]) -> Size {
  var most = 1, started = 0, finished = 0
  for top in rows[0].first..rows[rows.size - 1].end() by block_rows {
    while started < rows.size and rows[started].first < top { started += 1 }
    while rows[finished].end() <= top { finished += 1 }
    most = max(most, started - finished)
  }

  most
}

// Filters the next block. The rows that it finishes are written from the start of `levels`.
pub fn Region.add_block(
  edit self,
  columns: Columns,
  rows: [Kernel],
  block: Block,
  edit levels: [u8],
) {
  bottom = @top + block_rows
  unfinished = rows[@rows_finished..]
  shares = Shares {
    kernels: unfinished[..unfinished.partition_point(row => row.first < bottom)],
    top: u32(@top),
    first_slot: @rows_finished % @band_rows,
  }

  var tile = [[i32(0); block_rows]; tile_size], tile_rows = [[[i32(0); 16]; 6]; block_rows]
  for number in 0..columns.tile_count() {
    columns.filter(block, u32(number), edit @window, edit tile)
    down.turn(tile, edit tile_rows)
    edit band = @band.chunk(number, @band_rows)
    down.filter(
      tile_rows,
      shares,
      edit band,
      edit levels,
      u32(number * tile_size),
      u32(columns.row_size),
      proof_only(down.Lines { lights: [], height: 0 }),
    )
  }

  @rows_finished += shares.kernels.count(row => row.end() <= bottom)
  @top = bottom
}

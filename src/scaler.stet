// Scales a picture as its rows arrive. They wait until there's a batch of them to filter.

import ./decode { block_rows }
import ./grid
import ./image { Dimensions, Image, Layout, WrongByteCount }
import ./kernel
import ./model
import ./strips { Strips }

pub type Scaler {
  source: Dimensions,
  target: Dimensions,
  layout: Layout,
  rows_added: Size = 0,
  // Room for a batch of rows, of which `bytes_waiting` are filled.
  batch: List<u8>,
  batch_rows: ProofOnly<Int>,
  bytes_waiting: Size = 0,
  strips: Strips,
}
  claim @strips.layout == @layout and @strips.source_row_size == @source.width * @layout.channels
  claim @strips.columns == kernel.for_axis(@source.width, @target.width)
  claim @strips.rows == kernel.for_axis(@source.height, @target.height)
  claim @strips.source.size <= @rows_added <= @source.height
  claim @bytes_waiting == (@rows_added - @strips.source.size) * @strips.source_row_size
  claim @bytes_waiting <= @batch.size and @batch.size == @batch_rows * @strips.source_row_size

  // Every batch is whole blocks but the last, and the last isn't left waiting.
  claim @batch_rows % block_rows == 0 or @batch_rows == @source.height
  claim if @rows_added < @source.height {
    @strips.source.size % block_rows == 0
  } else {
    @strips.source.size == @source.height
  }

// The rows that have been added so far.
pub spec fn Scaler.added(self) -> [List<u8>] {
  @strips.source + grid.rows_of(@batch, @strips.source_row_size, @rows_added - @strips.source.size)
}

// A batch is the fewest blocks that read and write this many bytes. A smaller one isn't worth
// sharing among cores, and a much larger one falls out of the cache.
const batch_bytes = 1 << 17

pub data WrongRowCount { expected: Int, found: Int }

WrongRowCount is Shown {
  fn text(self) -> Text {
    "expected {@expected.with_noun("row", "rows")}, but got {@found}"
  }
}

pub fn Scaler.new(source: Dimensions, target: Dimensions, layout: Layout) -> Scaler {
  claim result.source == source and result.target == target and result.layout == layout
  claim result.rows_added == 0 and result.added().size == 0

  row_size = source.width * layout.channels
  written_per_row = target.width * layout.channels * target.height / source.height
  batch_rows = batch_bytes.ceil_div(row_size + written_per_row).round_up(block_rows)
  strip_count = if batch_rows >= source.height + block_rows { 1 } else { strips.count_for(target) }
  Scaler {
    source,
    target,
    layout,
    batch: List.filled(min(batch_rows, source.height) * row_size, u8(0)),
    batch_rows: proof_only(min(batch_rows, source.height)),
    strips: Strips(source, target, layout, strip_count),
  }
}

// Takes the source's next row, starting from the top. A row that's refused changes nothing.
pub fn Scaler.add_row(edit self, row: [u8]) fails WrongByteCount | WrongRowCount {
  spec has_room = old @rows_added < old @source.height

  claim succeeds == (row.size == old @source.width * old @layout.channels and has_room)
  claim if succeeds { @rows_added == old @rows_added + 1 } else { identical(self, old self) }
  claim if succeeds { @added() == (old self).added() + [row] }
  claim @source == old @source and @target == old @target and @layout == old @layout
  claim if fails WrongByteCount(wrong) {
    wrong.expected == @source.width * @layout.channels
      and wrong.found == row.size
      and wrong.found != wrong.expected
  }

  claim if fails WrongRowCount(wrong) {
    not has_room and wrong.expected == @source.height and wrong.found == @source.height + 1
  }

  expected = @source.width * @layout.channels
  if row.size != expected { fail WrongByteCount { expected, found: row.size } }
  if @rows_added >= @source.height {
    fail WrongRowCount { expected: @source.height, found: @rows_added + 1 }
  }

  spec waiting = @rows_added - @strips.source.size
  spec before = @batch
  copy_row(row, edit @batch, @bytes_waiting)
  proof grid.row_is_appended(before, @batch, row.size, waiting, row)
  @bytes_waiting += row.size
  @rows_added += 1
  if @bytes_waiting == @batch.size or @rows_added == @source.height {
    prove waiting + 1 == @batch_rows or @rows_added == @source.height
    proof grid.prefix_has_rows(@batch, row.size, waiting + 1)
    @strips.add_rows(@batch[..@bytes_waiting], @rows_added)
    @bytes_waiting = 0
  }
}

// Returns the scaled picture. It fails if any of the source's rows haven't been added.
pub fn Scaler.finish(take self) -> Image fails WrongRowCount {
  claim succeeds == (old @rows_added == old @source.height)
  claim if succeeds {
    result.dimensions == old @target and result.layout == old @layout
  }

  claim if succeeds {
    columns = kernel.for_axis(@source.width, @target.width)
    rows = kernel.for_axis(@source.height, @target.height)
    result.pixels == model.picture(@added(), @layout, columns, rows)
  }

  claim if fails WrongRowCount(wrong) {
    wrong.expected == old @source.height and wrong.found == old @rows_added
  }

  if @rows_added != @source.height {
    fail WrongRowCount { expected: @source.height, found: @rows_added }
  }

  pixels = (take @strips).finish()
  Image(@target, @layout, pixels) catch _ { panic("the pixels were made for the target") }
}

// Other cores have just read the batch, so each line of it has to be fetched back from them.
// Writing a whole line at a time keeps more of those fetches going at once than `copy_from` does.
simd fn copy_row(row: [u8], edit batch: [u8], start: Size) {
  claim batch[..start] == (old batch)[..start] and batch[start..start + row.size] == row

  edit to = batch[start..start + row.size]
  var at = min(start.round_up(64) - start, row.size)
  to[..at].copy_from(row[..at])
  while at + 64 <= row.size {
    var line = [u8(0); 64]
    for k in 0..64 { line[k] = row[at + k] }
    for k in 0..64 { to[at + k] = line[k] }
    at += 64
  }

  to[at..].copy_from(row[at..])
}

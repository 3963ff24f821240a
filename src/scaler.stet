// Scales a picture as its rows arrive. They wait until there's a batch of them to filter.

import ./decode { block_rows }
import ./image { Dimensions, Image, Layout, WrongByteCount }
import ./strips { Strips }

pub type Scaler {
  source: Dimensions,
  target: Dimensions,
  layout: Layout,
  rows_added: Size = 0,
  // Room for a batch of rows, of which `bytes_waiting` are filled.
  batch: List<u8>,
  bytes_waiting: Size = 0,
  strips: Strips,
}

// A batch is the fewest blocks that read and write this many bytes. A smaller one isn't worth
// sharing among cores, and a much larger one falls out of the cache.
const batch_bytes = 1 << 17

pub data WrongRowCount { expected: Int, found: Int }

WrongRowCount is Shown {
  fn text(self) -> Text {
    "expected {@expected.with_noun("row", "rows")}, but got {@found}"
  }
}

pub fn Scaler.new(source: Dimensions, target: Dimensions, layout: Layout) -> Scaler {
  claim result.source == source and result.target == target and result.layout == layout
  claim result.rows_added == 0

  row_size = source.width * layout.channels
  written_per_row = target.width * layout.channels * target.height / source.height
  batch_rows = batch_bytes.ceil_div(row_size + written_per_row).round_up(block_rows)
  strip_count = if batch_rows >= source.height + block_rows { 1 } else { strips.count_for(target) }
  Scaler {
    source,
    target,
    layout,
    batch: List.filled(min(batch_rows, source.height) * row_size, u8(0)),
    strips: Strips(source, target, layout, strip_count),
  }
}

// Takes the source's next row, starting from the top. A row that's refused changes nothing.
pub fn Scaler.add_row(edit self, row: [u8]) fails WrongByteCount | WrongRowCount {
  spec has_room = old @rows_added < old @source.height

  claim succeeds == (row.size == old @source.width * old @layout.channels and has_room)
  claim if succeeds { @rows_added == old @rows_added + 1 } else { identical(self, old self) }
  claim @source == old @source and @target == old @target and @layout == old @layout

  expected = @source.width * @layout.channels
  if row.size != expected { fail WrongByteCount { expected, found: row.size } }
  if @rows_added >= @source.height {
    fail WrongRowCount { expected: @source.height, found: @rows_added + 1 }
  }

  copy_row(row, edit @batch, @bytes_waiting)
  @bytes_waiting += row.size
  @rows_added += 1
  if @bytes_waiting == @batch.size or @rows_added == @source.height {
    @strips.add_rows(@batch[..@bytes_waiting], @rows_added)
    @bytes_waiting = 0
  }
}

// Returns the scaled picture. It fails if any of the source's rows haven't been added.
pub fn Scaler.finish(take self) -> Image fails WrongRowCount {
  claim succeeds == (old @rows_added == old @source.height)
  claim if succeeds {
    result.dimensions == old @target and result.layout == old @layout
  }

  if @rows_added != @source.height {
    fail WrongRowCount { expected: @source.height, found: @rows_added }
  }

  pixels = (take @strips).finish()
  Image(@target, @layout, pixels) catch _ { panic("the pixels were made for the target") }
}

// Other cores have just read the batch, so each line of it has to be fetched back from them.
// Writing a whole line at a time keeps more of those fetches going at once than `copy_from` does.
simd fn copy_row(row: [u8], edit batch: [u8], start: Size) {
  edit to = batch[start..start + row.size]
  var at = min(start.round_up(64) - start, row.size)
  to[..at].copy_from(row[..at])
  while at + 64 <= row.size {
    var line = [u8(0); 64]
    for k in 0..64 { line[k] = row[at + k] }
    for k in 0..64 { to[at + k] = line[k] }
    at += 64
  }

  to[at..].copy_from(row[at..])
}

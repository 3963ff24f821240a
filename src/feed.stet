// Checks a picture's rows as they arrive, and holds them until there's a batch to filter.

import ./decode { block_rows }
import ./grid
import ./image { Dimensions, Layout, WrongByteCount }

pub type Feed {
  pub readonly source: Dimensions,
  pub readonly layout: Layout,
  pub readonly rows_added: Size = 0,
  // The batch's first row, and the rows above it.
  pub readonly top: Size = 0,
  pub readonly passed: ProofOnly<List<List<u8>>> = proof_only([]),
  // Room for a batch of rows, of which `bytes_waiting` are filled.
  pub readonly batch: List<u8>,
  batch_rows: ProofOnly<Int>,
  bytes_waiting: Size = 0,
}
  claim @passed.size == @top and @top <= @rows_added <= @source.height
  claim @bytes_waiting == (@rows_added - @top) * @row_size()
  claim @bytes_waiting <= @batch.size and @batch.size == @batch_rows * @row_size()

  // Every batch is whole blocks but the last.
  claim @batch_rows % block_rows == 0 or @batch_rows == @source.height
  claim @top % block_rows == 0 or @top == @source.height

// The rows that have been added so far.
pub spec fn Feed.added(self) -> [List<u8>] {
  @passed + grid.rows_of(@batch, @row_size(), @rows_added - @top)
}

pub data WrongRowCount { expected: Int, found: Int }

WrongRowCount is Shown {
  fn text(self) -> Text {
    "expected {@expected.with_noun("row", "rows")}, but got {@found}"
  }
}

pub fn Feed.new(source: Dimensions, layout: Layout, batch_rows: Size) -> Feed {
  proved require batch_rows > 0 and batch_rows % block_rows == 0
  claim result.source == source and result.layout == layout and result.rows_added == 0

  Feed {
    source,
    layout,
    batch: List.filled(min(batch_rows, source.height) * (source.width * layout.channels), u8(0)),
    batch_rows: proof_only(min(batch_rows, source.height)),
  }
}

pub fn Feed.row_size(self) -> Size { @source.width * @layout.channels }

// Takes the next row. If that completes a batch, use it and call `next_batch` before adding more.
pub fn Feed.add_row(edit self, row: [u8]) fails WrongByteCount | WrongRowCount {
  claim succeeds == (old self).accepts(row)
  claim if succeeds { @rows_added == old @rows_added + 1 } else { identical(self, old self) }
  claim if succeeds { @added() == (old self).added() + [row] }
  claim @source == old @source and @layout == old @layout and @passed == old @passed
  claim if fails WrongByteCount(wrong) { @is_wrong_size(row, wrong) }
  claim if fails WrongRowCount(wrong) { @is_one_too_many(wrong) }

  expected = @row_size()
  if row.size != expected { fail WrongByteCount { expected, found: row.size } }
  if @rows_added >= @source.height {
    fail WrongRowCount { expected: @source.height, found: @rows_added + 1 }
  }

  spec before = @batch
  copy_row(row, edit @batch, @bytes_waiting)
  proof grid.row_is_appended(before, @batch, row.size, @rows_added - @top, row)
  @bytes_waiting += row.size
  @rows_added += 1
}

pub spec fn Feed.accepts(self, row: [u8]) -> Bool {
  row.size == @source.width * @layout.channels and @rows_added < @source.height
}

// These two say that a refusal has the right reason and the right numbers.
pub spec fn Feed.is_wrong_size(self, row: [u8], wrong: WrongByteCount) -> Bool {
  wrong.expected == @source.width * @layout.channels
    and wrong.found == row.size
    and wrong.found != wrong.expected
}

pub spec fn Feed.is_one_too_many(self, wrong: WrongRowCount) -> Bool {
  @rows_added == @source.height
    and wrong.expected == @source.height
    and wrong.found == @source.height + 1
}

pub fn Feed.has_batch(self) -> Bool {
  claim if result {
    @rows_added % block_rows == 0 or @rows_added == @source.height
  }

  @bytes_waiting == @batch.size or @rows_added == @source.height
}

// Returns the rows from `top` on.
pub fn Feed.waiting(self) -> [u8] {
  claim result.size == (@rows_added - @top) * @row_size()
  claim @added() == @passed + grid.rows_of(result, @row_size(), @rows_added - @top)

  proof grid.prefix_has_rows(@batch, @row_size(), @rows_added - @top)
  @batch[..@bytes_waiting]
}

pub fn Feed.next_batch(edit self) {
  proved require @has_batch()
  claim @passed == (old self).added() and @top == @rows_added == old @rows_added
  claim @source == old @source and @layout == old @layout

  (@passed, @top, @bytes_waiting) = (proof_only(@added()), @rows_added, 0)
}

// Fails if any of the source's rows haven't been added.
pub fn Feed.check_complete(self) fails WrongRowCount {
  if @rows_added != @source.height {
    fail WrongRowCount { expected: @source.height, found: @rows_added }
  }
}

// Other cores have just read the batch, so each line of it has to be fetched back from them.
// Writing a whole line at a time keeps more of those fetches going at once than `copy_from` does.
simd fn copy_row(row: [u8], edit batch: [u8], start: Size) {
  claim batch[..start] == (old batch)[..start] and batch[start..start + row.size] == row

  edit to = batch[start..start + row.size]
  var at = min(start.round_up(64) - start, row.size)
  to[..at].copy_from(row[..at])
  while at + 64 <= row.size {
    var line = [u8(0); 64]
    for k in 0..64 { line[k] = row[at + k] }
    for k in 0..64 { to[at + k] = line[k] }
    at += 64
  }

  to[at..].copy_from(row[at..])
}

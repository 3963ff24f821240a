// Words and facts for proofs about a list that holds rows of one size, one after another.

// The item in row `y` and column `x`, if the list reaches that far.
pub spec fn cell<T: Exact>(items: [T], row_size: Int, y: Int, x: Int) -> T? {
  opaque

  items.get(y * row_size + x)
}

// Row `y`, or nothing if the list doesn't have all of it.
pub spec fn row_of(items: [u8], row_size: Int, y: Int) -> [u8] {
  opaque

  start = y * row_size
  if 0 <= start <= start + row_size <= items.size { items[start..start + row_size] } else { [] }
}

// The list starts with these rows.
pub spec fn has_rows(items: [u8], row_size: Int, rows: [List<u8>]) -> Bool {
  row_size > 0
    and rows.size * row_size <= items.size
    and every y, row in rows { row == row_of(items, row_size, y) }
}

// The list's first `count` rows.
pub spec fn rows_of(items: [u8], row_size: Int, count: Int) -> [List<u8>] {
  opaque

  claim result.size == max(count, 0)
    and every y, row in result { row == row_of(items, row_size, y) }

  range_list(0, count).map(y => row_of(items, row_size, y))
}

// The two lists differ at most from `from` up to `to`.
pub spec fn agree_outside<T: Exact>(before: [T], after: [T], from: Int, to: Int) -> Bool {
  before.size == after.size
    and every at in 0..after.size { from <= at < to or identical(before[at], after[at]) }
}

// The first `height` rows of the two lists agree in the columns before `left`.
pub spec fn agree_before<T: Exact>(
  before: [T],
  after: [T],
  row_size: Int,
  left: Int,
  height: Int,
) -> Bool {
  every y in 0..height {
    every x in 0..left {
      identical(cell(after, row_size, y, x), cell(before, row_size, y, x))
    }
  }
}

// A write to part of one row leaves every other cell alone.
pub proof fn write_stays_in_row<T: Exact>(
  before: [T],
  after: [T],
  row_size: Int,
  row: Int,
  left: Int,
  right: Int,
  height: Int,
) {
  require 0 <= left <= right <= row_size
  require agree_outside(before, after, row * row_size + left, row * row_size + right)
  claim every y in 0..height {
    every x in 0..row_size {
      (y == row and left <= x < right)
        or identical(cell(after, row_size, y, x), cell(before, row_size, y, x))
    }
  } by {
    unfold cell
  }
}

pub proof fn row_is_appended(before: [u8], after: [u8], row_size: Int, count: Int, row: [u8]) {
  spec start = count * row_size

  require count >= 0,
    row.size == row_size,
    0 <= start,
    start + row_size <= min(before.size, after.size)
  require after[..start] == before[..start], after[start..start + row_size] == row

  claim rows_of(after, row_size, count + 1) == rows_of(before, row_size, count) + [row]
}

pub proof fn prefix_has_rows(items: [u8], row_size: Int, count: Int) {
  spec prefix = items[..count * row_size]

  require count >= 0, row_size >= 0, 0 <= count * row_size <= items.size

  claim rows_of(prefix, row_size, count) == rows_of(items, row_size, count)
}

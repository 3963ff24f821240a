// Why the strips' rows, once they're joined, are the model's.

part of strips

// How far the picture has got, which is the same for every strip.
spec data Progress {
  source: List<List<u8>>,
  source_row_size: Int,
  layout: Layout,
  columns: List<Kernel>,
  rows: List<Kernel>,
  joined: Int,
  finished: Int,
}

// The strip is made for some of the picture's columns, which start at `left`.
spec fn Strip.is_part_of(self, columns: [Kernel], layout: Layout, source_row_size: Int) -> Bool {
  first = @left / layout.channels
  @columns.layout() == layout
    and @left == first * layout.channels
    and first + @columns.kernels.size <= columns.size
    and @columns.kernels == columns[first..first + @columns.kernels.size]
    and @columns.reads_within(source_row_size)
}

// The strip has read all of the source so far, and holds the rows that wait to be joined.
spec fn Strip.is_at(self, now: Progress) -> Bool {
  opaque

  @is_part_of(now.columns, now.layout, now.source_row_size)
    and (now.finished == now.rows.size or @can_continue(now.rows, now.source))
    and 0 <= now.joined <= now.finished <= now.rows.size
    and @region.rows_finished == now.finished
    and model.picture(now.source, now.layout, @columns.kernels, now.rows[now.joined..now.finished])
      .is_prefix_of(@levels)
}

// The strip's next block is the source's next, unless that's above the first row that it reads.
spec fn Strip.can_continue(self, rows: [Kernel], source: [List<u8>]) -> Bool {
  rows.size > 0
    and @region.has_read(@columns, rows, source)
    and @region.top % block_rows == 0
    and source.size <= @region.top
    and (@region.top < source.size + block_rows or @region.top <= rows[0].first)
}

// The strips lie side by side, from one end of a row to the other.
spec fn cover(strips: [Strip], row_size: Int) -> Bool {
  strips.size > 0 and strips[0].left == 0 and every number, strip in strips {
    strip.left + strip.columns.row_size
      == if number + 1 < strips.size { strips[number + 1].left } else { row_size }
  }
}

// `batch` has the rows that take the picture from `before` to `after`.
spec fn is_next_batch(before: Progress, after: Progress, batch: [u8]) -> Bool {
  (top, bottom) = (before.source.size, after.source.size)
  identical(after, Progress { ..before, source: after.source, finished: after.finished })
    and before.source.is_prefix_of(after.source)
    and grid.has_rows(batch, after.source_row_size, after.source[top..])
    and batch.size == (bottom - top) * after.source_row_size
    and top % block_rows == 0
    and (bottom % block_rows == 0 or every row in after.rows { row.end() <= bottom })
    and region.is_finished_count(before.rows, top, before.finished)
    and region.is_finished_count(after.rows, bottom, after.finished)
}

// Row `y` of the strip's levels is its part of row `y` of `wanted`.
spec fn Strip.has_part(self, wanted: [u8], row_size: Int, y: Int) -> Bool {
  opaque

  (row, end) = (grid.row_of(wanted, row_size, y), @left + @columns.row_size)
  end <= row.size and grid.row_of(@levels, @columns.row_size, y) == row[@left..end]
}

proof fn strip_has_parts(strip: Strip, now: Progress, wanted: [u8], row_size: Int) {
  require strip.is_at(now), 0 <= now.joined <= now.finished <= now.rows.size
  require wanted
    == model.picture(now.source, now.layout, now.columns, now.rows[now.joined..now.finished])
  require row_size == now.columns.size * now.layout.channels
  claim every y in 0..now.finished - now.joined { strip.has_part(wanted, row_size, y) } by {
    unfold Strip.is_at
    rows = now.rows[now.joined..now.finished]
    first = strip.left / now.layout.channels
    model.picture_has_row(wanted, now.source, now.layout, now.columns, rows, y)
    model.picture_has_row(strip.levels, now.source, now.layout, strip.columns.kernels, rows, y)
    model.columns_are_apart(
      now.source,
      now.layout,
      now.columns,
      rows[y],
      first,
      first + strip.columns.kernels.size,
    )
  }
}

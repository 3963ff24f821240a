// Why the band always has the sums of the rows that are unfinished.

part of region

// No more than `most` rows are unfinished between the two blocks that meet at `top`.
spec fn has_room_at(rows: [Kernel], top: Int, most: Int) -> Bool {
  opaque

  every i in 0..rows.size - most {
    i < 0 or most < 0 or rows[i].end() <= top or rows[i + most].first >= top
  }
}

// The same wherever two blocks meet, before `end`. They meet `offset` rows past each multiple
// of 16.
spec fn has_room(rows: [Kernel], offset: Int, end: Int, most: Int) -> Bool {
  require rows.size > 0

  every top in rows[0].first..end {
    if top % block_rows == offset { has_room_at(rows, top, most) }
  }
}

proof fn unfinished_rows_are_near(rows: [Kernel], top: Int, most: Int, first: Int, last: Int) {
  require kernel.in_order(rows), most > 0, 0 <= first <= last < rows.size
  require has_room(rows, top % block_rows, rows[rows.size - 1].end(), most)
  require rows[last].first < top < rows[first].end()
  claim last - first < most

  prove has_room_at(rows, top, most)
}

spec fn tile_lines(columns: Columns, source: [List<u8>], number: Int) -> Lines {
  opaque

  require 0 <= number * tile_size < columns.row_size
  claim result.height == source.size
  claim result.lights.size == min(tile_size, columns.row_size - number * tile_size)
  claim every at in 0..result.lights.size {
    result.lights[at]
      == model.column_lights(source, columns.layout(), columns.kernels, number * tile_size + at)
  }

  lights = range_list(0, min(tile_size, columns.row_size - number * tile_size)).map(
    at => model.column_lights(source, columns.layout(), columns.kernels, number * tile_size + at)
  )
  Lines { lights, height: source.size }
}

proof fn tile_has_lines(
  columns: Columns,
  source: [List<u8>],
  block: Block,
  top: Int,
  number: Int,
  tile: Tile,
  rows: TileRows,
) {
  spec lines = tile_lines(columns, source, number)

  require 0 <= number * tile_size < columns.row_size, top >= 0, block.starts_at(source, top)
  require every at in 0..tile_size { columns.has_lights(block, number * tile_size + at, tile[at]) }
  require every y in 0..block_rows {
    every at in 0..tile_size { down.sample(rows[y], at) == tile[at][y] }
  }

  claim lines.are_bounded() and lines.are_in(rows, top)

  prove every at in 0..lines.lights.size {
    model.is_within(lines.lights[at], 2 * light.middle)
  } by {
    model.column_is_bounded(source, columns.layout(), columns.kernels, number * tile_size + at)
  }
}

// The band has one tile's sums of the source rows before `top`, for each row that's unfinished
// then.
spec fn has_tile(
  band: [Sums],
  band_rows: Int,
  columns: Columns,
  rows: [Kernel],
  source: [List<u8>],
  top: Int,
  number: Int,
) -> Bool {
  opaque

  require 0 <= number * tile_size < columns.row_size, band_rows > 0

  every y, row in rows {
    if row.first < top < row.end() {
      grid.cell(band, band_rows, number, down.slot_of(y, band_rows)) is some(sums)
        and tile_lines(columns, source, number).are_summed(sums, row, top)
    }
  }
}

// `shares` are those of the rows that the region's next block has a share in.
spec fn Region.has_shares(self, rows: [Kernel], shares: Shares) -> Bool {
  end = @rows_finished + shares.kernels.size
  @band_rows > 0
    and end <= rows.size
    and shares.kernels == rows[@rows_finished..end]
    and shares.top == @top
    and shares.first_slot == down.slot_of(@rows_finished, @band_rows)
    and every y, row in rows {
      (y < @rows_finished) == (row.end() <= @top) and (y < end) == (row.first < @top + block_rows)
    }
}

proof fn shares_fit(region: Region, rows: [Kernel], shares: Shares, height: Int) {
  require region.is_for(rows), region.has_shares(rows, shares)
  require min(region.top + block_rows, rows[rows.size - 1].end()) <= height
  claim shares.fit(region.band_rows, height)

  (first, bottom) = (region.rows_finished, region.top + block_rows)
  prove every y, row in shares.kernels {
    if row.first < region.top { y < region.band_rows }
  } by {
    unfinished_rows_are_near(rows, region.top, region.band_rows, first, first + y)
  }

  prove every y, row in shares.kernels {
    if row.end() > bottom { shares.kernels.size - y <= region.band_rows }
  } by {
    unfinished_rows_are_near(
      rows,
      bottom,
      region.band_rows,
      first + y,
      first + shares.kernels.size - 1,
    )
  }
}

// A tile's own part of the band, as the pass down sees it, has the sums of the rows before `top`.
spec fn has_slots(slots: [Sums], lines: Lines, shares: Shares, top: Int) -> Bool {
  require slots.size > 0

  every y, row in shares.kernels {
    if row.first < top < row.end() { lines.are_summed(slots[shares.slot(y, slots)], row, top) }
  }
}

proof fn tile_is_in_slots(
  region: Region,
  band: [Sums],
  columns: Columns,
  rows: [Kernel],
  source: [List<u8>],
  shares: Shares,
  top: Int,
  number: Int,
) {
  spec size = region.band_rows
  spec lines = tile_lines(columns, source, number)
  spec slots = band[number * size..number * size + size]

  require 0 <= number * tile_size < columns.row_size, region.has_shares(rows, shares)
  require 0 <= number * size,
    number * size + size <= band.size,
    region.top <= top <= region.top + block_rows

  claim has_tile(band, size, columns, rows, source, top, number)
    == has_slots(slots, lines, shares, top)

  first = region.rows_finished
  prove every y in 0..shares.kernels.size {
    shares.kernels[y] == rows[first + y]
      and grid.cell(band, size, number, down.slot_of(first + y, size))
        == slots[shares.slot(y, slots)]
  } by {
    down.slots_shift(first, y, size)
    unfold grid.cell
  }
}

proof fn other_tiles_are_kept(
  before: [Sums],
  after: [Sums],
  size: Int,
  columns: Columns,
  rows: [Kernel],
  source: [List<u8>],
  top: Int,
  number: Int,
) {
  require size > 0, grid.agree_outside(before, after, number * size, number * size + size)
  claim every other in 0..columns.tile_count() {
    if other != number and has_tile(before, size, columns, rows, source, top, other) {
      has_tile(after, size, columns, rows, source, top, other)
    }
  }
}

// The rows that end by `bottom` have the model's levels, in the columns before `end`.
spec fn has_levels(
  levels: [u8],
  columns: Columns,
  rows: [Kernel],
  source: [List<u8>],
  bottom: Int,
  end: Int,
) -> Bool {
  opaque

  every y, row in rows {
    every x in 0..min(end, columns.row_size) {
      row.end() > bottom
        or grid.cell(levels, columns.row_size, y, x)
          == model.level(source, columns.layout(), columns.kernels, row, x)
    }
  }
}

proof fn tile_has_levels(
  before: [u8],
  after: [u8],
  columns: Columns,
  rows: [Kernel],
  source: [List<u8>],
  bottom: Int,
  number: Int,
) {
  spec left = number * tile_size

  require 0 <= left < columns.row_size, has_levels(before, columns, rows, source, bottom, left)
  require grid.agree_before(before, after, columns.row_size, left, rows.size)
  require every y, row in rows {
    row.end() > bottom
      or tile_lines(columns, source, number).are_written(after, columns.row_size, left, y, row)
  }

  claim has_levels(after, columns, rows, source, bottom, left + tile_size)
}

proof fn rows_are_finished(
  levels: [u8],
  columns: Columns,
  rows: [Kernel],
  source: [List<u8>],
  bottom: Int,
  count: Int,
) {
  require has_levels(levels, columns, rows, source, bottom, columns.tile_count() * tile_size)
  require 0 <= count <= rows.size, every y in 0..count { rows[y].end() <= bottom }
  claim model.picture(source, columns.layout(), columns.kernels, rows[..count]).is_prefix_of(levels)

  model.cells_make_picture(levels, source, columns.layout(), columns.kernels, rows[..count])
}

proof fn finished_rows_come_first(rows: [Kernel], bottom: Int) {
  spec count = rows.count(row => row.end() <= bottom)

  require kernel.in_order(rows)
  decreases rows.size

  claim every y, row in rows { (y < count) == (row.end() <= bottom) }

  if rows.size > 0 { finished_rows_come_first(rows[..rows.size - 1], bottom) }
}

// A region that has read some of a source has read the same of any source that starts that way.
pub proof fn source_grows(
  region: Region,
  columns: Columns,
  rows: [Kernel],
  source: [List<u8>],
  longer: [List<u8>],
) {
  require region.has_read(columns, rows, source), source.is_prefix_of(longer)
  require region.top <= source.size or (rows.size > 0 and region.top <= rows[0].first)
  claim region.has_read(columns, rows, longer)

  prove every number in 0..columns.tile_count() {
    has_tile(region.band, region.band_rows, columns, rows, longer, region.top, number)
  } by {
    if region.top <= source.size {
      prove every y in 0..rows.size {
        if grid.cell(region.band, region.band_rows, number, down.slot_of(y, region.band_rows))
            is some(sums) {
          tile_lines(columns, source, number).are_summed(sums, rows[y], region.top)
            == tile_lines(columns, longer, number).are_summed(sums, rows[y], region.top)
        }
      } by {
        sums_are_kept(columns, source, longer, number, rows[y], region.top)
      }
    }
  }
}

proof fn sums_are_kept(
  columns: Columns,
  source: [List<u8>],
  longer: [List<u8>],
  number: Int,
  row: Kernel,
  top: Int,
) {
  spec before = tile_lines(columns, source, number).lights
  spec after = tile_lines(columns, longer, number).lights

  require 0 <= number * tile_size < columns.row_size,
    source.is_prefix_of(longer),
    top <= source.size

  claim every at in 0..before.size {
    model.partial_sum(row, before[at], top) == model.partial_sum(row, after[at], top)
  }
}

// Facts about the model's pictures, which let the work be shared out and put together again.

part of model

pub proof fn column_is_bounded(source: [List<u8>], layout: Layout, columns: [Kernel], at: Int) {
  spec lights = column_lights(source, layout, columns, at)

  require 0 <= at < columns.size * layout.channels

  claim is_within(lights, 2 * light.middle)

  prove every y in 0..source.size { (lights[y] - light.middle).abs() <= 2 * light.middle } by {
    overshoot_is_bounded(
      columns[at / layout.channels],
      channel_lights(source[y], layout, at % layout.channels),
    )
  }
}

pub proof fn cells_make_picture(
  levels: [u8],
  source: [List<u8>],
  layout: Layout,
  columns: [Kernel],
  rows: [Kernel],
) {
  spec row_size = columns.size * layout.channels

  require columns.size > 0
  require every y, down in rows {
    every x in 0..row_size {
      grid.cell(levels, row_size, y, x) == level(source, layout, columns, down, x)
    }
  }

  decreases rows.size

  claim picture(source, layout, columns, rows).is_prefix_of(levels)

  if rows.size > 0 {
    y = rows.size - 1
    cells_make_picture(levels, source, layout, columns, rows[..y])
  }
}

// Runs of rows can be made apart.
pub proof fn pictures_join(
  source: [List<u8>],
  layout: Layout,
  columns: [Kernel],
  rows: [Kernel],
  from: Int,
  to: Int,
) {
  require 0 <= from <= to <= rows.size
  decreases to - from
  claim picture(source, layout, columns, rows[..to])
    == picture(source, layout, columns, rows[..from])
      + picture(source, layout, columns, rows[from..to])

  if from < to { pictures_join(source, layout, columns, rows, from, to - 1) }
}

pub proof fn picture_has_row(
  levels: [u8],
  source: [List<u8>],
  layout: Layout,
  columns: [Kernel],
  rows: [Kernel],
  y: Int,
) {
  spec row_size = columns.size * layout.channels

  require 0 <= y < rows.size, picture(source, layout, columns, rows).is_prefix_of(levels)
  decreases rows.size

  claim grid.row_of(levels, row_size, y) == output_row(source, layout, columns, rows[y])

  if y < rows.size - 1 {
    picture_has_row(levels, source, layout, columns, rows[..rows.size - 1], y)
  }
}

// So can strips of columns.
pub proof fn columns_are_apart(
  source: [List<u8>],
  layout: Layout,
  columns: [Kernel],
  down: Kernel,
  from: Int,
  to: Int,
) {
  spec left = from * layout.channels
  spec right = to * layout.channels

  require 0 <= from <= to <= columns.size

  claim 0 <= left <= right <= columns.size * layout.channels
  claim output_row(source, layout, columns[from..to], down)
    == output_row(source, layout, columns, down)[left..right]

  prove every at in 0..right - left {
    level(source, layout, columns[from..to], down, at)
      == level(source, layout, columns, down, left + at)
  } by {
    prove column_lights(source, layout, columns[from..to], at)
      == column_lights(source, layout, columns, left + at)
  }
}

pub proof fn later_rows_keep_picture(
  source: [List<u8>],
  longer: [List<u8>],
  layout: Layout,
  columns: [Kernel],
  rows: [Kernel],
) {
  require source.is_prefix_of(longer), every down in rows { down.end() <= source.size }
  decreases rows.size
  claim picture(source, layout, columns, rows) == picture(longer, layout, columns, rows)

  if rows.last() is some(down) {
    later_rows_keep_picture(source, longer, layout, columns, rows[..rows.size - 1])
    prove every at in 0..columns.size * layout.channels {
      level(source, layout, columns, down, at) == level(longer, layout, columns, down, at)
    } by {
      later_rows_keep_sum(source, longer, layout, columns, down, at, down.end())
      sum_is_complete(down, column_lights(source, layout, columns, at), down.end())
    }
  }
}

// A sample doesn't change when source rows arrive that its kernel doesn't reach.
pub proof fn later_rows_keep_sum(
  source: [List<u8>],
  longer: [List<u8>],
  layout: Layout,
  columns: [Kernel],
  down: Kernel,
  at: Int,
  end: Int,
) {
  require 0 <= at < columns.size * layout.channels,
    source.is_prefix_of(longer),
    min(end, down.end()) <= source.size
  claim partial_sum(down, column_lights(source, layout, columns, at), end)
    == partial_sum(down, column_lights(longer, layout, columns, at), end)
}

// A flat color comes out exactly the same.
pub proof fn flat_picture(
  source: [List<u8>],
  layout: Layout,
  columns: [Kernel],
  rows: [Kernel],
  color: [u8],
) {
  require color.size == layout.channels, every down in rows { down.end() <= source.size }
  require every row in source {
    image.is_all(row, layout, color)
      and every column in columns { column.end() * layout.channels <= row.size }
  }

  decreases rows.size
  claim image.is_all(picture(source, layout, columns, rows), layout, color)

  if rows.last() is some(down) {
    flat_picture(source, layout, columns, rows[..rows.size - 1], color)
    prove every at in 0..columns.size * layout.channels {
      level(source, layout, columns, down, at) == color[at % layout.channels]
    } by {
      flat_level(source, layout, columns, down, color, at)
    }
  }
}

proof fn flat_level(
  source: [List<u8>],
  layout: Layout,
  columns: [Kernel],
  down: Kernel,
  color: [u8],
  at: Int,
) {
  require color.size == layout.channels,
    down.end() <= source.size,
    0 <= at < columns.size * layout.channels
  require every row in source {
    image.is_all(row, layout, color)
      and every column in columns { column.end() * layout.channels <= row.size }
  }

  claim level(source, layout, columns, down, at) == color[at % layout.channels]

  shade = color[at % layout.channels]
  prove every y in 0..source.size {
    across(source[y], layout, columns, at) == light.from_level(shade)
  } by {
    flat_row_stays_flat(source[y], layout, columns, color, at)
  }

  flat_stays_flat(down, column_lights(source, layout, columns, at), light.from_level(shade))
  light.round_trip(shade)
}

// The pass across keeps a flat row's light exactly as it was.
pub proof fn flat_row_stays_flat(
  row: [u8],
  layout: Layout,
  columns: [Kernel],
  color: [u8],
  at: Int,
) {
  require image.is_all(row, layout, color), 0 <= at < columns.size * layout.channels
  require every column in columns { column.end() * layout.channels <= row.size }
  claim across(row, layout, columns, at) == light.from_level(color[at % layout.channels])

  channel = at % layout.channels
  lights = channel_lights(row, layout, channel)

  flat_stays_flat(columns[at / layout.channels], lights, light.from_level(color[channel]))
}

// Each row of a flat picture is flat.
pub proof fn flat_rows(pixels: [u8], layout: Layout, width: Int, rows: [List<u8>], color: [u8]) {
  spec size = width * layout.channels

  require image.is_all(pixels, layout, color), grid.has_rows(pixels, size, rows)

  claim every y, row in rows { row.size == size and image.is_all(row, layout, color) } by {
    mul_monotonic(y + 1, rows.size, size)
  }
}

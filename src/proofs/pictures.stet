// Facts about the model's pictures, which let the work be shared out and put together again.

part of model

pub proof fn column_is_bounded(source: [List<u8>], layout: Layout, columns: [Kernel], at: Int) {
  spec lights = column_lights(source, layout, columns, at)

  require 0 <= at < columns.size * layout.channels

  claim is_within(lights, 2 * light.middle)

  prove every y in 0..source.size { (lights[y] - light.middle).abs() <= 2 * light.middle } by {
    overshoot_is_bounded(
      columns[at / layout.channels],
      channel_lights(source[y], layout, at % layout.channels),
    )
    unfold across
  }
}

pub proof fn cells_make_picture(
  levels: [u8],
  source: [List<u8>],
  layout: Layout,
  columns: [Kernel],
  rows: [Kernel],
) {
  spec row_size = columns.size * layout.channels

  require columns.size > 0
  require every y, down in rows {
    every x in 0..row_size {
      grid.cell(levels, row_size, y, x) == level(source, layout, columns, down, x)
    }
  }

  decreases rows.size

  claim picture(source, layout, columns, rows).is_prefix_of(levels)

  unfold picture(source, layout, columns, rows)
  if rows.size > 0 {
    y = rows.size - 1
    cells_make_picture(levels, source, layout, columns, rows[..y])
    grid.cells_make_row(levels, row_size, y, output_row(source, layout, columns, rows[y]))
  }
}

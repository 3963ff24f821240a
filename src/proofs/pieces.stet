// A sample depends only on its two kernels, and on the pixels that they read.

part of model

// `piece` has the source's pixels from (`left`, `top`) on, in rows that are `width` pixels long.
pub spec fn is_piece(
  piece: [List<u8>],
  source: [List<u8>],
  layout: Layout,
  left: Int,
  top: Int,
  width: Int,
) -> Bool {
  (from, to) = (left * layout.channels, (left + width) * layout.channels)
  0 <= from <= to and 0 <= top <= source.size - piece.size and every y, row in piece {
    to <= source[top + y].size and row == source[top + y][from..to]
  }
}

// Moving the kernels to a piece of the source is the same as copying that piece out.
pub proof fn piece_gives_same_picture(
  piece: [List<u8>],
  source: [List<u8>],
  layout: Layout,
  left: Int,
  top: Int,
  width: Int,
  columns: [Kernel],
  rows: [Kernel],
  moved_columns: [Kernel],
  moved_rows: [Kernel],
) {
  require is_piece(piece, source, layout, left, top, width)
  require kernel.are_moved(moved_columns, columns, left), kernel.are_moved(moved_rows, rows, top)
  require every column in columns { column.end() <= width }
  require every down in rows { down.end() <= piece.size }
  decreases rows.size
  claim picture(source, layout, moved_columns, moved_rows) == picture(piece, layout, columns, rows)

  if rows.size > 0 {
    last = rows.size - 1
    piece_gives_same_picture(
      piece,
      source,
      layout,
      left,
      top,
      width,
      columns,
      rows[..last],
      moved_columns,
      moved_rows[..last],
    )
    prove every at in 0..columns.size * layout.channels {
      level(source, layout, moved_columns, moved_rows[last], at)
        == level(piece, layout, columns, rows[last], at)
    } by {
      prove every y in 0..piece.size {
        across(source[top + y], layout, moved_columns, at) == across(piece[y], layout, columns, at)
      } by {
        piece_gives_same_light(source[top + y], layout, left, width, columns, moved_columns, at)
      }

      same_lights_give_same_sum(
        moved_rows[last],
        column_lights(source, layout, moved_columns, at),
        rows[last],
        column_lights(piece, layout, columns, at),
      )
    }
  }
}

proof fn piece_gives_same_light(
  row: [u8],
  layout: Layout,
  left: Int,
  width: Int,
  columns: [Kernel],
  moved: [Kernel],
  at: Int,
) {
  spec piece = row[left * layout.channels..(left + width) * layout.channels]

  require left >= 0, width >= 0, (left + width) * layout.channels <= row.size
  require kernel.are_moved(moved, columns, left), every column in columns { column.end() <= width }
  require 0 <= at < columns.size * layout.channels

  claim across(row, layout, moved, at) == across(piece, layout, columns, at)

  (x, channel) = (at / layout.channels, at % layout.channels)
  same_lights_give_same_sum(
    moved[x],
    channel_lights(row, layout, channel),
    columns[x],
    channel_lights(piece, layout, channel),
  )
}

proof fn same_lights_give_same_sum(a: Kernel, a_lights: [Int], b: Kernel, b_lights: [Int]) {
  require a.weights == b.weights, a.end() <= a_lights.size, b.end() <= b_lights.size
  require every at in 0..a.weights.size { a_lights[a.first + at] == b_lights[b.first + at] }
  claim filtered(a, a_lights) == filtered(b, b_lights)
}

// Two pictures agree in a pixel that has the same two kernels in both.
pub proof fn same_kernels_give_same_level(
  source: [List<u8>],
  layout: Layout,
  down: Kernel,
  columns: [Kernel],
  x: Int,
  other_columns: [Kernel],
  other_x: Int,
  channel: Int,
) {
  spec at = x * layout.channels + channel
  spec other_at = other_x * layout.channels + channel

  require 0 <= x < columns.size, 0 <= other_x < other_columns.size, 0 <= channel < layout.channels
  require columns[x] == other_columns[other_x]

  claim level(source, layout, columns, down, at)
    == level(source, layout, other_columns, down, other_at)

  prove column_lights(source, layout, columns, at)
    == column_lights(source, layout, other_columns, other_at)
}

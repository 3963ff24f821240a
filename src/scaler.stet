// Scales a picture as its rows arrive. They wait until there's a block of them.

import ./across { Columns }
import ./decode { Block, block_rows }
import ./image { Dimensions, Image, Layout, WrongByteCount }
import ./kernel { Kernel }
import ./region { Region }

pub type Scaler {
  source: Dimensions,
  target: Dimensions,
  layout: Layout,
  columns: Columns,
  rows: List<Kernel>,
  region: Region,
  waiting: List<u8> = [],
  rows_added: Size = 0,
  pixels: List<u8>,
}

pub data WrongRowCount { expected: Int, found: Int }

WrongRowCount is Shown {
  fn text(self) -> Text {
    "expected {@expected.with_noun("row", "rows")}, but got {@found}"
  }
}

pub fn Scaler.new(source: Dimensions, target: Dimensions, layout: Layout) -> Scaler {
  tested claim result.source == source and result.target == target and result.layout == layout
  tested claim result.rows_added == 0

  columns = Columns(kernel.for_axis(source.width, target.width), layout)
  rows = kernel.for_axis(source.height, target.height)
  region = Region(columns, rows)
  pixels = List.filled(columns.row_size * target.height, u8(0))
  Scaler { source, target, layout, columns, rows, region, pixels }
}

// Takes the source's next row, starting from the top. A row that's refused changes nothing.
pub fn Scaler.add_row(edit self, row: [u8]) fails WrongByteCount | WrongRowCount {
  spec has_room = old @rows_added < old @source.height

  tested claim succeeds == (row.size == old @source.width * old @layout.channels and has_room)
  tested claim if succeeds { @rows_added == old @rows_added + 1 } else { identical(self, old self) }
  tested claim @source == old @source and @target == old @target and @layout == old @layout

  expected = @source.width * @layout.channels
  if row.size != expected { fail WrongByteCount { expected, found: row.size } }
  if @rows_added >= @source.height {
    fail WrongRowCount { expected: @source.height, found: @rows_added + 1 }
  }

  @waiting.extend(row)
  @rows_added += 1
  if @rows_added % block_rows == 0 or @rows_added == @source.height { @filter_waiting() }
}

// Returns the scaled picture. It fails if any of the source's rows haven't been added.
pub fn Scaler.finish(take self) -> Image fails WrongRowCount {
  tested claim succeeds == (old @rows_added == old @source.height)
  tested claim if succeeds {
    result.dimensions == old @target and result.layout == old @layout
  }

  if @rows_added != @source.height {
    fail WrongRowCount { expected: @source.height, found: @rows_added }
  }

  Image(@target, @layout, take @pixels) catch _ { panic("the last source row finishes every row") }
}

fn Scaler.filter_waiting(edit self) {
  block = Block { pixels: @waiting, row_size: @source.width * @layout.channels }
  start = @region.rows_finished * @columns.row_size
  @region.add_block(@columns, @rows, block, edit @pixels[start..])
  @waiting.clear()
}

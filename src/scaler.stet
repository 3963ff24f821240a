// Scales a picture as its rows arrive.
//
// Each source row is filtered across, added to every output row that it has a share in, and then
// forgotten. So the band holds unfinished output rows, of which shrinking needs at most six however
// great the reduction is. A band of source rows would grow with it.

import ./image { Dimensions, Image, Layout, WrongByteCount }
import ./kernel { Kernel }
import ./passes

pub type Scaler {
  source: Dimensions,
  target: Dimensions,
  layout: Layout,
  across: List<Kernel>,
  down: List<Kernel>,
  // One channel of the latest source row.
  lights: List<u16>,
  // That row after the pass across. Here and in the band, a row holds one channel after another.
  filtered: List<i32>,
  // The sums of the unfinished output rows, starting with number `rows_finished`.
  band: Deque<List<Int>> = Deque(),
  rows_added: Size = 0,
  rows_finished: Size = 0,
  pixels: List<u8> = [],
}

pub data WrongRowCount { expected: Int, found: Int }

WrongRowCount is Shown {
  fn text(self) -> Text {
    "expected {@expected.with_noun("row", "rows")}, but got {@found}"
  }
}

pub fn Scaler.new(source: Dimensions, target: Dimensions, layout: Layout) -> Scaler {
  claim result.source == source and result.target == target and result.layout == layout
  claim result.rows_added == 0

  Scaler {
    source,
    target,
    layout,
    across: kernel.for_axis(source.width, target.width),
    down: kernel.for_axis(source.height, target.height),
    lights: List.filled(source.width, u16(0)),
    filtered: List.filled(target.width * layout.channels, i32(0)),
  }
}

// Takes the source's next row, starting from the top. A row that's refused changes nothing.
pub fn Scaler.add_row(edit self, row: [u8]) fails WrongByteCount | WrongRowCount {
  spec has_room = old @rows_added < old @source.height

  claim succeeds == (row.size == old @source.width * old @layout.channels and has_room)
  claim if succeeds { @rows_added == old @rows_added + 1 } else { identical(self, old self) }
  claim @source == old @source and @target == old @target and @layout == old @layout

  expected = @source.width * @layout.channels
  if row.size != expected { fail WrongByteCount { expected, found: row.size } }
  if @rows_added >= @source.height {
    fail WrongRowCount { expected: @source.height, found: @rows_added + 1 }
  }

  @filter_across(row)
  @start_rows()
  @filter_down()
  @rows_added += 1
  @finish_rows()
}

// Returns the scaled picture. It fails if any of the source's rows haven't been added.
pub fn Scaler.finish(take self) -> Image fails WrongRowCount {
  claim succeeds == (old @rows_added == old @source.height)
  claim if succeeds {
    result.dimensions == old @target and result.layout == old @layout
  }

  if @rows_added != @source.height {
    fail WrongRowCount { expected: @source.height, found: @rows_added }
  }

  Image(@target, @layout, take @pixels) catch _ { panic("the last source row finishes every row") }
}

fn Scaler.filter_across(edit self, row: [u8]) {
  width = @target.width
  for channel in 0..@layout.channels {
    passes.decode(row, @layout, channel, edit @lights)
    passes.filter_across(@lights, @across, edit @filtered[channel * width..(channel + 1) * width])
  }
}

// Adds the output rows whose kernels start at the latest source row to the band.
fn Scaler.start_rows(edit self) {
  for y in @rows_finished + @band.size..@down.size {
    if @down[y].first > @rows_added { break }
    @band.push_back(List.filled(@filtered.size, 0))
  }
}

fn Scaler.filter_down(edit self) {
  for at in 0..@band.size {
    row_kernel = @down[@rows_finished + at]
    weight = row_kernel.weights[@rows_added - row_kernel.first]
    passes.filter_down(@filtered, weight, edit @band[at])
  }
}

// Moves the output rows that have had all of their source rows from the band to the picture.
fn Scaler.finish_rows(edit self) {
  width = @target.width
  for y in @rows_finished..@down.size {
    if @down[y].end() > @rows_added { break }
    sums = @band.pop_front() else panic("a row is started before it's finished")
    start = @pixels.size
    @pixels.grow_by(sums.size, 0)
    for channel in 0..@layout.channels {
      channel_sums = sums[channel * width..(channel + 1) * width]
      passes.encode(channel_sums, @layout, channel, edit @pixels[start..])
    }

    @rows_finished += 1
  }
}

// Turns a picture clockwise, by moving its pixels.

part proofs/turn

import parallel
import ./image { Dimensions, Image, Layout }

pub table Turn   | is_sideways: Bool {
  unturned       | false
  quarter        | true
  half           | false
  three_quarters | true
}

// Returns what the turn makes of these dimensions. They're also the ones that it would make into
// these.
pub fn Turn.sides(self, dimensions: Dimensions) -> Dimensions {
  if not @is_sideways { return dimensions }
  Dimensions { width: dimensions.height, height: dimensions.width }
}

// Where the turned picture's pixel at (x, y) was, in a picture of the dimensions `before`.
spec fn Turn.origin(self, before: Dimensions, x: Int, y: Int) -> (Int, Int) {
  match self {
    :unturned => (x, y)
    :quarter => (y, before.height - 1 - x)
    :half => (before.width - 1 - x, before.height - 1 - y)
    :three_quarters => (before.width - 1 - y, x)
  }
}

// The level of sample `at` in the turned picture's row `y`.
spec fn Turn.level(self, pixels: [u8], before: Dimensions, channels: Int, y: Int, at: Int) -> u8 {
  opaque

  require channels > 0

  (from_x, from_y) = @origin(before, at / channels, y)
  pixels.get((from_y * before.width + from_x) * channels + at % channels) else 0
}

// The turned picture's levels, a row after another.
pub spec fn Turn.levels(self, pixels: [u8], before: Dimensions, layout: Layout) -> [u8] {
  opaque

  row_size = @sides(before).width * layout.channels
  range_list(0, row_size * @sides(before).height)
    .map(at => @level(pixels, before, layout.channels, at / row_size, at % row_size))
}

pub fn Turn.apply(self, take picture: Image) -> Image {
  claim result.dimensions == @sides(old picture.dimensions) and result.layout == old picture.layout
  claim result.pixels == @levels(old picture.pixels, old picture.dimensions, old picture.layout)

  Dimensions { width, height } = picture.dimensions
  walk = match self {
    :unturned => return picture
    :quarter => Walk { start: (height - 1) * width, across: -width, down: 1 }
    :half => Walk { start: height * width - 1, across: -1, down: -width }
    :three_quarters => Walk { start: width - 1, across: width, down: -1 }
  }

  turned = @sides(picture.dimensions)
  pixels = match picture.layout {
    :gray => gather<1>(picture.pixels, walk, turned)
    :rgb => gather<3>(picture.pixels, walk, turned)
  }

  Image(turned, picture.layout, pixels) catch _ { panic("a turn keeps every pixel") }
}

// Which of the picture's pixels goes to the top left, and how many pixels on from any one are those
// that go to its right and below it.
data Walk { start: Int, across: Int, down: Int }

spec fn Walk.level(self, pixels: [u8], channels: Int, y: Int, at: Int) -> u8 {
  opaque

  require channels > 0

  pixels.get((@start + at / channels * @across + y * @down) * channels + at % channels) else 0
}

fn gather<channels>(from: [u8], walk: Walk, turned: Dimensions) -> List<u8> {
  spec size = turned.width * channels

  claim result.size == size * turned.height
  claim every at, level in result { level == walk.level(from, channels, at / size, at % size) }

  row_size = turned.width * channels
  var pixels = List.filled(row_size * turned.height, u8(0))
  parallel.each_index(turned.height, y => {
    gather_row<channels>(from, walk, y, edit pixels.chunk(y, row_size))
  })

  pixels
}

fn gather_row<channels>(from: [u8], walk: Walk, y: Int, edit row: [u8]) {
  require row.size % channels == 0
  claim every at in 0..row.size { row[at] == walk.level(from, channels, y, at) }

  for x in 0..row.size / channels {
    at = (walk.start + x * walk.across + y * walk.down) * channels
    for channel in 0..channels { row[x * channels + channel] = from[at + channel] }
  }
}

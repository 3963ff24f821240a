// Pictures and their dimensions.

import ./grid
import ./kernel { Side, max_side }

// How a pixel is stored. Each channel is one byte, and holds an sRGB level.
pub table Layout | channels: Int {
  gray           | 1
  rgb            | 3
}

pub data Dimensions { width: Side, height: Side }

// The rows run from the top down, with no padding between them.
pub type Image {
  pub readonly dimensions: Dimensions,
  pub readonly layout: Layout,
  pub readonly pixels: List<u8>,
} where pixels.size == dimensions.width * layout.channels * dimensions.height

pub data BadDimensions { width: Int, height: Int }
pub data WrongByteCount { expected: Int, found: Int }

BadDimensions is Shown {
  fn text(self) -> Text {
    "each side has to be 1 to {max_side} pixels, not {@width} by {@height}"
  }
}

WrongByteCount is Shown {
  fn text(self) -> Text { "expected {@expected} bytes of pixels, but got {@found}" }
}

// Checks a width and a height, such as those from a file's header.
pub fn Dimensions.new(width: Int, height: Int) -> Dimensions fails BadDimensions {
  claim succeeds == (1 <= width <= 1_048_576 and 1 <= height <= 1_048_576)
  claim if succeeds { result.width == width and result.height == height }
  claim if fails BadDimensions(bad) { bad.width == width and bad.height == height }

  if not (1 <= width <= max_side and 1 <= height <= max_side) {
    fail BadDimensions { width, height }
  }

  Dimensions { width, height }
}

// Shrinks the dimensions just enough to fit in `frame`, and keeps their shape to the nearest pixel.
// If they fit already, they stay as they are.
pub fn Dimensions.fit_within(self, frame: Dimensions) -> Dimensions {
  claim result.width <= min(@width, frame.width) and result.height <= min(@height, frame.height)
  claim if @width <= frame.width and @height <= frame.height { result == self }
  claim result == self or result.fills(frame, self)

  if @width <= frame.width and @height <= frame.height { return self }

  if @width * frame.height >= @height * frame.width {
    Dimensions { width: frame.width, height: shrunk(@height, frame.width, @width) }
  } else {
    Dimensions { width: shrunk(@width, frame.height, @height), height: frame.height }
  }
}

// One side is as long as the frame's, and the other is what that leaves it in `shape`.
pub spec fn Dimensions.fills(self, frame: Dimensions, shape: Dimensions) -> Bool {
  (@width == frame.width and is_nearest_side(@height, shape.height * @width, shape.width))
    or (@height == frame.height and is_nearest_side(@width, shape.width * @height, shape.height))
}

// The side is within half a pixel of `top / bottom`, or is one pixel where that's less.
spec fn is_nearest_side(side: Int, top: Int, bottom: Int) -> Bool {
  2 * (side * bottom - top).abs() <= bottom or (side == 1 and top < bottom)
}

// Scales a side by `to / from`. Even a very thin picture keeps one pixel.
fn shrunk(side: Side, to: Side, from: Side) -> Int { max((2 * side * to + from) / (2 * from), 1) }

pub fn Image.new(dimensions: Dimensions, layout: Layout, take pixels: List<u8>) -> Image
    fails WrongByteCount {
  claim succeeds == (old pixels.size == dimensions.width * dimensions.height * layout.channels)
  claim if succeeds {
    result.dimensions == dimensions and result.layout == layout and result.pixels == old pixels
  }

  claim if fails WrongByteCount(wrong) {
    wrong.expected == dimensions.width * dimensions.height * layout.channels
      and wrong.found == old pixels.size
  }

  expected = dimensions.width * layout.channels * dimensions.height
  if pixels.size != expected { fail WrongByteCount { expected, found: pixels.size } }
  Image { dimensions, layout, pixels }
}

pub fn Image.row(self, y: Int) -> [u8] {
  require 0 <= y < @dimensions.height
  claim result == @rows()[y] and result.size == @dimensions.width * @layout.channels

  row_size = @dimensions.width * @layout.channels
  @pixels[y * row_size..(y + 1) * row_size]
}

pub spec fn Image.rows(self) -> [List<u8>] {
  opaque

  claim result.size == @dimensions.height
  claim grid.has_rows(@pixels, @dimensions.width * @layout.channels, result)

  grid.rows_of(@pixels, @dimensions.width * @layout.channels, @dimensions.height)
}

// Every pixel of the picture is `color`, which has a level for each channel.
pub spec fn Image.is_flat(self, color: [u8]) -> Bool { is_all(@pixels, @layout, color) }

pub spec fn is_all(levels: [u8], layout: Layout, color: [u8]) -> Bool {
  color.size == layout.channels
    and every at, level in levels { level == color[at % layout.channels] }
}

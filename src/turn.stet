// Turns a picture clockwise, by moving its pixels.

import parallel
import ./image { Dimensions, Image }

pub table Turn   | is_sideways: Bool {
  unturned       | false
  quarter        | true
  half           | false
  three_quarters | true
}

// Returns what the turn makes of these dimensions. They're also the ones that it would make into
// these.
pub fn Turn.sides(self, dimensions: Dimensions) -> Dimensions {
  if not @is_sideways { return dimensions }
  Dimensions { width: dimensions.height, height: dimensions.width }
}

pub fn Turn.apply(self, take picture: Image) -> Image {
  Dimensions { width, height } = picture.dimensions
  walk = match self {
    :unturned => return picture
    :quarter => Walk { start: (height - 1) * width, across: -width, down: 1 }
    :half => Walk { start: height * width - 1, across: -1, down: -width }
    :three_quarters => Walk { start: width - 1, across: width, down: -1 }
  }

  turned = @sides(picture.dimensions)
  pixels = match picture.layout {
    :gray => gather<1>(picture.pixels, walk, turned)
    :rgb => gather<3>(picture.pixels, walk, turned)
  }

  Image(turned, picture.layout, pixels) catch _ { panic("a turn keeps every pixel") }
}

// Which of the picture's pixels goes to the top left, and how many pixels on from any one are those
// that go to its right and below it.
data Walk { start: Int, across: Int, down: Int }

fn gather<channels>(from: [u8], walk: Walk, turned: Dimensions) -> List<u8> {
  row_size = turned.width * channels
  var pixels = List.filled(row_size * turned.height, u8(0))
  parallel.each_index(turned.height, y => {
    edit row = pixels.chunk(y, row_size)
    for x in 0..turned.width {
      at = (walk.start + x * walk.across + y * walk.down) * channels
      for channel in 0..channels { row[x * channels + channel] = from[at + channel] }
    }
  })

  pixels
}

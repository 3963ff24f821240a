// Sizes for the tests to draw from, and pictures for them to scale.

import lanczos { Area, Dimensions, Image, Layout }
import random

// Short sides are few enough pixels for the slow filters. Medium ones have room for several blocks
// of rows. Long ones are for tests of one axis's weights, which make no picture.
pub type ShortSide = Int where 1 <= it <= 48
pub type MediumSide = Int where 1 <= it <= 100
pub type LongSide = Int where 1 <= it <= 4000

pub data Small { width: ShortSide, height: ShortSide }

pub fn Small.dimensions(self) -> Dimensions { Dimensions { width: @width, height: @height } }

// Makes a picture from a function of x, y and the channel.
pub fn painted(dimensions: Dimensions, layout: Layout, level: fn(Int, Int, Int) -> u8) -> Image {
  var pixels = List<u8>()
  for y in 0..dimensions.height {
    for x in 0..dimensions.width {
      for channel in 0..layout.channels { pixels.push(level(x, y, channel)) }
    }
  }

  Image(dimensions, layout, pixels) catch _ { panic("every sample was painted") }
}

pub fn flat(dimensions: Dimensions, layout: Layout, color: [u8]) -> Image {
  painted(dimensions, layout, (_, _, channel) => color[channel])
}

// A gray picture that holds 10, 20, 30 and so on, a row after another.
pub fn numbered(dimensions: Dimensions) -> Image {
  painted(dimensions, :gray, (x, y, _) => u8(10 * (y * dimensions.width + x + 1)))
}

// Twelve levels with no pattern, so that it shows which of them a cut has read.
pub fn uneven_row() -> Image {
  Image(Dimensions(12, 1), :gray, [0, 255, 0, 0, 255, 255, 40, 200, 90, 255, 0, 128])
}

pub fn copied(picture: Image, area: Area) -> Image {
  painted(
    Dimensions { width: area.width, height: area.height },
    picture.layout,
    (x, y, channel) => {
      picture.row(area.top + y)[(area.left + x) * picture.layout.channels + channel]
    },
  )
}

// Turns a picture clockwise, a quarter at a time. Its left column, read upward, becomes the top
// row.
pub fn turned(picture: Image, quarters: Int) -> Image {
  if quarters == 0 { return picture }

  Dimensions { width, height } = picture.dimensions
  once = painted(Dimensions { width: height, height: width }, picture.layout, (x, y, channel) => {
    picture.row(height - 1 - x)[y * picture.layout.channels + channel]
  })

  turned(once, quarters - 1)
}

pub fn white_if(is_white: Bool) -> u8 {
  if is_white { 255 } else { 0 }
}

// Errors show most near black, where levels are closest in light, and in the faint ripples that
// white specks leave there.
pub type Noise = any_level | dark | black_or_white | specks

pub fn noisy(dimensions: Dimensions, layout: Layout, noise: Noise, seed: u32) -> Image {
  var rng = random.new(seed)
  painted(dimensions, layout, (_, _, _) => match noise {
    :any_level => u8(rng.below(256))
    :dark => u8(rng.below(12))
    :black_or_white => white_if(rng.below(2) == 0)
    :specks => white_if(rng.below(200) == 0)
  })
}

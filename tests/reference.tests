// The same filter in floating point, written to be obvious. It shares no code with the package, and
// mustn't, or one slip would change both.

import lanczos { Area, Dimensions, Image }
import math { pi }

// Returns the scaled picture's levels, from 0 to 255 and not rounded.
pub fn scale(source: Image, target: Dimensions) -> List<F64> {
  scale_in_place(source, Area(0, 0, source.dimensions.width, source.dimensions.height), target)
}

pub fn scale_in_place(source: Image, area: Area, target: Dimensions) -> List<F64> {
  Dimensions { width, height } = source.dimensions
  channels = source.layout.channels
  lights = source.pixels.map(level => light_of(level))
  columns =
    List.filled_by(target.width, x => taps_in_place(width, area.left, area.width, target.width, x))

  var levels = List<F64>()
  for y in 0..target.height {
    rows = taps_in_place(height, area.top, area.height, target.height, y)
    for column in columns {
      for channel in 0..channels {
        var light = 0.0
        for down in rows {
          for across in column {
            pixel = down.pixel * width + across.pixel
            light += down.weight * across.weight * lights[pixel * channels + channel]
          }
        }

        levels.push(level_of(light.clamp(0.0, 1.0)))
      }
    }
  }

  levels
}

// The light that an sRGB level gives off, from 0 to 1.
pub fn light_of(level: u8) -> F64 {
  value = F64(level) / 255.0
  if value <= 0.04045 { value / 12.92 } else { ((value + 0.055) / 1.055).pow(2.4) }
}

pub fn level_of(light: F64) -> F64 {
  255.0 * if light <= 0.0031308 { 12.92 * light } else { 1.055 * light.pow(1.0 / 2.4) - 0.055 }
}

pub data Tap { pixel: Int, weight: F64 }

// The taps for `source` pixels from `start`, on an axis of `size`.
pub fn taps_in_place(size: Int, start: Int, source: Int, target: Int, position: Int) -> List<Tap> {
  reduction = F64(source) / F64(target)
  widening = max(reduction, 1.0)
  center = (F64(position) + 0.5) * reduction
  reach = 3 * source / target + 4
  middle = (2 * position + 1) * source / (2 * target)

  // A kernel can cross a small picture's mirror images many times, and then meets pixels again.
  var weights = Map<Int, F64>(), total = 0.0
  for pixel in middle - reach..=middle + reach {
    distance = (F64(pixel) + 0.5 - center) / widening
    if distance.abs() < 3.0 {
      weight = sinc(distance) * sinc(distance / 3.0)
      weights.get_or_insert(reflected(start + pixel, size), 0.0) += weight
      total += weight
    }
  }

  weights.map((pixel, weight) => Tap { pixel, weight: weight / total })
}

fn sinc(x: F64) -> F64 {
  if x == 0.0 { 1.0 } else { (pi * x).sin() / (pi * x) }
}

fn reflected(pixel: Int, size: Int) -> Int {
  if size == 1 { return 0 }

  var inside = pixel
  while inside < 0 or inside >= size {
    inside = if inside < 0 { -inside } else { 2 * (size - 1) - inside }
  }

  inside
}

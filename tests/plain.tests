// The integer filter, one sample at a time. The package has to give exactly these answers, however
// it arranges its work. They share only the tables of light, and mustn't share more, or one slip
// would change both.

import lanczos { Area, Cut, Dimensions, Image, Reduction }
import math { pi }
import ../src/light
import ./helpers/pictures { copied, turned }

const one = 1 << 30

pub data Kernel { first: Int, weights: List<Int> }

// Returns the scaled picture's levels.
pub fn scale(source: Image, target: Dimensions) -> List<u8> {
  scale_in_place(source, Area(0, 0, source.dimensions.width, source.dimensions.height), target)
}

pub fn cut(scan: Image, wanted: Cut) -> Image {
  quarters = Int(wanted.turn)
  stamp = copied(scan, wanted.area)
  shape = turned(stamp, quarters).dimensions
  finished = match wanted.size {
    :exactly(dimensions) => dimensions
    :frame(frame) => shape.fit_within(frame)
    :reduced(Reduction { factor }) => {
      Dimensions((shape.width + factor - 1) / factor, (shape.height + factor - 1) / factor)
    }
  }

  target = if quarters % 2 == 0 { finished } else { Dimensions(finished.height, finished.width) }
  levels = match wanted.edges {
    :alone => scale(stamp, target)
    :in_place => scale_in_place(scan, taken_in(wanted, scan.dimensions), target)
  }

  turned(Image(target, scan.layout, levels), quarters)
}

// A reduced cut takes in a column or a row at a time, until its last pixel is whole or the scan
// ends.
fn taken_in(wanted: Cut, scan: Dimensions) -> Area {
  :reduced(Reduction { factor }) = wanted.size else return wanted.area

  var area = wanted.area
  while area.width % factor != 0 and area.left + area.width < scan.width { area.width += 1 }
  while area.height % factor != 0 and area.top + area.height < scan.height { area.height += 1 }
  area
}

fn scale_in_place(source: Image, area: Area, target: Dimensions) -> List<u8> {
  channels = source.layout.channels
  columns = kernels_in_place(source.dimensions.width, area.left, area.width, target.width)
  filtered = List.filled_by(source.dimensions.height, y => {
    row = source.row(y)
    List.filled_by(target.width * channels, at => {
      columns[at / channels].apply(x => light.from_level(row[x * channels + at % channels]))
    })
  })

  var levels = List<u8>()
  for kernel in kernels_in_place(source.dimensions.height, area.top, area.height, target.height) {
    for at in 0..target.width * channels {
      levels.push(light.to_level(kernel.apply(y => filtered[y][at])))
    }
  }

  levels
}

// Returns the weighted sum of the lights, rounded.
pub fn Kernel.apply(self, light_at: fn(Int) -> Int) -> Int {
  var sum = 0
  for at, weight in @weights { sum += weight * light_at(@first + at) }
  (sum + one / 2).floor_div(one)
}

pub fn kernels(source: Int, target: Int) -> List<Kernel> {
  kernels_in_place(source, 0, source, target)
}

// The kernels for `source` pixels from `start`, on an axis of `size`.
pub fn kernels_in_place(size: Int, start: Int, source: Int, target: Int) -> List<Kernel> {
  List.filled_by(target, position => kernel_at(size, start, source, target, position))
}

fn kernel_at(size: Int, start: Int, source: Int, target: Int, position: Int) -> Kernel {
  center = 2 * start * target + (2 * position + 1) * source
  curve_unit = 2 * max(source, target)
  low = (center - 3 * curve_unit - target).floor_div(2 * target) + 1
  high = (center + 3 * curve_unit - target).ceil_div(2 * target)

  mirror_reach = if target > source { 3 } else { 0 }
  first = max(min(low, size - 1 - mirror_reach), 0)
  end = min(max(high, mirror_reach + 1), size)

  var shares = List.filled(end - first, 0.0)
  for pixel in low..high {
    distance = F64((2 * pixel + 1) * target - center) / F64(curve_unit)
    shares[mirrored(pixel, size) - first] += curve(distance)
  }

  var total = 0.0
  for share in shares { total += share }

  var weights = List<Int>(), running = 0.0, given = 0
  for share in shares {
    running += share
    due = (running / total * F64(one)).round().to_int() else panic("the shares total at least 0.9")
    weights.push(due - given)
    given = due
  }

  Kernel { first, weights }
}

fn curve(distance: F64) -> F64 {
  if distance == 0.0 { return 1.0 }
  angle = pi * distance
  3.0 * angle.sin() * (angle / 3.0).sin() / (angle * angle)
}

fn mirrored(pixel: Int, size: Int) -> Int {
  if size == 1 { return 0 }

  period = 2 * (size - 1)
  place = pixel.floor_mod(period)
  if place < size { place } else { period - place }
}

// Works out the integer Lanczos weights that make each output column or row from the source's.

part proofs/kernel

import math { pi }
import parallel

// Weights are fractions of `one`. The usual 14 bits aren't enough here: a 100-fold reduction shares
// them among 600 pixels, and near black one level is only 1/3,300 of white's light.
pub const fraction_bits = 30
pub const one = 1 << fraction_bits

// Shrinking the longest side to a single pixel still leaves each weight 10 bits.
pub const max_side = 1 << 20

pub type Side = Int where 1 <= it <= max_side

// The curve reaches this many pixels each way, measured in the smaller picture's pixels.
const lobes = 3

// The weights of the source pixels from `first` on. Some are negative, and their magnitudes total
// about 1.55 at most. The limit of 2 on that total is what keeps a weighted sum from overflowing.
pub type Kernel { pub readonly first: Size, pub readonly weights: List<i32> }
  where weights.sum(weight => Int(weight).abs()) <= 2 * one
  claim @weights.sum() == one

// Returns the position after the last source pixel that the kernel reads.
pub fn Kernel.end(self) -> Int { @first + @weights.size }

// Neither `first` nor `end` ever moves backward. The ring and the band both rely on that.
pub spec fn in_order(kernels: [Kernel]) -> Bool {
  every j in 0..kernels.size {
    every i in 0..j {
      kernels[i].first <= kernels[j].first and kernels[i].end() <= kernels[j].end()
    }
  }
}

// The passes can use these kernels on an axis of `size` pixels.
pub spec fn are_for(kernels: [Kernel], size: Int) -> Bool {
  kernels.size > 0
    and in_order(kernels)
    and every each_kernel in kernels { each_kernel.end() <= size }
}

// Returns the number of source pixels that the kernels read between them.
pub fn reach(kernels: [Kernel]) -> Int { kernels[kernels.size - 1].end() - kernels[0].first }

// The `length` pixels from `start` on an axis of `size`, which are to be scaled to `target` pixels.
pub data Span { size: Side, start: Size, length: Side, target: Side } where start + length <= size

// The spans have the same ratio, and output pixel `i` of one starts where `j` of the other does.
pub spec fn line_up(a: Span, i: Int, b: Span, j: Int) -> Bool {
  a.length * b.target == b.length * a.target
    and (a.start * a.target + i * a.length) * b.target
      == (b.start * b.target + j * b.length) * a.target
}

data Ratio { source: Side, target: Side }

// It's in lowest terms, so that pixels that line up get their weights from the very same numbers.
// No rounding in the floats can then leave a seam between two spans.
fn Span.ratio(self) -> Ratio {
  claim never panics
  claim @length * result.target == result.source * @target

  common = @length.gcd(@target)
  Ratio { source: @length / common, target: @target / common }
}

// Returns a kernel for each of `target` pixels.
pub fn for_axis(source: Side, target: Side) -> List<Kernel> {
  claim result.size == target and in_order(result)
  claim result[0].first == 0 and every each_kernel in result { each_kernel.end() <= source }
  claim result[target - 1].end() == source

  in_place(Span { size: source, start: 0, length: source, target })
}

// Returns kernels that mirror at the span's own ends, and so read nothing outside it.
pub fn alone(span: Span) -> List<Kernel> {
  claim result.size == span.target and in_order(result)
  claim every each_kernel in result {
    span.start <= each_kernel.first and each_kernel.end() <= span.start + span.length
  }

  claim are_moved(result, for_axis(span.length, span.target), span.start)

  var kernels = for_axis(span.length, span.target)
  for edit each_kernel in kernels { each_kernel.first += span.start }
  kernels
}

// The kernels have the weights of `others`, for the pixels `distance` farther on.
pub spec fn are_moved(kernels: [Kernel], others: [Kernel], distance: Int) -> Bool {
  kernels.size == others.size and every at, other in others {
    kernels[at].first == other.first + distance and kernels[at].weights == other.weights
  }
}

// A shorter span's weights take less time than waking the other cores would.
const least_shared_span = 256

// Returns kernels that read past the span's ends, and mirror only at those of the axis.
pub fn in_place(span: Span) -> List<Kernel> {
  claim result.size == span.target and in_order(result)
  claim every each_kernel in result { each_kernel.end() <= span.size }
  claim every position in 0..span.target { result[position] == for_pixel(span, position) }
  claim if span.length == span.size { result[span.target - 1].end() == span.size }

  ratio = span.ratio()

  if max(span.length, span.target) < least_shared_span {
    return List.filled_by(span.target, position => at_ratio(span, ratio, position))
  }

  parallel.filled_by(span.target, position => at_ratio(span, ratio, position))
}

// Returns one of `in_place`'s kernels.
pub fn for_pixel(span: Span, position: Int) -> Kernel {
  require 0 <= position < span.target

  at_ratio(span, span.ratio(), position)
}

fn at_ratio(span: Span, ratio: Ratio, position: Int) -> Kernel {
  require 0 <= position < span.target
  claim if ratio == span.ratio() and span.length == span.size and position == span.target - 1 {
    result.end() == span.size
  }

  center = 2 * (span.start * ratio.target + position * ratio.source) + ratio.source
  prove if ratio == span.ratio() and span.length == span.size and position == span.target - 1 {
    center == 2 * span.size * ratio.target - ratio.source
  }

  centered_at(center, ratio.source, ratio.target, span.size)
}

const piece_size = 1024

// Returns a kernel for scaling by `source` to `target`, on an axis of `size` pixels. A source pixel
// is 2 * target units long and an output pixel 2 * source, which puts every pixel's center on a
// whole number. Source pixel i has its center at (2 * i + 1) * target.
fn centered_at(center: Int, source: Side, target: Side, size: Side) -> Kernel {
  claim result.first == first_of(center, source, target, size)
  claim result.end() == end_of(center, source, target, size)

  curve_unit = 2 * max(source, target)
  low = (center - lobes * curve_unit - target).floor_div(2 * target) + 1
  high = (center + lobes * curve_unit - target).ceil_div(2 * target)

  // An enlarged pixel can lie outside the edge pixel's center. Its mirror image then reaches
  // farther in than it does, to as many as `lobes` pixels from the edge.
  mirror_reach = if target > source { lobes } else { 0 }
  first = max(min(low, size - 1 - mirror_reach), 0)
  end = min(max(high, mirror_reach + 1), size)

  start = (2 * low + 1) * target - center
  var shares = List<F64>()
  if low == first and high == end {
    shares = curve_values(start, 2 * target, curve_unit, high - low)
  } else {
    // The shares past an edge go to their mirror images. There can be six for each source pixel, so
    // they're worked out a piece at a time.
    shares = List.filled(end - first, 0.0)
    for done in 0..high - low by piece_size {
      count = min(piece_size, high - low - done)
      for at, share in curve_values(start + 2 * target * done, 2 * target, curve_unit, count) {
        shares[mirrored(low + done + at, size) - first] += share
      }
    }
  }

  // allow(slow-guard): The weights are checked once, and then used for every row or column.
  Kernel { first, weights: to_weights(shares) }
}

// Returns the curve at `count` distances, which go up by `step` from `start`, all over `unit`.
// Those are whole numbers under 2^53, so floats add them exactly.
simd fn curve_values(start: Int, step: Int, unit: Int, count: Size) -> List<F64> {
  var values = List.filled(count.round_up(8), 0.0)
  for at in 0..values.size by 8 {
    var row = [0.0; 8]
    for k in 0..8 {
      row[k] = curve((F64(start) + F64(step) * (F64(at) + F64(k))) / F64(unit))
    }

    for k in 0..8 { values[at + k] = row[k] }
  }

  values.truncate(count)
  values
}

inline fn curve(distance: F64) -> F64 {
  angle = pi * distance
  value = F64(lobes) * angle.sin() * (angle / F64(lobes)).sin() / (angle * angle)
  if distance == 0.0 { 1.0 } else { value }
}

// Past an edge, the picture continues as its mirror image, about the center of the last pixel.
// Repeating that pixel would double a hairline there, and give the thumbnail a dark or pale border.
fn mirrored(pixel: Int, size: Side) -> Int {
  claim 0 <= result < size
  claim if 0 <= pixel < size { result == pixel }

  if 0 <= pixel < size { return pixel }
  if size == 1 { return 0 }

  period = 2 * (size - 1)
  place = pixel.floor_mod(period)
  if place < size { place } else { period - place }
}

// Scales the shares to integers that sum to one. It rounds their running total, and not each share,
// so that the errors cancel as they arise and no single weight has to make up for them all.
fn to_weights(shares: [F64]) -> List<i32> {
  require shares.size > 0
  claim result.size == shares.size and result.sum() == one

  var total = 0.0
  for share in shares { total += share }

  var weights = List<i32>(), running = 0.0, given = 0
  weights.reserve_exact(shares.size)
  for share in shares[..shares.size - 1] {
    running += share
    due = (running / total * F64(one)).round().to_int() else panic("the shares total at least 0.9")
    weights.push(i32(due - given))
    given = due
  }

  weights.push(i32(one - given))
  weights
}

// Looks for the worst pictures. In noise the weights' rounding errors cancel, so accuracy.tests
// can't see how far they can add up.

import lanczos { Dimensions }
import ../src/kernel { Kernel, Side, Span, max_side, one }
import ../src/light { from_level, to_level, white }
import ./helpers/pictures { LongSide, painted, white_if }
import ./reference { level_of, light_of }

// README.md's tolerance, where neither side shrinks by more than `reduction` to 1.
table stated_tolerance(reduction: Int) -> F64 {
  1..=4000      => 0.75
  4001..=12_000 => 1.0
  else          => 5.7
}

// A source pixel's weight in the reference, and how much more than that the package gives it.
data Weight { exact: F64, error: F64 }

// Compares the kernel at `position` with the reference's, for each pixel that it reads.
fn compared(found: Kernel, span: Span, position: Int) -> List<Weight> {
  var exact = List.filled(found.weights.size, 0.0)
  for tap in reference.taps_in_place(span.size, span.start, span.length, span.target, position) {
    // In floats, the reference can reach a pixel at the very end of the curve, where it's zero.
    if tap.weight.abs() > 1e-20 { exact[tap.pixel - found.first] = tap.weight }
  }

  List.filled_by(exact.size, at => {
    Weight { exact: exact[at], error: F64(found.weights[at]) / F64(one) - exact[at] }
  })
}

// The worst that any of an axis's kernels can do to lights from 0 to 1. `gain` is how far apart its
// results can be, and `drift` is how far one of them can be from the reference's.
data Axis { reduction: Int, gain: F64 = 0.0, drift: F64 = 0.0 }

fn all_of(source: Side, target: Side) -> Span {
  Span { size: source, start: 0, length: source, target }
}

fn Axis.new(source: Side, target: Side) -> Axis {
  Axis.of(kernel.for_axis(source, target), all_of(source, target))
}

fn Axis.of(kernels: [Kernel], span: Span) -> Axis {
  var axis = Axis { reduction: span.length.ceil_div(span.target) }
  for position, found in kernels {
    weights = compared(found, span, position)

    // README.md's figures rest on this. The thousandth is for the floats' own error.
    expect weights.all(weight => weight.error.abs() * F64(one) < 1.001)

    axis.gain = max(axis.gain, weights.sum(weight => weight.exact.abs() + weight.error.abs()))

    // Both sets of weights sum to one, so the errors add up to as much in each direction.
    axis.drift = max(axis.drift, weights.sum(weight => weight.error.abs()) / 2.0)
  }

  axis
}

// Returns a limit, in levels, on how far any sample of any picture can be from the reference. Each
// 0.5 is a rounding: of the table, of each pass and to a level.
fn error_limit(across: Axis, down: Axis) -> F64 {
  after_across = across.gain * 0.5 + across.drift * F64(white) + 0.5
  after_down = down.gain * after_across + down.drift * across.gain * F64(white) + 0.5

  // No two levels are closer in light than 0 and 1.
  after_down / (light_of(1) * F64(white)) + 0.5
}

fn expect_within_tolerance(across: Axis, down: Axis) {
  expect error_limit(across, down) <= stated_tolerance(max(across.reduction, down.reduction))
}

test "every entry of the two tables is sRGB's, rounded" {
  for level in 0..256 {
    expect (F64(from_level(u8(level))) - light_of(u8(level)) * F64(white)).abs() <= 0.5
  }

  for amount in 0..=white {
    expect (F64(to_level(amount)) - level_of(F64(amount) / F64(white))).abs() <= 0.5
  }
}

test "no picture of ordinary sizes can miss the tolerance" (
  widths: (LongSide, LongSide),
  heights: (LongSide, LongSide),
) {
  expect_within_tolerance(Axis(widths.0, widths.1), Axis(heights.0, heights.1))
}

test "no cut in place can miss the tolerance" (
  before: u8,
  length: LongSide,
  after: u16,
  target: LongSide,
) {
  span = Span { size: before + length + after, start: before, length, target }
  axis = Axis.of(kernel.in_place(span), span)
  expect_within_tolerance(axis, each(axis, Axis(6, 7)))
}

test "no picture can miss the tolerance at a great reduction, across, down or both" {
  set_time_limit(120s)

  // The first has the greatest gain. Seven pixels are the fewest with a kernel that's not mirrored.
  axes = [(6, 7), (7 * 4000, 7), (7 * 12_000, 7), (max_side, 5)].map(((from, to)) => Axis(from, to))
  for across in axes {
    for down in axes { expect_within_tolerance(across, down) }
  }
}

data Row { levels: List<u8>, light: F64 }

// Returns a row that's white where a weight's error has this sign, and the reference's light for
// it. It's then darkened to `most_light`, by the pixels that give up the least error for that.
fn worst_row(weights: [Weight], sign: F64, most_light: F64) -> Row {
  var levels = weights.map(weight => white_if(weight.error * sign > 0.0)), light = 0.0
  for x, weight in weights { light += weight.exact * light_of(levels[x]) }

  var price = 0.0
  while light > most_light {
    price += 5e-6
    for x, weight in weights {
      darker = white_if(weight.exact < 0.0)
      is_cheap = weight.error.abs() < price * weight.exact.abs()
      if light > most_light and is_cheap and levels[x] != darker {
        levels[x] = darker
        light -= weight.exact.abs()
      }
    }
  }

  Row { levels, light }
}

test "a picture that's drawn against the longest side's rounding is within 1.2 levels" {
  set_time_limit(120s)
  (source, target) = (Dimensions(max_side, 6), Dimensions(5, 7))
  across = compared(kernel.for_axis(max_side, 5)[2], all_of(max_side, 5), 2)
  down = compared(kernel.for_axis(6, 7)[3], all_of(6, 7), 3)

  // The rows that are added come out too bright, and those that are subtracted too dark. Together
  // they're nearly black, where levels are closest.
  added = down.sum(weight => max(weight.exact, 0.0))
  too_dark = worst_row(across, -1.0, 1.0)
  taken = (added - 1.0) * too_dark.light
  too_bright = worst_row(across, 1.0, (taken + 0.87 * light_of(1)) / added)
  scan = painted(source, :gray, (x, y, _) => {
    if down[y].exact > 0.0 { too_bright.levels[x] } else { too_dark.levels[x] }
  })

  found = lanczos.scale(scan, target).row(3)[2]
  error = (F64(found) - level_of(added * too_bright.light - taken)).abs()
  expect error < 1.2
}

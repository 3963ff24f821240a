// Looks for the worst pictures. In noise the weights' rounding errors cancel, so accuracy.tests
// can't see how far they can add up.

import lanczos { Dimensions }
import ../src/kernel { Kernel, max_side, one }
import ./pictures { painted, white_if }
import ./reference { level_of, light_of }

// A source pixel's weight in the reference, and how much more than that the package gives it.
data Weight { exact: F64, error: F64 }

// Compares the kernel at `position` with the reference's, for each pixel that it reads.
fn compared(found: Kernel, source: Int, target: Int, position: Int) -> List<Weight> {
  var exact = List.filled(found.weights.size, 0.0)
  for tap in reference.taps(source, target, position) {
    // In floats, the reference can reach a pixel at the very end of the curve, where it's zero.
    if tap.weight.abs() > 1e-20 { exact[tap.pixel - found.first] = tap.weight }
  }

  List.filled_by(exact.size, at => {
    Weight { exact: exact[at], error: F64(found.weights[at]) / F64(one) - exact[at] }
  })
}

data Row { levels: List<u8>, light: F64 }

// Returns a row that's white where a weight's error has this sign, and the reference's light for
// it. It's then darkened to `most_light`, by the pixels that give up the least error for that.
fn worst_row(weights: [Weight], sign: F64, most_light: F64) -> Row {
  var levels = weights.map(weight => white_if(weight.error * sign > 0.0)), light = 0.0
  for x, weight in weights { light += weight.exact * light_of(levels[x]) }

  var price = 0.0
  while light > most_light {
    price += 5e-6
    for x, weight in weights {
      darker = white_if(weight.exact < 0.0)
      is_cheap = weight.error.abs() < price * weight.exact.abs()
      if light > most_light and is_cheap and levels[x] != darker {
        levels[x] = darker
        light -= weight.exact.abs()
      }
    }
  }

  Row { levels, light }
}

test "a picture that's drawn against the longest side's rounding is within the tolerance" {
  set_time_limit(120s)
  (source, target) = (Dimensions(max_side, 6), Dimensions(5, 7))
  across = compared(kernel.for_axis(max_side, 5)[2], max_side, 5, 2)
  down = compared(kernel.for_axis(6, 7)[3], 6, 7, 3)

  // The rows that are added come out too bright, and those that are subtracted too dark. Together
  // they're nearly black, where levels are closest.
  added = down.sum(weight => max(weight.exact, 0.0))
  too_dark = worst_row(across, -1.0, 1.0)
  taken = (added - 1.0) * too_dark.light
  too_bright = worst_row(across, 1.0, (taken + 0.87 * light_of(1)) / added)
  scan = painted(source, :gray, (x, y, _) => {
    if down[y].exact > 0.0 { too_bright.levels[x] } else { too_dark.levels[x] }
  })

  found = lanczos.scale(scan, target).row(3)[2]
  error = (F64(found) - level_of(added * too_bright.light - taken)).abs()
  expect error <= 0.75
}

// Compares `scale` with the floating-point filter, within the tolerance.

import lanczos { Dimensions, Image, Layout }
import ./helpers/levels { expect_near }
import ./helpers/pictures { Noise, Small, noisy, painted, white_if }
import ./reference

fn expect_near_reference(source: Image, target: Dimensions) {
  expect_near(lanczos.scale(source, target).pixels, reference.scale(source, target))
}

test "noise matches the reference" (
  from: Small,
  to: Small,
  layout: Layout,
  noise: Noise,
  seed: u32,
) {
  expect_near_reference(noisy(from.dimensions(), layout, noise, seed), to.dimensions())
}

test "every pair of tiny sizes matches the reference" {
  for from in 1..=12 {
    for to in 1..=12 {
      source = noisy(Dimensions(from, 13 - from), :rgb, :any_level, u32(13 * from + to))
      expect_near_reference(source, Dimensions(to, 13 - to))
    }
  }
}

test "a great reduction matches the reference, across or down" {
  noise = each(Noise.all)
  length = each(3, 100)
  expect_near_reference(noisy(Dimensions(12_000, 1), :gray, noise, 1), Dimensions(length, 1))
  expect_near_reference(noisy(Dimensions(1, 12_000), :gray, noise, 2), Dimensions(1, length))
}

test "overshoot from the pass across is kept for the pass down" {
  // The first row undershoots beside its white half, and the gray row fills some of that in.
  source =
    painted(Dimensions(24, 2), :gray, (x, y, _) => if y == 0 { white_if(x >= 12) } else { 90 })
  expect_near_reference(source, Dimensions(16, 1))
}

test "the longest side, whose weights have the fewest bits, matches the reference" {
  set_time_limit(120s)
  expect_near_reference(noisy(Dimensions(1 << 20, 1), :gray, :specks, 3), Dimensions(2, 1))
}

// Compares the package with the plain integer filter, byte for byte.

import lanczos { Dimensions, Image, Layout, Scaler }
import ../demo/engravings { stamp }
import ../src/kernel { Kernel, Span }
import ./helpers/pictures { LongSide, Noise, Small, noisy }
import ./plain

fn expect_same_as_plain(source: Image, target: Dimensions) {
  levels = plain.scale(source, target)
  expect lanczos.scale(source, target).pixels == levels

  var scaler = Scaler(source.dimensions, target, source.layout)
  for y in 0..source.dimensions.height { scaler.add_row(source.row(y)) }
  expect scaler.finish().pixels == levels
}

test "noise comes out as in the plain filter" (
  from: Small,
  to: Small,
  layout: Layout,
  noise: Noise,
  seed: u32,
) {
  expect_same_as_plain(noisy(from.dimensions(), layout, noise, seed), to.dimensions())
}

test "a stamp comes out as in the plain filter" {
  scan = stamp(200)
  for side in [1, 5, 12, 34, 135, 240] {
    expect_same_as_plain(scan, scan.dimensions.fit_within(Dimensions(side, side)))
  }
}

test "a long, thin picture comes out as in the plain filter, either way up" {
  layout = each(Layout.all)
  (from, to) = each((3000, 1), (3000, 57), (1500, 420), (700, 699), (3, 500))
  expect_same_as_plain(noisy(Dimensions(from, 3), layout, :any_level, 1), Dimensions(to, 2))
  expect_same_as_plain(noisy(Dimensions(3, from), layout, :any_level, 2), Dimensions(2, to))
}

fn as_plain(kernels: [Kernel]) -> List<plain.Kernel> {
  kernels.map(each_kernel => plain.Kernel {
    first: each_kernel.first,
    weights: each_kernel.weights.map(weight => Int(weight)),
  })
}

fn expect_plain_weights(source: Int, target: Int) {
  expect as_plain(kernel.for_axis(source, target)) == plain.kernels(source, target)
}

test "the weights are the plain filter's, to the last bit" (source: LongSide, target: LongSide) {
  expect_plain_weights(source, target)
}

test "the weights of every short axis are the plain filter's" {
  for source in 1..=20 {
    for target in 1..=20 { expect_plain_weights(source, target) }
  }
}

test "the weights are the plain filter's where kernels reach thousands of pixels past the edges" {
  expect_plain_weights(5000, each(1, 2, 7))
}

test "the weights of a span in place are the plain filter's" (
  before: u8,
  length: LongSide,
  after: u8,
  target: LongSide,
) {
  span = Span { size: before + length + after, start: before, length, target }
  expect as_plain(kernel.in_place(span))
    == plain.kernels_in_place(span.size, before, length, target)
}

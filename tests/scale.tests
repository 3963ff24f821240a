// What `scale` and `thumbnail` promise of flat colors, overshoot and sizes.

import lanczos { Dimensions, Layout, scale, thumbnail }
import ./helpers/pictures { Small, flat, noisy, painted, white_if }

test "a flat color is the same at any size" (
  from: Small,
  to: Small,
  layout: Layout,
  color: [u8; 3],
) {
  scaled = scale(flat(from.dimensions(), layout, color), to.dimensions())
  expect scaled.dimensions == to.dimensions() and scaled.layout == layout
  expect scaled.pixels == flat(to.dimensions(), layout, color).pixels
}

test "every flat gray survives an uneven reduction" {
  for level in 0..256 {
    scaled = scale(flat(Dimensions(23, 17), :gray, [u8(level)]), Dimensions(7, 5))
    expect scaled.pixels == List.filled(35, u8(level))
  }
}

test "a picture is unchanged at its own size" (size: Small, layout: Layout, seed: u32) {
  noise = noisy(size.dimensions(), layout, :any_level, seed)
  expect scale(noise, size.dimensions()).pixels == noise.pixels
}

test "overshoot beside an edge stops at black and white" {
  // The kernel's negative lobes lie one to two pixels from the edge, which is at 6.
  is_upright = each(true, false)
  edge = painted(Dimensions(60, 60), :gray, (x, y, _) => {
    white_if(if is_upright { x >= 30 } else { y >= 30 })
  })

  scaled = scale(edge, if is_upright { Dimensions(12, 1) } else { Dimensions(1, 12) })
  expect scaled.pixels[4] == 0 and scaled.pixels[7] == 255
  expect scaled.pixels[..5].all(level => level < 20)
  expect scaled.pixels[7..].all(level => level >= 254)
}

test "the strongest overshoot, both ways at once, doesn't wrap" {
  // These are the signs of the weights at the very center. It gets 1.7 or -0.7 times white.
  is_positive = [true, false, true, true, false, true]
  is_bright = each(true, false)
  pattern = painted(Dimensions(6, 6), :gray, (x, y, _) => {
    white_if((is_positive[x] == is_positive[y]) == is_bright)
  })

  expect scale(pattern, Dimensions(7, 7)).row(3)[3] == white_if(is_bright)
}

test "a thumbnail keeps its shape, and is never enlarged" {
  scan = flat(Dimensions(60, 40), :rgb, [200, 30, 40])
  expect thumbnail(scan, Dimensions(15, 15)).dimensions == Dimensions(15, 10)
  expect thumbnail(scan, Dimensions(100, 100)).dimensions == Dimensions(60, 40)
}

test "a thumbnail's side that falls halfway is rounded up" {
  (scan, expected) = each(
    (Dimensions(8, 5), Dimensions(4, 3)),
    (Dimensions(5, 8), Dimensions(3, 4)),
    (Dimensions(8, 3), Dimensions(4, 2)),
  )

  expect thumbnail(flat(scan, :gray, [7]), Dimensions(4, 4)).dimensions == expected
}

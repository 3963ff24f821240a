// What a cut reads around its area, alone and in place, and that cuts in place leave no seam.

import lanczos { Area, Cut, Dimensions, Edges, Layout }
import random
import ./helpers/cuts { any_area, any_cut, any_dimensions, cut_one, cut_up, exactly }
import ./helpers/levels { expect_near }
import ./helpers/pictures {
  Noise, Small, copied, flat, noisy, painted, turned, uneven_row, white_if,
}
import ./reference

test "a cut that's alone is its area, copied out, scaled and turned" (
  size: Small,
  layout: Layout,
  seed: u32,
) {
  var rng = random.new(seed)
  scan = noisy(size.dimensions(), layout, :any_level, seed)
  cut = Cut { ..any_cut(edit rng, scan.dimensions), edges: :alone }
  upright = turned(cut_one(scan, cut), 4 - Int(cut.turn))
  expect upright == lanczos.scale(copied(scan, cut.area), upright.dimensions)
}

test "the black around a square shows in place, and not alone" {
  scan = painted(Dimensions(120, 120), :gray, (x, y, _) => {
    if 40 <= x < 80 and 40 <= y < 80 { 200 } else { 0 }
  })

  square = Cut { area: Area(40, 40, 40, 40), size: :exactly(Dimensions(5, 5)) }
  expect cut_one(scan, square).pixels == List.filled(25, u8(200))

  in_place = cut_one(scan, Cut { ..square, edges: :in_place })
  expect_near(in_place.row(0), [187.91, 195.37, 193.09, 195.37, 187.91])
  expect_near(in_place.row(2), [193.09, 200.73, 198.39, 200.73, 193.09])
}

test "hairlines leave a border alone, and none in place" {
  scan = painted(Dimensions(160, 8), :gray, (x, _, _) => white_if(x % 4 >= 2))
  area = Area(48, 0, 64, 8)
  expect cut_one(scan, exactly(area, 8, 1)).pixels == [180, 189, 187, 188, 188, 188, 186, 195]
  expect_near(cut_one(scan, exactly(area, 8, 1, :in_place)).pixels, [187.52; 8])
}

test "a cut mirrors at its own edges alone, and at the scan's in place" {
  scan = uneven_row()
  found = cut_up(scan, [
    exactly(Area(1, 0, 7, 1), 3, 1),
    exactly(Area(1, 0, 7, 1), 3, 1, :in_place),
    exactly(Area(9, 0, 2, 1), 5, 1),
    exactly(Area(9, 0, 2, 1), 5, 1, :in_place),
  ])

  expect_near(found[0].pixels, [140.30, 212.60, 163.14])
  expect_near(found[1].pixels, [145.94, 211.20, 175.14])
  expect_near(found[2].pixels, [230.51, 252.28, 187.52, 42.93, 124.89])
  expect_near(found[3].pixels, [236.25, 252.75, 200.73, 78.31, 0.00])
}

test "in place, a color comes out exactly where the filter reaches no other" (color: [u8; 3]) {
  // At 4 to 1 the filter reaches 10 pixels past the area.
  scan = painted(Dimensions(50, 50), :rgb, (x, y, channel) => {
    if 5 <= x < 45 and 5 <= y < 45 { color[channel] } else { 255 - color[channel] }
  })

  expect cut_one(scan, exactly(Area(15, 15, 20, 20), 5, 5, :in_place))
    == flat(Dimensions(5, 5), :rgb, color)
}

test "a cut in place matches the reference" (
  size: Small,
  to: Small,
  layout: Layout,
  noise: Noise,
  seed: u32,
) {
  var rng = random.new(seed)
  scan = noisy(size.dimensions(), layout, noise, seed)
  area = any_area(edit rng, scan.dimensions)
  found = cut_one(scan, exactly(area, to.width, to.height, :in_place))
  expect_near(found.pixels, reference.scale_in_place(scan, area, to.dimensions()))
}

test "a cut in place matches the reference at a great reduction, across or down" {
  (size, area) = each(
    (Dimensions(40_000, 1), Area(9001, 0, 11_999, 1)),
    (Dimensions(1, 40_000), Area(0, 21_000, 1, 11_999)),
  )

  scan = noisy(size, :gray, each(Noise.all), 1)
  found = cut_one(scan, exactly(area, 3, 3, :in_place))
  expect_near(found.pixels, reference.scale_in_place(scan, area, Dimensions(3, 3)))
}

test "a cut in place has the bytes of that part of the scaled scan" {
  scan = noisy(Dimensions(100, 60), :rgb, :any_level, 2)
  scaled = lanczos.scale(scan, Dimensions(30, 24))
  found = cut_up(scan, [
    exactly(Area(10, 5, 50, 25), 15, 10, :in_place),
    exactly(Area(60, 30, 40, 30), 12, 12, :in_place),
    exactly(Area(0, 0, 100, 60), 30, 24, each(Edges.all)),
  ])

  expect found == [copied(scaled, Area(3, 2, 15, 10)), copied(scaled, Area(18, 12, 12, 12)), scaled]
}

// Returns the pixels that some cells of a grid cover.
fn covered(cells: Area, cell: Dimensions) -> Area {
  Dimensions { width, height } = cell
  Area(cells.left * width, cells.top * height, cells.width * width, cells.height * height)
}

test "cuts in place leave no seam" (layout: Layout, noise: Noise, seed: u32) {
  // A grid of 6 by 6 cells lies somewhere on the scan, and each cell is scaled `from` `to`.
  var rng = random.new(seed)
  (from, to) = (any_dimensions(edit rng, 9), any_dimensions(edit rng, 9))
  (left, top) = (rng.below(3), rng.below(3))
  scan = noisy(Dimensions(6 * from.width + 2, 6 * from.height + 2), layout, noise, seed)
  some_cells = any_area(edit rng, Dimensions(6, 6))
  found = cut_up(scan, [Area(0, 0, 6, 6), some_cells].map(cells => {
    (area, output) = (covered(cells, from), covered(cells, to))
    moved = Area { ..area, left: area.left + left, top: area.top + top }
    exactly(moved, output.width, output.height, :in_place)
  }))

  expect found[1] == copied(found[0], covered(some_cells, to))
}

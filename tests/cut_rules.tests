// Tries the rules for cuts on generated scans and lists.

import lanczos { Area, Cut, Dimensions, Edges, Image, Layout, Reduction, Turn }
import random { Rng }
import ./helpers/cuts as cutting { cut_one, cut_up, exactly, reduced }
import ./helpers/levels { expect_near }
import ./helpers/pictures { Noise, Small, copied, flat, noisy, painted, turned }
import ./plain
import ./reference

fn any_dimensions(edit rng: Rng, longest: Int) -> Dimensions {
  Dimensions { width: 1 + rng.below(longest), height: 1 + rng.below(longest) }
}

fn any_area(edit rng: Rng, scan: Dimensions) -> Area {
  (width, height) = (1 + rng.below(scan.width), 1 + rng.below(scan.height))
  Area(rng.below(scan.width - width + 1), rng.below(scan.height - height + 1), width, height)
}

fn any_cut(edit rng: Rng, scan: Dimensions) -> Cut {
  size = any_dimensions(edit rng, 40)
  Cut {
    area: any_area(edit rng, scan),
    size: match rng.below(3) {
      0 => :exactly(size)
      1 => :frame(size)
      else => :reduced(Reduction(1 + rng.below(12)))
    },
    turn: Turn.all[rng.below(4)],
    edges: Edges.all[rng.below(2)],
  }
}

test "each cut of a list comes out as it does by itself in the plain filter" (
  size: Small,
  layout: Layout,
  noise: Noise,
  seed: u32,
) {
  var rng = random.new(seed)
  scan = noisy(size.dimensions(), layout, noise, seed)
  var cuts = List.filled_by(3, _ => any_cut(edit rng, scan.dimensions))
  cuts.push(cuts[0])
  expect cut_up(scan, cuts) == cuts.map(cut => plain.cut(scan, cut))
}

test "and on a page of many batches, as it does by itself" (layout: Layout, seed: u32) {
  // The last cut is enlarged so much that each batch is one block. By itself, a cut has one batch.
  var rng = random.new(seed)
  scan = noisy(Dimensions(20, 100 + rng.below(100)), layout, :any_level, seed)
  cuts = List.filled_by(4, _ => any_cut(edit rng, scan.dimensions))
  found = cut_up(scan, cuts + [exactly(Area(0, 0, 1, 1), 96, 96)])
  expect found[..4] == cuts.map(cut => cut_one(scan, cut))
}

test "a cut that's alone is its area, copied out, scaled and turned" (
  size: Small,
  layout: Layout,
  seed: u32,
) {
  var rng = random.new(seed)
  scan = noisy(size.dimensions(), layout, :any_level, seed)
  cut = Cut { ..any_cut(edit rng, scan.dimensions), edges: :alone }
  upright = turned(cut_one(scan, cut), 4 - Int(cut.turn))
  expect upright == lanczos.scale(copied(scan, cut.area), upright.dimensions)
}

test "a cut in place matches the reference" (
  size: Small,
  to: Small,
  layout: Layout,
  noise: Noise,
  seed: u32,
) {
  var rng = random.new(seed)
  scan = noisy(size.dimensions(), layout, noise, seed)
  area = any_area(edit rng, scan.dimensions)
  found = cut_one(scan, exactly(area, to.width, to.height, :in_place))
  expect_near(found.pixels, reference.scale_in_place(scan, area, to.dimensions()))
}

test "and does at a great reduction, across or down" {
  (size, area) = each(
    (Dimensions(40_000, 1), Area(9001, 0, 11_999, 1)),
    (Dimensions(1, 40_000), Area(0, 21_000, 1, 11_999)),
  )

  scan = noisy(size, :gray, each(Noise.all), 1)
  found = cut_one(scan, exactly(area, 3, 3, :in_place))
  expect_near(found.pixels, reference.scale_in_place(scan, area, Dimensions(3, 3)))
}

// Returns the pixels that some cells of a grid cover.
fn covered(cells: Area, cell: Dimensions) -> Area {
  Dimensions { width, height } = cell
  Area(cells.left * width, cells.top * height, cells.width * width, cells.height * height)
}

test "cuts in place leave no seam" (layout: Layout, noise: Noise, seed: u32) {
  // A grid of 6 by 6 cells lies somewhere on the scan, and each cell is scaled `from` `to`.
  var rng = random.new(seed)
  (from, to) = (any_dimensions(edit rng, 9), any_dimensions(edit rng, 9))
  (left, top) = (rng.below(3), rng.below(3))
  scan = noisy(Dimensions(6 * from.width + 2, 6 * from.height + 2), layout, noise, seed)
  some_cells = any_area(edit rng, Dimensions(6, 6))
  found = cut_up(scan, [Area(0, 0, 6, 6), some_cells].map(cells => {
    (area, output) = (covered(cells, from), covered(cells, to))
    moved = Area { ..area, left: area.left + left, top: area.top + top }
    exactly(moved, output.width, output.height, :in_place)
  }))

  expect found[1] == copied(found[0], covered(some_cells, to))
}

test "in place, a color comes out exactly where the filter reaches no other" (color: [u8; 3]) {
  // At 4 to 1 the filter reaches 10 pixels past the area.
  scan = painted(Dimensions(50, 50), :rgb, (x, y, channel) => {
    if 5 <= x < 45 and 5 <= y < 45 { color[channel] } else { 255 - color[channel] }
  })

  expect cut_one(scan, exactly(Area(15, 15, 20, 20), 5, 5, :in_place))
    == flat(Dimensions(5, 5), :rgb, color)
}

test "a reduced picture's dimensions are the same wherever its area lies" {
  scan = flat(Dimensions(11, 9), :gray, [7])
  (turn, edges) = (each(Turn.all), each(Edges.all))
  cuts = List.filled_by(25, n => Cut { ..reduced(Area(n % 5, n / 5, 7, 5), 3, edges), turn })
  expected = if turn.is_sideways { Dimensions(2, 3) } else { Dimensions(3, 2) }
  expect cut_up(scan, cuts).all(picture => picture.dimensions == expected)
}

test "the greatest reduction matches the reference, whether or not the scan has enough" {
  (size, area, taken) = each(
    (Dimensions(40_000, 1), Area(9001, 0, 8001, 1), Area(9001, 0, 12_000, 1)),
    (Dimensions(1, 40_000), Area(0, 21_000, 1, 1), Area(0, 21_000, 1, 4000)),
    (Dimensions(1, 40_000), Area(0, 31_000, 1, 8001), Area(0, 31_000, 1, 9000)),
  )

  scan = noisy(size, :gray, each(Noise.all), 1)
  found = cut_one(scan, reduced(area, 4000, :in_place))
  target = Dimensions(area.width.ceil_div(4000), area.height.ceil_div(4000))
  expect_near(found.pixels, reference.scale_in_place(scan, taken, target))
}

// Lists of cuts: that no cut affects another, and which lists are refused.

import lanczos { Area, BadArea, Dimensions, Edges, Layout }
import random
import ./helpers/cuts { any_cut, cut_one, cut_up, exactly, expect_refused }
import ./helpers/pictures { Noise, Small, flat, noisy }
import ./plain

test "each cut of a list comes out as it does by itself in the plain filter" (
  size: Small,
  layout: Layout,
  noise: Noise,
  seed: u32,
) {
  var rng = random.new(seed)
  scan = noisy(size.dimensions(), layout, noise, seed)
  var cuts = List.filled_by(3, _ => any_cut(edit rng, scan.dimensions))
  cuts.push(cuts[0])
  expect cut_up(scan, cuts) == cuts.map(cut => plain.cut(scan, cut))
}

test "on a page of many batches, each cut of a list comes out as it does by itself" (
  layout: Layout,
  seed: u32,
) {
  // The last cut is enlarged so much that each batch is one block. By itself, a cut has one batch.
  var rng = random.new(seed)
  scan = noisy(Dimensions(20, 100 + rng.below(100)), layout, :any_level, seed)
  cuts = List.filled_by(4, _ => any_cut(edit rng, scan.dimensions))
  found = cut_up(scan, cuts + [exactly(Area(0, 0, 1, 1), 96, 96)])
  expect found[..4] == cuts.map(cut => cut_one(scan, cut))
}

test "an empty list gives no pictures" {
  expect cut_up(flat(Dimensions(100, 60), :gray, [7]), []).is_empty()
}

test "the first area that's empty or outside the scan refuses the list" {
  scan = flat(Dimensions(100, 60), :gray, [7])
  areas = [Area(90, 50, 10, 10), Area(91, 50, 10, 10), Area(-1, 0, 5, 5), Area(5, 5, 0, 5)]
  cuts = areas.map(area => exactly(area, 2, 2))
  expect_refused(scan, cuts[..3], 1)
  expect cut_one(scan, cuts[0]).pixels == [7, 7, 7, 7]
  expect_refused(scan, [cuts[2]], 0)
  expect_refused(scan, [cuts[3]], 0)
}

test "an area is refused for any one number that's out of range, however far" {
  bad = each(Int.min_value(), -1, 4, 1 << 32, Int.max_value())
  area = each(Area(bad, 1, 1, 1), Area(1, bad, 1, 1), Area(1, 1, bad, 1), Area(1, 1, 1, bad))
  expect_refused(flat(Dimensions(4, 4), :gray, [7]), [exactly(area, 1, 1, each(Edges.all))], 0)
}

test "a refusal says which cut was wrong" {
  expect "{BadArea { place: 1, area: Area(91, 50, 10, 12), scan: Dimensions(100, 60) }}"
    == "cut 1 has to have an area of at least one pixel, all inside the 100 by 60 scan, "
      + "not 10 by 12 at (91, 50)"
}

// Helpers for the tests of cuts.

import lanczos { Area, BadArea, Cut, Dimensions, Edges, Image, Side }

pub fn exactly(area: Area, width: Side, height: Side, edges: Edges = :alone) -> Cut {
  Cut { area, size: :exactly(Dimensions { width, height }), edges }
}

pub fn cut_up(scan: Image, cuts: [Cut]) -> List<Image> { lanczos.cut_up(scan, cuts) }

pub fn cut_one(scan: Image, cut: Cut) -> Image { cut_up(scan, [cut])[0] }

pub fn expect_refused(scan: Image, cuts: [Cut], place: Int) {
  refusal = BadArea { place, area: cuts[place].area, scan: scan.dimensions }
  expect lanczos.cut_up(scan, cuts) fails BadArea(found) and found == refusal
}

pub fn expect_near(levels: [u8], exact: [F64]) {
  expect levels.size == exact.size
  for at, level in levels { expect (F64(level) - exact[at]).abs() <= 0.75 }
}

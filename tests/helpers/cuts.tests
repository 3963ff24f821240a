// Helpers for the tests of cuts.

import lanczos { Area, BadArea, Cut, Cutter, Dimensions, Edges, Image, Reduction, Side }

pub fn exactly(area: Area, width: Side, height: Side, edges: Edges = :alone) -> Cut {
  Cut { area, size: :exactly(Dimensions { width, height }), edges }
}

pub fn reduced(area: Area, factor: Int, edges: Edges = :alone) -> Cut {
  Cut { area, size: :reduced(Reduction(factor)), edges }
}

// Cuts up the scan both whole and by rows, which have to agree.
pub fn cut_up(scan: Image, cuts: [Cut]) -> List<Image> {
  var cutter = Cutter(scan.dimensions, cuts, scan.layout)
  for y in 0..scan.dimensions.height { cutter.add_row(scan.row(y)) }

  pictures = lanczos.cut_up(scan, cuts)
  expect cutter.finish() == pictures
  pictures
}

pub fn cut_one(scan: Image, cut: Cut) -> Image { cut_up(scan, [cut])[0] }

pub fn expect_refused(scan: Image, cuts: [Cut], place: Int) {
  refusal = BadArea { place, area: cuts[place].area, scan: scan.dimensions }
  expect lanczos.cut_up(scan, cuts) fails BadArea(found) and found == refusal
  expect Cutter(scan.dimensions, cuts, scan.layout) fails BadArea(found) and found == refusal
}

// Makes cuts for the tests, and carries them out both whole and by rows.

import lanczos { Area, BadArea, Cut, Cutter, Dimensions, Edges, Image, Reduction, Side, Turn }
import random { Rng }

pub fn exactly(area: Area, width: Side, height: Side, edges: Edges = :alone) -> Cut {
  Cut { area, size: :exactly(Dimensions { width, height }), edges }
}

pub fn reduced(area: Area, factor: Int, edges: Edges = :alone) -> Cut {
  Cut { area, size: :reduced(Reduction(factor)), edges }
}

// Cuts up the scan both whole and by rows, which have to agree.
pub fn cut_up(scan: Image, cuts: [Cut]) -> List<Image> {
  var cutter = Cutter(scan.dimensions, cuts, scan.layout)
  for y in 0..scan.dimensions.height { cutter.add_row(scan.row(y)) }

  pictures = lanczos.cut_up(scan, cuts)
  expect cutter.finish() == pictures
  pictures
}

pub fn cut_one(scan: Image, cut: Cut) -> Image { cut_up(scan, [cut])[0] }

pub fn expect_refused(scan: Image, cuts: [Cut], place: Int) {
  refusal = BadArea { place, area: cuts[place].area, scan: scan.dimensions }
  expect lanczos.cut_up(scan, cuts) fails BadArea(found) and found == refusal
  expect Cutter(scan.dimensions, cuts, scan.layout) fails BadArea(found) and found == refusal
}

pub fn any_dimensions(edit rng: Rng, longest: Int) -> Dimensions {
  Dimensions { width: 1 + rng.below(longest), height: 1 + rng.below(longest) }
}

pub fn any_area(edit rng: Rng, scan: Dimensions) -> Area {
  (width, height) = (1 + rng.below(scan.width), 1 + rng.below(scan.height))
  Area(rng.below(scan.width - width + 1), rng.below(scan.height - height + 1), width, height)
}

pub fn any_cut(edit rng: Rng, scan: Dimensions) -> Cut {
  size = any_dimensions(edit rng, 40)
  Cut {
    area: any_area(edit rng, scan),
    size: match rng.below(3) {
      0 => :exactly(size)
      1 => :frame(size)
      else => :reduced(Reduction(1 + rng.below(12)))
    },
    turn: Turn.all[rng.below(4)],
    edges: Edges.all[rng.below(2)],
  }
}

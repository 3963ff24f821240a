// Rules that take several calls to state. Nothing runs this, but `stet prove` proves it.

import ./lanczos { Cut, Cutter, Dimensions, Image, Scaler }

// A Scaler takes each of a picture's rows, and then gives just what `scale` does. So all that's
// claimed of `scale` holds for it too.
pub fn is_same_by_rows(source: Image, target: Dimensions) -> Bool {
  claim succeeds and result

  var scaler = Scaler(source.dimensions, target, source.layout)
  for y in 0..source.dimensions.height {
    invariant scaler.added() == source.rows()[..y]

    scaler.add_row(source.row(y))
  }

  scaler.finish() == lanczos.scale(source, target)
}

// In the same way, a Cutter gives just what `cut_up` does.
pub fn cuts_are_same_by_rows(scan: Image, cuts: [Cut]) -> Bool {
  proved require every cut in cuts { cut.area.is_inside(scan.dimensions) }
  claim succeeds and result

  var cutter = Cutter(scan.dimensions, cuts, scan.layout)
  for y in 0..scan.dimensions.height {
    invariant cutter.added() == scan.rows()[..y]

    cutter.add_row(scan.row(y))
  }

  cutter.finish() == lanczos.cut_up(scan, cuts)
}

// A cut comes out as it would if it were the only one.
pub fn ignores_other_cuts(scan: Image, cuts: [Cut], place: Int) -> Bool {
  require 0 <= place < cuts.size
  proved require every cut in cuts { cut.area.is_inside(scan.dimensions) }
  claim succeeds and result

  lanczos.cut_up(scan, cuts)[place] == lanczos.cut_up(scan, [cuts[place]])[0]
}

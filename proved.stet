// Rules that take several calls to state. Nothing runs this, but `stet prove` proves it.

import ./lanczos { Cut, Cutter, Dimensions, Image, Scaler }
import ./src/cut { Job }
import ./src/kernel
import ./src/model

// A Scaler takes each of a picture's rows, and then gives just what `scale` does. So all that's
// claimed of `scale` holds for it too.
pub fn is_same_by_rows(source: Image, target: Dimensions) -> Bool {
  claim succeeds and result

  var scaler = Scaler(source.dimensions, target, source.layout)
  for y in 0..source.dimensions.height {
    invariant scaler.added() == source.rows()[..y]

    scaler.add_row(source.row(y))
  }

  scaler.finish() == lanczos.scale(source, target)
}

// In the same way, a Cutter gives just what `cut_up` does.
pub fn cuts_are_same_by_rows(scan: Image, cuts: [Cut]) -> Bool {
  proved require every wanted in cuts { wanted.area.is_inside(scan.dimensions) }
  claim succeeds and result

  var cutter = Cutter(scan.dimensions, cuts, scan.layout)
  for y in 0..scan.dimensions.height {
    invariant cutter.added() == scan.rows()[..y]

    cutter.add_row(scan.row(y))
  }

  cutter.finish() == lanczos.cut_up(scan, cuts)
}

// A cut comes out as it would if it were the only one.
pub fn ignores_other_cuts(scan: Image, cuts: [Cut], place: Int) -> Bool {
  require 0 <= place < cuts.size
  proved require every wanted in cuts { wanted.area.is_inside(scan.dimensions) }
  claim succeeds and result

  lanczos.cut_up(scan, cuts)[place] == lanczos.cut_up(scan, [cuts[place]])[0]
}

// A cut that's alone is `stamp`, a copy of its area, scaled and turned. So nothing outside the area
// can show in it.
pub fn is_same_as_copying_out(scan: Image, wanted: Cut, stamp: Image) -> Bool {
  spec area = wanted.area

  proved require wanted.edges == :alone and area.is_inside(scan.dimensions)
  proved require stamp.dimensions.width == area.width and stamp.dimensions.height == area.height
  proved require stamp.layout == scan.layout
  proved require model.is_piece(
    stamp.rows(),
    scan.rows(),
    scan.layout,
    area.left,
    area.top,
    area.width,
  )
  claim succeeds and result

  found = lanczos.cut_up(scan, [wanted])[0]
  target = wanted.turn.sides(found.dimensions)
  scaled = lanczos.scale(stamp, target)
  proof {
    unfold Job.gives
    job = Job(wanted, scan.dimensions)
    prove job.gives(scan.rows(), scan.layout, found)
    prove target == job.target()
    model.piece_gives_same_picture(
      stamp.rows(),
      scan.rows(),
      scan.layout,
      area.left,
      area.top,
      area.width,
      kernel.for_axis(area.width, target.width),
      kernel.for_axis(area.height, target.height),
      job.columns(),
      job.rows(),
    )
  }

  found == wanted.turn.apply(scaled)
}

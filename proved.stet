// Rules that take several calls to state. Nothing runs this, but `stet prove` proves it.

import ./lanczos { Area, Cut, CutSize, Cutter, Dimensions, Image, Scaler }
import ./src/cut { Job }
import ./src/kernel { Span }
import ./src/model

// A Scaler takes each of a picture's rows, and then gives just what `scale` does. So all that's
// claimed of `scale` holds for it too.
pub fn is_same_by_rows(source: Image, target: Dimensions) -> Bool {
  claim succeeds and result

  var scaler = Scaler(source.dimensions, target, source.layout)
  for y in 0..source.dimensions.height {
    invariant scaler.added() == source.rows()[..y]

    scaler.add_row(source.row(y))
  }

  scaler.finish() == lanczos.scale(source, target)
}

// In the same way, a Cutter gives just what `cut_up` does.
pub fn cuts_are_same_by_rows(scan: Image, cuts: [Cut]) -> Bool {
  proved require every wanted in cuts { wanted.area.is_inside(scan.dimensions) }
  claim succeeds and result

  var cutter = Cutter(scan.dimensions, cuts, scan.layout)
  for y in 0..scan.dimensions.height {
    invariant cutter.added() == scan.rows()[..y]

    cutter.add_row(scan.row(y))
  }

  cutter.finish() == lanczos.cut_up(scan, cuts)
}

// A cut comes out as it would if it were the only one.
pub fn ignores_other_cuts(scan: Image, cuts: [Cut], place: Int) -> Bool {
  require 0 <= place < cuts.size
  proved require every wanted in cuts { wanted.area.is_inside(scan.dimensions) }
  claim succeeds and result

  lanczos.cut_up(scan, cuts)[place] == lanczos.cut_up(scan, [cuts[place]])[0]
}

// A cut that's alone is `stamp`, a copy of its area, scaled and turned. So nothing outside the area
// can show in it.
pub fn is_same_as_copying_out(scan: Image, wanted: Cut, stamp: Image) -> Bool {
  spec area = wanted.area

  proved require wanted.edges == :alone and area.is_inside(scan.dimensions)
  proved require stamp.dimensions.width == area.width and stamp.dimensions.height == area.height
  proved require stamp.layout == scan.layout
  proved require model.is_piece(
    stamp.rows(),
    scan.rows(),
    scan.layout,
    area.left,
    area.top,
    area.width,
  )
  claim succeeds and result

  found = lanczos.cut_up(scan, [wanted])[0]
  target = wanted.turn.sides(found.dimensions)
  scaled = lanczos.scale(stamp, target)
  proof {
    unfold Job.gives
    job = Job(wanted, scan.dimensions)
    prove job.gives(scan.rows(), scan.layout, found)
    prove target == job.target()
    model.piece_gives_same_picture(
      stamp.rows(),
      scan.rows(),
      scan.layout,
      area.left,
      area.top,
      area.width,
      kernel.for_axis(area.width, target.width),
      kernel.for_axis(area.height, target.height),
      job.columns(),
      job.rows(),
    )
  }

  found == wanted.turn.apply(scaled)
}

// A turned cut is the unturned one, turned.
pub fn is_scaled_and_then_turned(scan: Image, wanted: Cut) -> Bool {
  proved require wanted.area.is_inside(scan.dimensions)
  claim succeeds and result

  found = lanczos.cut_up(scan, [wanted])[0]
  size: CutSize = match wanted.size {
    :exactly(_) | :frame(_) => :exactly(wanted.turn.sides(found.dimensions))
    :reduced(_) => wanted.size
  }

  upright = Cut { ..wanted, turn: :unturned, size }
  unturned = lanczos.cut_up(scan, [upright])[0]
  proof {
    job = Job(wanted, scan.dimensions)
    prove Job(upright, scan.dimensions) == Job { ..job, turn: :unturned }
    cut.unturned_is_model(Job { ..job, turn: :unturned }, scan.rows(), scan.layout, unturned)
    prove job.gives(scan.rows(), scan.layout, found)
    unfold Job.gives
  }

  found == wanted.turn.apply(unturned)
}

// Scaling the whole scan is a cut in place, so it has no seam with the others either.
pub fn is_scaling_a_cut(scan: Image, target: Dimensions) -> Bool {
  claim succeeds and result

  area = Area(0, 0, scan.dimensions.width, scan.dimensions.height)
  wanted = Cut { area, size: :exactly(target), edges: :in_place }
  found = lanczos.cut_up(scan, [wanted])[0]
  proof cut.unturned_is_model(Job(wanted, scan.dimensions), scan.rows(), scan.layout, found)
  found == lanczos.scale(scan, target)
}

// The pixel at (x, y) of an unturned cut in place, whose area and size the two spans give.
pub data Pixel { across: Span, down: Span, x: Size, y: Size }
  where x < across.target and y < down.target

spec fn Pixel.is_of(self, scan: Image) -> Bool {
  @across.size == scan.dimensions.width and @down.size == scan.dimensions.height
}

// Two cuts in place have the same bytes in any pixel that they share.
pub fn has_no_seam(scan: Image, a: Pixel, b: Pixel, channel: Size) -> Bool {
  proved require a.is_of(scan) and b.is_of(scan) and channel < scan.layout.channels
  proved require kernel.line_up(a.across, a.x, b.across, b.x)
  proved require kernel.line_up(a.down, a.y, b.down, b.y)
  claim succeeds and result

  (first, second) = (a.level(scan, channel), b.level(scan, channel))
  proof {
    // The two pixels have the same kernel across, and the same kernel down.
    kernel.lined_up_kernels_match(a.across, a.x, b.across, b.x)
    kernel.lined_up_kernels_match(a.down, a.y, b.down, b.y)
    model.same_kernels_give_same_level(
      scan.rows(),
      scan.layout,
      kernel.in_place(a.down)[a.y],
      kernel.in_place(a.across),
      a.x,
      kernel.in_place(b.across),
      b.x,
      channel,
    )
  }

  first == second
}

// Makes the pixel's cut, and reads one of the pixel's levels.
fn Pixel.level(self, scan: Image, channel: Size) -> u8 {
  spec columns = kernel.in_place(@across)
  spec rows = kernel.in_place(@down)

  proved require @is_of(scan) and channel < scan.layout.channels
  claim kernel.in_place(@across) returns _ and kernel.in_place(@down) returns _
  claim succeeds
    and result == model.level(
      scan.rows(),
      scan.layout,
      columns,
      rows[@y],
      @x * scan.layout.channels + channel,
    )

  wanted = Cut {
    area: Area(@across.start, @down.start, @across.length, @down.length),
    size: :exactly(Dimensions { width: @across.target, height: @down.target }),
    edges: :in_place,
  }

  picture = lanczos.cut_up(scan, [wanted])[0]
  proof {
    job = Job { across: @across, down: @down, turn: :unturned, edges: :in_place }
    cut.unturned_is_model(job, scan.rows(), scan.layout, picture)
    model.picture_has_row(picture.pixels, scan.rows(), scan.layout, columns, rows, @y)
  }

  picture.row(@y)[@x * scan.layout.channels + channel]
}

// Rules that take several calls to state. Nothing runs this, but `stet prove` proves it.

import ./lanczos { Area, Cut, CutSize, Cutter, Dimensions, Image, Reduction, Scaler, Side }
import ./src/cut { Job }
import ./src/kernel { Span }
import ./src/model

// A Scaler takes each of a picture's rows, and then gives just what `scale` does. So all that's
// claimed of `scale` holds for it too.
pub fn is_same_by_rows(source: Image, target: Dimensions) -> Bool {
  claim succeeds and result

  var scaler = Scaler(source.dimensions, target, source.layout)
  for y in 0..source.dimensions.height {
    invariant scaler.added() == source.rows()[..y]

    scaler.add_row(source.row(y))
  }

  scaler.finish() == lanczos.scale(source, target)
}

// In the same way, a Cutter gives just what `cut_up` does.
pub fn cuts_are_same_by_rows(scan: Image, cuts: [Cut]) -> Bool {
  proved require every wanted in cuts { wanted.area.is_inside(scan.dimensions) }
  claim succeeds and result

  var cutter = Cutter(scan.dimensions, cuts, scan.layout)
  for y in 0..scan.dimensions.height {
    invariant cutter.added() == scan.rows()[..y]

    cutter.add_row(scan.row(y))
  }

  cutter.finish() == lanczos.cut_up(scan, cuts)
}

// A cut comes out as it would if it were the only one.
pub fn ignores_other_cuts(scan: Image, cuts: [Cut], place: Int) -> Bool {
  require 0 <= place < cuts.size
  proved require every wanted in cuts { wanted.area.is_inside(scan.dimensions) }
  claim succeeds and result

  lanczos.cut_up(scan, cuts)[place] == lanczos.cut_up(scan, [cuts[place]])[0]
}

// A cut that's alone is `stamp`, a copy of its area, scaled and turned. So nothing outside the area
// can show in it.
pub fn is_same_as_copying_out(scan: Image, wanted: Cut, stamp: Image) -> Bool {
  spec area = wanted.area

  proved require wanted.edges == :alone and area.is_inside(scan.dimensions)
  proved require stamp.dimensions.width == area.width and stamp.dimensions.height == area.height
  proved require stamp.layout == scan.layout
  proved require model.is_piece(
    stamp.rows(),
    scan.rows(),
    scan.layout,
    area.left,
    area.top,
    area.width,
  )
  claim succeeds and result

  found = lanczos.cut_up(scan, [wanted])[0]
  target = wanted.turn.sides(found.dimensions)
  scaled = lanczos.scale(stamp, target)
  proof {
    unfold Job.gives
    job = Job(wanted, scan.dimensions)
    prove job.gives(scan.rows(), scan.layout, found)
    prove target == job.target()
    model.piece_gives_same_picture(
      stamp.rows(),
      scan.rows(),
      scan.layout,
      area.left,
      area.top,
      area.width,
      kernel.for_axis(area.width, target.width),
      kernel.for_axis(area.height, target.height),
      job.columns(),
      job.rows(),
    )
  }

  found == wanted.turn.apply(scaled)
}

// A turned cut is the unturned one, turned.
pub fn is_scaled_and_then_turned(scan: Image, wanted: Cut) -> Bool {
  proved require wanted.area.is_inside(scan.dimensions)
  claim succeeds and result

  found = lanczos.cut_up(scan, [wanted])[0]
  size: CutSize = match wanted.size {
    :exactly(_) | :frame(_) => :exactly(wanted.turn.sides(found.dimensions))
    :reduced(_) => wanted.size
  }

  upright = Cut { ..wanted, turn: :unturned, size }
  unturned = lanczos.cut_up(scan, [upright])[0]
  proof {
    job = Job(wanted, scan.dimensions)
    prove Job(upright, scan.dimensions) == Job { ..job, turn: :unturned }
    cut.unturned_is_model(Job { ..job, turn: :unturned }, scan.rows(), scan.layout, unturned)
    prove job.gives(scan.rows(), scan.layout, found)
    unfold Job.gives
  }

  found == wanted.turn.apply(unturned)
}

// Scaling the whole scan is a cut in place, so it has no seam with the others either.
pub fn is_scaling_a_cut(scan: Image, target: Dimensions) -> Bool {
  claim succeeds and result

  area = Area(0, 0, scan.dimensions.width, scan.dimensions.height)
  wanted = Cut { area, size: :exactly(target), edges: :in_place }
  found = lanczos.cut_up(scan, [wanted])[0]
  proof cut.unturned_is_model(Job(wanted, scan.dimensions), scan.rows(), scan.layout, found)
  found == lanczos.scale(scan, target)
}

// A reduced picture's dimensions don't depend on its scan, its edges or where its area lies.
pub fn is_same_size_anywhere(scan: Image, wanted: Cut, other_scan: Image, other: Cut) -> Bool {
  proved require wanted.area.is_inside(scan.dimensions)
  proved require other.area.is_inside(other_scan.dimensions)
  proved require wanted.size is :reduced(_) and other.size == wanted.size
  proved require other.area.width == wanted.area.width and other.area.height == wanted.area.height
  proved require other.turn == wanted.turn
  claim succeeds and result

  lanczos.cut_up(scan, [wanted])[0].dimensions == lanczos.cut_up(other_scan, [other])[0].dimensions
}

// Where both sides are multiples of the reduction, it's the same as asking for `target` exactly.
pub fn multiples_are_exact(
  scan: Image,
  wanted: Cut,
  reduction: Reduction,
  target: Dimensions,
) -> Bool {
  proved require wanted.size == :reduced(reduction) and wanted.area.is_inside(scan.dimensions)
  proved require wanted.area.width == target.width * reduction.factor
  proved require wanted.area.height == target.height * reduction.factor
  claim succeeds and result

  exact = Cut { ..wanted, size: :exactly(wanted.turn.sides(target)) }
  lanczos.cut_up(scan, [wanted])[0] == lanczos.cut_up(scan, [exact])[0]
}

// A reduced cut in place is the exact cut of `taken`, which is its area with the last pixels made
// up. So it leaves no seam either.
pub fn is_cut_of_what_it_takes_in(
  scan: Image,
  wanted: Cut,
  reduction: Reduction,
  taken: Area,
) -> Bool {
  spec area = wanted.area

  proved require wanted.size == :reduced(reduction) and wanted.edges == :in_place
  proved require area.is_inside(scan.dimensions)
    and taken.left == area.left
    and taken.top == area.top
  proved require is_made_up(taken.width, area.width, reduction, scan.dimensions.width - area.left)
  proved require is_made_up(taken.height, area.height, reduction, scan.dimensions.height - area.top)
  claim succeeds and result

  found = lanczos.cut_up(scan, [wanted])[0]
  exact = Cut { ..wanted, area: taken, size: :exactly(found.dimensions) }
  proof {
    made_up_is_rounded_up(taken.width, area.width, reduction, scan.dimensions.width - area.left)
    made_up_is_rounded_up(taken.height, area.height, reduction, scan.dimensions.height - area.top)
    prove Job(exact, scan.dimensions) == Job(wanted, scan.dimensions)
  }

  found == lanczos.cut_up(scan, [exact])[0]
}

// `taken` ends in the same output pixel as `side`, and either fills it or uses all the room there
// is.
spec fn is_made_up(taken: Int, side: Int, reduction: Reduction, room: Int) -> Bool {
  side <= taken <= room
    and (taken - 1) / reduction.factor == (side - 1) / reduction.factor
    and (taken % reduction.factor == 0 or taken == room)
}

proof fn made_up_is_rounded_up(taken: Int, side: Side, reduction: Reduction, room: Int) {
  require is_made_up(taken, side, reduction, room)
  claim taken == min(side.round_up(reduction.factor), room)
}

// The pixel at (x, y) of an unturned cut in place, whose area and size the two spans give.
pub data Pixel { across: Span, down: Span, x: Size, y: Size }
  where x < across.target and y < down.target

spec fn Pixel.is_of(self, scan: Image) -> Bool {
  @across.size == scan.dimensions.width and @down.size == scan.dimensions.height
}

// Two cuts in place have the same bytes in any pixel that they share.
pub fn has_no_seam(scan: Image, a: Pixel, b: Pixel, channel: Size) -> Bool {
  proved require a.is_of(scan) and b.is_of(scan) and channel < scan.layout.channels
  proved require kernel.line_up(a.across, a.x, b.across, b.x)
  proved require kernel.line_up(a.down, a.y, b.down, b.y)
  claim succeeds and result

  (first, second) = (a.level(scan, channel), b.level(scan, channel))
  proof {
    // The two pixels have the same kernel across, and the same kernel down.
    kernel.lined_up_kernels_match(a.across, a.x, b.across, b.x)
    kernel.lined_up_kernels_match(a.down, a.y, b.down, b.y)
    model.same_kernels_give_same_level(
      scan.rows(),
      scan.layout,
      kernel.in_place(a.down)[a.y],
      kernel.in_place(a.across),
      a.x,
      kernel.in_place(b.across),
      b.x,
      channel,
    )
  }

  first == second
}

// Makes the pixel's cut, and reads one of the pixel's levels.
fn Pixel.level(self, scan: Image, channel: Size) -> u8 {
  spec columns = kernel.in_place(@across)
  spec rows = kernel.in_place(@down)

  proved require @is_of(scan) and channel < scan.layout.channels
  claim kernel.in_place(@across) returns _ and kernel.in_place(@down) returns _
  claim succeeds
    and result == model.level(
      scan.rows(),
      scan.layout,
      columns,
      rows[@y],
      @x * scan.layout.channels + channel,
    )

  wanted = Cut {
    area: Area(@across.start, @down.start, @across.length, @down.length),
    size: :exactly(Dimensions { width: @across.target, height: @down.target }),
    edges: :in_place,
  }

  picture = lanczos.cut_up(scan, [wanted])[0]
  proof {
    job = Job { across: @across, down: @down, turn: :unturned, edges: :in_place }
    cut.unturned_is_model(job, scan.rows(), scan.layout, picture)
    model.picture_has_row(picture.pixels, scan.rows(), scan.layout, columns, rows, @y)
  }

  picture.row(@y)[@x * scan.layout.channels + channel]
}

// Says what to cut from a scan, and checks that it's there.

part proofs/cut

import ./image { Dimensions, Image, Layout }
import ./kernel { Kernel, Span }
import ./model
import ./turn { Turn }

// A rectangle of whole pixels, counted from 0 at the scan's top left.
pub data Area { left: Int, top: Int, width: Int, height: Int }

pub fn Area.new(left: Int, top: Int, width: Int, height: Int) -> Area {
  Area { left, top, width, height }
}

// The area has at least one pixel, and all of its pixels are the scan's.
pub spec fn Area.is_inside(self, scan: Dimensions) -> Bool {
  0 <= @left < @left + @width <= scan.width and 0 <= @top < @top + @height <= scan.height
}

const max_reduction = 4000

// Each output pixel lies over `factor` by `factor` of the scan's.
pub data Reduction { factor: Int } where 1 <= factor <= max_reduction

pub data BadReduction { factor: Int }

BadReduction is Shown {
  fn text(self) -> Text { "a reduction has to be 1 to {max_reduction}, not {@factor}" }
}

pub fn Reduction.new(factor: Int) -> Reduction fails BadReduction {
  claim succeeds == (1 <= factor <= 4000)
  claim if succeeds { result.factor == factor }
  claim if fails BadReduction(bad) { bad.factor == factor }

  if not (1 <= factor <= max_reduction) { fail BadReduction { factor } }
  Reduction { factor }
}

// Divides each side, and rounds up.
fn Reduction.apply(self, sides: Dimensions) -> Dimensions {
  Dimensions { width: sides.width.ceil_div(@factor), height: sides.height.ceil_div(@factor) }
}

// The size of the finished picture, after its turn. Exact dimensions may enlarge or stretch the
// area, a frame is fitted as a thumbnail's is, and a reduction shows any area at the same scale.
pub type CutSize = exactly(Dimensions) | frame(Dimensions) | reduced(Reduction)

// Alone, an area is scaled as if it had been copied out. In place, the filter reads the scan's
// pixels around it too.
pub type Edges = alone | in_place

pub data Cut { area: Area, size: CutSize, turn: Turn = :unturned, edges: Edges = :alone }

// These are the dimensions that the cut asks for.
pub spec fn Cut.is_sized(self, found: Dimensions) -> Bool {
  require 1 <= @area.width <= kernel.max_side, 1 <= @area.height <= kernel.max_side

  shape = match @turn {
    :unturned | :half => Dimensions { width: @area.width, height: @area.height }
    :quarter | :three_quarters => Dimensions { width: @area.height, height: @area.width }
  }

  match @size {
    :exactly(dimensions) => found == dimensions
    :frame(frame) => found == shape.fit_within(frame)
    :reduced(reduction) => is_rounded_up(found.width, shape.width, reduction.factor)
      and is_rounded_up(found.height, shape.height, reduction.factor)
  }
}

spec fn is_rounded_up(side: Int, top: Int, bottom: Int) -> Bool {
  (side - 1) * bottom < top <= side * bottom
}

// The cut at `place` in the list has an area that's empty, or isn't all inside the scan.
pub data BadArea { place: Int, area: Area, scan: Dimensions }

// The refusal is of the first cut that's wrong, and has the right numbers.
pub spec fn BadArea.is_first(self, cuts: [Cut], scan: Dimensions) -> Bool {
  0 <= @place < cuts.size
    and @area == cuts[@place].area
    and @scan == scan
    and not @area.is_inside(scan)
    and every earlier in 0..@place { cuts[earlier].area.is_inside(scan) }
}

BadArea is Shown {
  fn text(self) -> Text {
    "cut {@place} has to have an area of at least one pixel, all inside the {@scan.width} by "
      + "{@scan.height} scan, not {@area.width} by {@area.height} at ({@area.left}, {@area.top})"
  }
}

// A cut that's been checked against its scan. The spans' targets are the sides before the turn.
pub data Job { across: Span, down: Span, turn: Turn, edges: Edges }

// Returns a job for each cut, or refuses them all.
pub fn jobs(cuts: [Cut], scan: Dimensions) -> List<Job> fails BadArea {
  claim succeeds == every wanted in cuts { wanted.area.is_inside(scan) }
  claim if fails BadArea(bad) { bad.is_first(cuts, scan) }
  claim if succeeds { are_jobs(result, cuts, scan) }

  // This follows from `are_jobs`, but keep it. A program that calls `cut_up` has to prove again
  // that each job is for the scan, and without this claim that proof sometimes gives up.
  claim if succeeds {
    every job in result { job.is_for(scan) }
  }

  if cuts.find_where(each_cut => not each_cut.area.fits(scan)) is some(place) {
    fail BadArea { place, area: cuts[place].area, scan }
  }

  cuts.map(each_cut => Job(each_cut, scan))
}

pub spec fn are_jobs(found: [Job], cuts: [Cut], scan: Dimensions) -> Bool {
  found.size == cuts.size and every place, job in found {
    cuts[place].area.is_inside(scan) and job == Job(cuts[place], scan)
  }
}

// This subtracts, since a sum of the caller's numbers could overflow.
fn Area.fits(self, scan: Dimensions) -> Bool {
  claim result == @is_inside(scan)

  @width >= 1
    and @height >= 1
    and 0 <= @left <= scan.width - @width
    and 0 <= @top <= scan.height - @height
}

pub fn Job.new(wanted: Cut, scan: Dimensions) -> Job {
  proved require wanted.area.is_inside(scan)
  claim never panics
  claim result.is_for(scan) and wanted.is_sized(result.turn.sides(result.target()))

  Area { left, top, width, height } = wanted.area
  shape = wanted.turn.sides(Dimensions { width, height })
  finished = match wanted.size {
    :exactly(dimensions) => dimensions
    :frame(frame) => shape.fit_within(frame)
    :reduced(reduction) => reduction.apply(shape)
  }

  (taken, target) = (wanted.taken_in(scan), wanted.turn.sides(finished))
  Job {
    across: Span { size: scan.width, start: left, length: taken.width, target: target.width },
    down: Span { size: scan.height, start: top, length: taken.height, target: target.height },
    turn: wanted.turn,
    edges: wanted.edges,
  }
}

// Returns the part of the scan that the picture lies over. A reduced cut in place makes up its last
// pixels with what the scan has past its area. One that's alone can't, since that would show.
fn Cut.taken_in(self, scan: Dimensions) -> Area {
  if @size is :reduced(reduction) and @edges == :in_place {
    return Area {
      ..@area,
      width: min(@area.width.round_up(reduction.factor), scan.width - @area.left),
      height: min(@area.height.round_up(reduction.factor), scan.height - @area.top),
    }
  }

  @area
}

pub spec fn Job.is_for(self, scan: Dimensions) -> Bool {
  @across.size == scan.width and @down.size == scan.height
}

pub fn Job.columns(self) -> List<Kernel> { @edges.kernels(@across) }
pub fn Job.rows(self) -> List<Kernel> { @edges.kernels(@down) }

// Returns the first of the scan's rows that the cut reads.
pub fn Job.first_row(self) -> Size {
  claim if @rows() returns kernels { result == kernels[0].first }

  match @edges {
    :alone => @down.start
    :in_place => kernel.for_pixel(@down, 0).first
  }
}

fn Edges.kernels(self, span: Span) -> List<Kernel> {
  claim result.size == span.target and kernel.are_for(result, span.size)

  match self {
    :alone => kernel.alone(span)
    :in_place => kernel.in_place(span)
  }
}

// Returns the dimensions that the area is scaled to, before it's turned.
pub fn Job.target(self) -> Dimensions { Dimensions { width: @across.target, height: @down.target } }

// The picture is the model's for the job's kernels, turned. `source` has all the rows that they
// read.
pub spec fn Job.gives(self, source: [List<u8>], layout: Layout, picture: Image) -> Bool {
  opaque

  @columns() returns _
    and @rows() returns _
    and kernel.are_for(@rows(), source.size)
    and picture.dimensions == @turn.sides(@target())
    and picture.layout == layout
    and picture.pixels
      == @turn.levels(model.picture(source, layout, @columns(), @rows()), @target(), layout)
}

// Makes the finished picture from the scaled pixels.
pub fn Job.finish(self, layout: Layout, take pixels: List<u8>) -> Image {
  claim result.dimensions == @turn.sides(@target()) and result.layout == layout
  claim result.pixels == @turn.levels(old pixels, @target(), layout)

  scaled = Image(@target(), layout, pixels) catch _ { panic("the pixels were made for the target") }
  @turn.apply(scaled)
}

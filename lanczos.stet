// Shrinks finely engraved scans without darkening them or making their lines ripple.
//
//     scan = lanczos.Image(lanczos.Dimensions(width, height), :rgb, pixels)
//     small = lanczos.thumbnail(scan, lanczos.Dimensions(300, 300))
//
// Pixels are converted to linear light, filtered across and then down with integer Lanczos-3
// weights, and converted back. To scale a scan without holding all of it, use a Scaler.
// `cut_up` makes many pictures from areas of one scan, and a Cutter does that by rows.

pub module

import parallel
import ./src/cut { Job }
import ./src/cutter
import ./src/feed
import ./src/image
import ./src/kernel
import ./src/model
import ./src/scaler
import ./src/turn
import ./src/whole

pub type Side = kernel.Side

pub type Dimensions = image.Dimensions
pub type Layout = image.Layout
pub type Image = image.Image
pub type Scaler = scaler.Scaler

pub type Cut = cut.Cut
pub type Area = cut.Area
pub type CutSize = cut.CutSize
pub type Reduction = cut.Reduction
pub type Turn = turn.Turn
pub type Edges = cut.Edges
pub type Cutter = cutter.Cutter

pub type BadArea = cut.BadArea
pub type BadDimensions = image.BadDimensions
pub type BadReduction = cut.BadReduction
pub type WrongByteCount = image.WrongByteCount
pub type WrongRowCount = feed.WrongRowCount

// Shrinks a picture to fit in `frame`, and keeps its shape. One that fits already is left as it is.
pub fn thumbnail(source: Image, frame: Dimensions) -> Image {
  spec scan = source.dimensions

  claim result.dimensions.width <= min(frame.width, scan.width)
  claim result.dimensions.height <= min(frame.height, scan.height)
  claim if scan.width <= frame.width and scan.height <= frame.height {
    result.dimensions == scan
  } else {
    result.dimensions.fills(frame, scan)
  }

  claim result == scale(source, result.dimensions)

  scale(source, source.dimensions.fit_within(frame))
}

// Scales a picture to exactly `target`, which may be larger or have another shape. Every source
// row is filtered to the target's width, so making a tall picture very wide is slow.
pub fn scale(source: Image, target: Dimensions) -> Image {
  spec columns = kernel.for_axis(source.dimensions.width, target.width)
  spec rows = kernel.for_axis(source.dimensions.height, target.height)
  spec color = source.pixels[..source.layout.channels]

  claim result.dimensions == target and result.layout == source.layout
  claim result.pixels == model.picture(source.rows(), source.layout, columns, rows)
  claim if source.is_flat(color) { result.is_flat(color) } by {
    model.flat_rows(source.pixels, source.layout, source.dimensions.width, source.rows(), color)
    model.flat_picture(source.rows(), source.layout, columns, rows, color)
  }

  pixels = whole.filter(
    source,
    kernel.for_axis(source.dimensions.width, target.width),
    kernel.for_axis(source.dimensions.height, target.height),
  )
  Image(target, source.layout, pixels) catch _ { panic("the pixels were made for the target") }
}

// Returns a picture for each cut, in the list's order. It fails if any cut's area is empty or isn't
// all inside the scan.
pub fn cut_up(scan: Image, cuts: [Cut]) -> List<Image> fails BadArea {
  claim succeeds == every wanted in cuts { wanted.area.is_inside(scan.dimensions) }
  claim if fails BadArea(bad) { bad.is_first(cuts, scan.dimensions) }
  claim if succeeds {
    result.size == cuts.size and every place, picture in result {
      Job(cuts[place], scan.dimensions).gives(scan.rows(), scan.layout, picture)
    }
  }

  claim if succeeds {
    every place, picture in result {
      picture.layout == scan.layout and cuts[place].is_sized(picture.dimensions)
    }
  }

  // A caller proves again that each job meets `cut_out`'s requirement, with only the claims that
  // its own calls need. That proof can follow a job by its place, but not through `parallel.map`,
  // which would pass here and leave the caller unable to release. test/release.sh checks it.
  jobs = cut.jobs(cuts, scan.dimensions)
  parallel.filled_by(jobs.size, place => cut_out(scan, jobs[place]))
}

fn cut_out(scan: Image, job: Job) -> Image {
  proved require job.is_for(scan.dimensions)
  claim job.gives(scan.rows(), scan.layout, result)

  job.finish(scan.layout, whole.filter(scan, job.columns(), job.rows()))
}

// Chooses how the filtering is divided among the cores. None of it can change the bytes.
//
// A whole scan's output is divided into runs of rows. A streamed scan is filtered a batch of rows
// at a time, and its output is divided into strips of columns. The numbers are round figures that
// suit four cores, so time bench/batch.stet before and after you change one.

import ./cut { Job }
import ./decode { block_rows }
import ./image { Dimensions, Layout }
import ./kernel { Kernel, Side }

// Runs and strips come in multiples of this where there's room, so that no core is left with one
// more than the others.
const usual_cores = 4

// A whole scan that reads and writes fewer bytes than this is done before other cores could wake.
const least_shared_bytes = 1 << 18

// Neighboring runs both filter the source rows between them, and neighboring strips both decode the
// columns between them. That repeats about six output pixels' work. To give each core something,
// it's worth dividing an output that's longer than these.
const short_run = 8
const short_strip = 16

// Further pieces only even out the load, so each has to be long enough that what it repeats is
// about a twentieth of its work.
const long_piece = 128

// A batch is little work, and every strip has to be handed to a core for each one.
const most_strips = 2 * usual_cores

// A batch is the fewest blocks that read and write this many bytes. A smaller one isn't worth
// sharing among cores, and a much larger one falls out of the cache.
const batch_bytes = 1 << 17

// Strips' finished rows are joined once there are this many bytes of them, so that cores can share
// that too.
pub const join_bytes = 1 << 18

// Returns the number of runs for a whole scan, or for a cut from one.
pub fn run_count(columns: [Kernel], rows: [Kernel], layout: Layout) -> Int {
  pixels = kernel.reach(columns) * kernel.reach(rows) + columns.size * rows.size
  if pixels * layout.channels < least_shared_bytes { return 1 }

  // Each run filters a whole block across, however few source rows it needs. Where a wide scan is
  // made narrow and tall, that's far more work than its own rows are. So further runs stop where
  // those blocks would come to half of the picture's own work.
  block_pixels = block_rows * kernel.reach(columns)
  piece_count(rows.size, short_run, pixels / 2 / block_pixels)
}

// A scan that's a block or more short of one batch has fewer than `batch_bytes` in all, so it isn't
// worth sharing.
pub fn scaler_strip_count(source: Dimensions, target: Dimensions, layout: Layout) -> Int {
  if source.height + block_rows <= scaler_batch_rows(source, target, layout) { return 1 }
  piece_count(target.width, short_strip, most_strips)
}

// A cut has no such exception. A Cutter's batch is sized for the page and all of its cuts, so it
// doesn't tell how much work one of them is. The cores share the cuts first, and only those that
// are left idle join in on a cut's strips.
pub fn cut_strip_count(job: Job) -> Int {
  piece_count(job.target().width, short_strip, most_strips)
}

// Divides `length` output rows or columns into short pieces, up to one for each core. It uses long
// ones instead if there's room for more of those, up to `most`.
fn piece_count(length: Size, short_piece: Int, most: Int) -> Int {
  short_count = min(length.ceil_div(short_piece), usual_cores)
  long_count = min(length / long_piece, most) / usual_cores * usual_cores
  max(short_count, long_count)
}

pub fn scaler_batch_rows(source: Dimensions, target: Dimensions, layout: Layout) -> Size {
  claim result > 0 and result % block_rows == 0

  batch_rows(source.width, written_per_row(source.height, target, layout), layout)
}

// A cut that's enlarged needs short batches, or one would finish much of its picture at once. So
// the cut that writes the most decides for them all.
pub fn cutter_batch_rows(scan: Dimensions, jobs: [Job], layout: Layout) -> Size {
  claim result > 0 and result % block_rows == 0

  var most_written: Size = 0
  for job in jobs {
    most_written = max(most_written, written_per_row(job.down.length, job.target(), layout))
  }

  batch_rows(scan.width, most_written, layout)
}

// Returns the number of rows in a batch, if each is `width` pixels and leads to `written` bytes.
fn batch_rows(width: Side, written: Size, layout: Layout) -> Size {
  claim result > 0 and result % block_rows == 0

  batch_bytes.ceil_div(width * layout.channels + written).round_up(block_rows)
}

// Returns the bytes of output that a source row finishes, on average.
fn written_per_row(source_height: Side, target: Dimensions, layout: Layout) -> Size {
  target.width * layout.channels * target.height / source_height
}

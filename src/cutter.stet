// Cuts up a scan as its rows arrive. A cut gets its weights and its band in the first batch that it
// reads, and gives them up in the last. No other batch spends anything on it.

part proofs/cutter

import ./cut { BadArea, Cut, Job }
import ./feed { Feed, WrongRowCount }
import ./image { Dimensions, Image, Layout, WrongByteCount }
import ./model
import ./strips { Strips }

pub type Cutter {
  feed: Feed,
  jobs: List<Job>,
  // The cuts that the rows haven't reached. The next one that they will is last.
  ahead: List<Start>,
  running: List<Run> = [],
  // Each cut's picture, once the rows have passed it.
  pictures: List<Image?>,
}
  claim are_right(@pictures, before_batch(@jobs, @feed))
  claim every job in @jobs { job.is_for(@feed.source) }
  claim every start in @ahead { start.is_ahead(@jobs, @feed.top) } and is_by_row(@ahead)
  claim every run in @running { run.is_at(before_batch(@jobs, @feed)) }

  // The last batch isn't left waiting.
  claim @feed.rows_added < @feed.source.height or @feed.top == @feed.source.height

// The rows that have been added so far.
pub spec fn Cutter.added(self) -> [List<u8>] { @feed.added() }

// The cut at `place` in the list reads no row above `row`.
data Start { place: Size, row: Size }

type Run { place: Size, stage: Stage = :reached }
type Stage = reached | filtering(Strips) | finished(Image)

// It fails if any cut's area is empty or isn't all inside the scan.
pub fn Cutter.new(scan: Dimensions, cuts: [Cut], layout: Layout) -> Cutter fails BadArea {
  claim succeeds == every wanted in cuts { wanted.area.is_inside(scan) }
  claim if fails BadArea(bad) { bad.is_first(cuts, scan) }
  claim if succeeds {
    cut.are_jobs(result.jobs, cuts, scan) and result.added().size == 0
  }

  claim if succeeds { result.feed.source == scan and result.feed.layout == layout }

  jobs = cut.jobs(cuts, scan)
  var ahead = List.filled_by(jobs.size, place => Start { place, row: jobs[place].first_row() })
  ahead.sort_by_int(start => -start.row)

  // A cut that's enlarged needs short batches, or one would finish much of its picture at once.
  var most_written: Size = 0
  for job in jobs {
    most_written = max(most_written, feed.written_per_row(job.down.length, job.target(), layout))
  }

  batch_rows = feed.batch_rows_for(scan.width * layout.channels + most_written)
  pictures = List<Image?>.filled(jobs.size, none)
  Cutter { feed: Feed(scan, layout, batch_rows), jobs, ahead, pictures }
}

// Takes the scan's next row, starting from the top, even if no cut needs it. A row that's refused
// changes nothing.
pub fn Cutter.add_row(edit self, row: [u8]) fails WrongByteCount | WrongRowCount {
  claim succeeds == (old @feed).accepts(row)
  claim if succeeds { @added() == (old self).added() + [row] } else { identical(self, old self) }
  claim @feed.source == old @feed.source and @feed.layout == old @feed.layout and @jobs == old @jobs
  claim if fails WrongByteCount(wrong) { @feed.is_wrong_size(row, wrong) }
  claim if fails WrongRowCount(wrong) { @feed.is_one_too_many(wrong) }

  @feed.add_row(row)
  if not @feed.has_batch() { return }

  start_reached(edit @ahead, edit @running, @feed, proof_only(@jobs))
  advance_all(edit @running, @jobs, @feed)
  proof pictures_stay_right(@pictures, @jobs, @feed)
  collect_finished(edit @running, edit @pictures, proof_only(past_batch(@jobs, @feed)))
  @feed.next_batch()
}

fn start_reached(
  edit ahead: List<Start>,
  edit running: List<Run>,
  rows: Feed,
  jobs: ProofOnly<List<Job>>,
) {
  proved require every start in ahead { start.is_ahead(jobs, rows.top) } and is_by_row(ahead)
  proved require every run in running { run.is_at(before_batch(jobs, rows)) }
  claim every start in ahead { start.is_ahead(jobs, rows.rows_added) } and is_by_row(ahead)
  claim every run in running { run.is_at(before_batch(jobs, rows)) }

  while ahead.last() is some(next) and next.row < rows.rows_added {
    decreases ahead.size

    running.push(Run { place: next.place })
    _ = ahead.pop()
  }
}

fn advance_all(edit running: [Run], jobs: [Job], rows: Feed) {
  proved require has_new_batch(rows) and every job in jobs { job.is_for(rows.source) }
  proved require every run in running { run.is_at(before_batch(jobs, rows)) }
  claim every run in running { run.is_at(past_batch(jobs, rows)) }

  running.parallel_each((_, edit run) => {
    run.stage = replace(edit run.stage, :reached).after_batch(jobs[run.place], rows)
  })
}

// A small cut goes through all of its stages in one call. So however many of those a batch has,
// only a few hold a band at once.
fn Stage.after_batch(take self, job: Job, rows: Feed) -> Stage {
  proved require has_new_batch(rows) and job.is_for(rows.source)
  proved require @is_at(job, rows.layout, rows.passed)
  claim result.is_at(job, rows.layout, rows.added())

  var parts = match take self {
    :reached => new_strips(job, rows)
    :filtering(started) => started
    :finished(picture) => {
      proof picture_stays_right(job, rows, picture)
      return :finished(picture)
    }
  }

  parts.add_rows(rows.waiting(), rows.top, rows.rows_added)
  if not parts.is_finished() { return :filtering(parts) }
  :finished(job.finish(rows.layout, parts.finish()))
}

fn new_strips(job: Job, rows: Feed) -> Strips {
  proved require job.is_for(rows.source) and Stage.reached.is_at(job, rows.layout, rows.passed)
  claim are_for(result, job, rows.layout, rows.passed)

  count = strips.count_for(job.target())
  Strips(job.columns(), job.rows(), rows.source.width, rows.layout, count, rows.passed)
}

fn collect_finished(edit running: List<Run>, edit pictures: [Image?], now: ProofOnly<Progress>) {
  proved require every run in running { run.is_at(now) } and are_right(pictures, now)
  claim every run in running { run.is_at(now) } and are_right(pictures, now)

  runs = replace(edit running, [])
  for run in take runs {
    Run { place, stage } = take run
    match take stage {
      :finished(picture) => pictures[place] = picture
      unfinished => running.push(Run { place, stage: unfinished })
    }
  }
}

// Returns a picture for each cut, in the list's order. It fails if any of the scan's rows haven't
// been added.
pub fn Cutter.finish(take self) -> List<Image> fails WrongRowCount {
  spec start = old self

  claim succeeds == (start.added().size == start.feed.source.height)
  claim if succeeds {
    result.size == start.jobs.size and every place, picture in result {
      start.jobs[place].gives(start.added(), start.feed.layout, picture)
    }
  }

  claim if fails WrongRowCount(wrong) {
    wrong.expected == start.feed.source.height and wrong.found == start.added().size
  }

  @feed.check_complete()
  var pictures = List<Image>()
  for picture in take @pictures {
    pictures.push(picture else panic("every cut ends by the scan's last row"))
  }

  pictures
}

// Cuts up a scan as its rows arrive. A cut gets its weights and its band in the first batch that it
// reads, and gives them up in the last. No other batch spends anything on it.

part proofs/cutter

import ./cut { BadArea, Cut, Job }
import ./feed { Feed, WrongRowCount }
import ./image { Dimensions, Image, Layout, WrongByteCount }
import ./model
import ./sharing
import ./strips { Strips }

pub type Cutter {
  feed: Feed,
  jobs: List<Job>,
  // The cuts that the rows haven't reached. The next one that they will is last.
  ahead: List<Start>,
  active: List<ActiveCut> = [],
  // Each cut's picture, once the rows have passed it.
  pictures: List<Image?>,
}
  claim are_right(@pictures, before_batch(@jobs, @feed))
  claim every job in @jobs { job.is_for(@feed.source) }
  claim every start in @ahead { start.is_ahead(@jobs, @feed.top) } and is_by_row(@ahead)
  claim every entry in @active { entry.is_at(before_batch(@jobs, @feed)) }

  // The last batch isn't left waiting.
  claim @feed.rows_added < @feed.source.height or @feed.top == @feed.source.height

// The rows that have been added so far.
pub spec fn Cutter.added(self) -> [List<u8>] { @feed.added() }

// The cut at `place` in the list reads no row above `row`.
data Start { place: Size, row: Size }

// A cut that the rows have reached, and whose picture hasn't been collected.
type ActiveCut { place: Size, stage: Stage = :reached }
type Stage = reached | filtering(Strips) | finished(Image)

// It fails if any cut's area is empty or isn't all inside the scan.
pub fn Cutter.new(scan: Dimensions, cuts: [Cut], layout: Layout) -> Cutter fails BadArea {
  claim succeeds == every wanted in cuts { wanted.area.is_inside(scan) }
  claim if fails BadArea(bad) { bad.is_first(cuts, scan) }
  claim if succeeds {
    cut.are_jobs(result.jobs, cuts, scan) and result.added().size == 0
  }

  claim if succeeds { result.feed.source == scan and result.feed.layout == layout }

  jobs = cut.jobs(cuts, scan)
  var ahead = List.filled_by(jobs.size, place => Start { place, row: jobs[place].first_row() })
  ahead.sort_by_int(start => -start.row)

  batch_rows = sharing.cutter_batch_rows(scan, jobs, layout)
  pictures = List<Image?>.filled(jobs.size, none)
  Cutter { feed: Feed(scan, layout, batch_rows), jobs, ahead, pictures }
}

// Takes the scan's next row, starting from the top, even if no cut needs it. A row that's refused
// changes nothing.
pub fn Cutter.add_row(edit self, row: [u8]) fails WrongByteCount | WrongRowCount {
  claim succeeds == (old @feed).accepts(row)
  claim if succeeds { @added() == (old self).added() + [row] } else { identical(self, old self) }
  claim @feed.source == old @feed.source and @feed.layout == old @feed.layout and @jobs == old @jobs
  claim if fails WrongByteCount(wrong) { @feed.is_wrong_size(row, wrong) }
  claim if fails WrongRowCount(wrong) { @feed.is_one_too_many(wrong) }

  @feed.add_row(row)
  if not @feed.has_batch() { return }

  start_reached(edit @ahead, edit @active, @feed, proof_only(@jobs))
  advance_all(edit @active, @jobs, @feed)
  proof pictures_stay_right(@pictures, @jobs, @feed)
  collect_finished(edit @active, edit @pictures, proof_only(past_batch(@jobs, @feed)))
  @feed.next_batch()
}

fn start_reached(
  edit ahead: List<Start>,
  edit active: List<ActiveCut>,
  feed: Feed,
  jobs: ProofOnly<List<Job>>,
) {
  proved require every start in ahead { start.is_ahead(jobs, feed.top) } and is_by_row(ahead)
  proved require every entry in active { entry.is_at(before_batch(jobs, feed)) }
  claim every start in ahead { start.is_ahead(jobs, feed.rows_added) } and is_by_row(ahead)
  claim every entry in active { entry.is_at(before_batch(jobs, feed)) }

  while ahead.last() is some(next) and next.row < feed.rows_added {
    decreases ahead.size

    active.push(ActiveCut { place: next.place })
    _ = ahead.pop()
  }
}

fn advance_all(edit active: [ActiveCut], jobs: [Job], feed: Feed) {
  proved require has_new_batch(feed) and every job in jobs { job.is_for(feed.source) }
  proved require every entry in active { entry.is_at(before_batch(jobs, feed)) }
  claim every entry in active { entry.is_at(past_batch(jobs, feed)) }

  active.parallel_each((_, edit entry) => {
    entry.stage = replace(edit entry.stage, :reached).after_batch(jobs[entry.place], feed)
  })
}

// A small cut goes through all of its stages in one call. So however many of those a batch has,
// only a few hold a band at once.
fn Stage.after_batch(take self, job: Job, feed: Feed) -> Stage {
  proved require has_new_batch(feed) and job.is_for(feed.source)
  proved require @is_at(job, feed.layout, feed.passed)
  claim result.is_at(job, feed.layout, feed.added())

  var strips = match take self {
    :reached => new_strips(job, feed)
    :filtering(started) => started
    :finished(picture) => {
      proof picture_stays_right(job, feed, picture)
      return :finished(picture)
    }
  }

  strips.add_rows(feed.waiting(), feed.top, feed.rows_added)
  if not strips.is_finished() { return :filtering(strips) }
  :finished(job.finish(feed.layout, strips.finish()))
}

fn new_strips(job: Job, feed: Feed) -> Strips {
  proved require job.is_for(feed.source) and Stage.reached.is_at(job, feed.layout, feed.passed)
  claim are_for(result, job, feed.layout, feed.passed)

  count = sharing.cut_strip_count(job)
  Strips(job.columns(), job.rows(), feed.source.width, feed.layout, count, feed.passed)
}

fn collect_finished(
  edit active: List<ActiveCut>,
  edit pictures: [Image?],
  now: ProofOnly<Progress>,
) {
  proved require every entry in active { entry.is_at(now) } and are_right(pictures, now)
  claim every entry in active { entry.is_at(now) } and are_right(pictures, now)

  entries = replace(edit active, [])
  for entry in take entries {
    ActiveCut { place, stage } = take entry
    match take stage {
      :finished(picture) => pictures[place] = picture
      unfinished => active.push(ActiveCut { place, stage: unfinished })
    }
  }
}

// Returns a picture for each cut, in the list's order. It fails if any of the scan's rows haven't
// been added.
pub fn Cutter.finish(take self) -> List<Image> fails WrongRowCount {
  spec start = old self

  claim succeeds == (start.added().size == start.feed.source.height)
  claim if succeeds {
    result.size == start.jobs.size and every place, picture in result {
      start.jobs[place].gives(start.added(), start.feed.layout, picture)
    }
  }

  claim if fails WrongRowCount(wrong) {
    wrong.expected == start.feed.source.height and wrong.found == start.added().size
  }

  @feed.check_complete()
  var pictures = List<Image>()
  for picture in take @pictures {
    pictures.push(picture else panic("every cut ends by the scan's last row"))
  }

  pictures
}

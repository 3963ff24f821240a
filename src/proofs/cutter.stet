// What each cut has to hold, when the rows have got so far.

part of cutter

spec data Progress { jobs: List<Job>, layout: Layout, source: List<List<u8>> }

spec fn before_batch(jobs: [Job], feed: Feed) -> Progress {
  Progress { jobs, layout: feed.layout, source: feed.passed }
}

spec fn past_batch(jobs: [Job], feed: Feed) -> Progress {
  Progress { jobs, layout: feed.layout, source: feed.added() }
}

spec fn has_new_batch(feed: Feed) -> Bool { feed.has_batch() and feed.top < feed.rows_added }

spec fn Start.is_ahead(self, jobs: [Job], top: Int) -> Bool {
  @place < jobs.size and top <= @row and starts_from(jobs[@place], @row)
}

// The job reads no row above `top`.
spec fn starts_from(job: Job, top: Int) -> Bool {
  if job.rows() returns rows { top <= rows[0].first }
}

spec fn is_by_row(ahead: [Start]) -> Bool {
  every j in 0..ahead.size {
    every i in 0..j { ahead[i].row >= ahead[j].row }
  }
}

spec fn ActiveCut.is_at(self, now: Progress) -> Bool {
  @place < now.jobs.size and @stage.is_at(now.jobs[@place], now.layout, now.source)
}

spec fn Stage.is_at(self, job: Job, layout: Layout, source: [List<u8>]) -> Bool {
  opaque

  match self {
    :reached => starts_from(job, source.size)
    :filtering(strips) => are_for(strips, job, layout, source)
    :finished(picture) => job.gives(source, layout, picture)
  }
}

// The strips were made for the job, have been given `source`, and need more.
spec fn are_for(strips: Strips, job: Job, layout: Layout, source: [List<u8>]) -> Bool {
  job.columns() returns _
    and job.rows() returns _
    and strips.columns == job.columns()
    and strips.rows == job.rows()
    and strips.layout == layout
    and strips.source_row_size == job.across.size * layout.channels
    and strips.source == source
    and strips.needs_rows()
}

// Each picture that's finished is its job's.
spec fn are_right(pictures: [Image?], now: Progress) -> Bool {
  pictures.size == now.jobs.size and every place, found in pictures {
    if found is some(picture) { now.jobs[place].gives(now.source, now.layout, picture) }
  }
}

proof fn picture_stays_right(job: Job, feed: Feed, picture: Image) {
  require job.gives(feed.passed, feed.layout, picture)
  claim job.gives(feed.added(), feed.layout, picture)

  model.later_rows_keep_picture(feed.passed, feed.added(), feed.layout, job.columns(), job.rows())
}

proof fn pictures_stay_right(pictures: [Image?], jobs: [Job], feed: Feed) {
  require are_right(pictures, before_batch(jobs, feed))
  claim every place, found in pictures {
    if found is some(picture) { jobs[place].gives(feed.added(), feed.layout, picture) }
  } by {
    if found is some(finished) { picture_stays_right(jobs[place], feed, finished) }
  }
}

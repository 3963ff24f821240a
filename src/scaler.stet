// Scales a picture as its rows arrive.

import ./feed { Feed, WrongRowCount }
import ./image { Dimensions, Image, Layout, WrongByteCount }
import ./kernel
import ./model
import ./sharing
import ./strips { Strips }

pub type Scaler { feed: Feed, target: Dimensions, strips: Strips }
  claim @strips.layout == @feed.layout and @strips.source_row_size == @feed.row_size()
  claim @strips.columns == kernel.for_axis(@feed.source.width, @target.width)
  claim @strips.rows == kernel.for_axis(@feed.source.height, @target.height)
  claim @strips.source == @feed.passed
  claim @strips.needs_rows() or @feed.top == @feed.source.height

  // The last batch isn't left waiting.
  claim @feed.rows_added < @feed.source.height or @feed.top == @feed.source.height

// The rows that have been added so far.
pub spec fn Scaler.added(self) -> [List<u8>] { @feed.added() }

pub fn Scaler.new(source: Dimensions, target: Dimensions, layout: Layout) -> Scaler {
  claim result.feed.source == source and result.target == target and result.feed.layout == layout
  claim result.feed.rows_added == 0 and result.added().size == 0

  batch_rows = sharing.scaler_batch_rows(source, target, layout)
  strip_count = sharing.scaler_strip_count(source, target, layout)
  columns = kernel.for_axis(source.width, target.width)
  rows = kernel.for_axis(source.height, target.height)
  Scaler {
    feed: Feed(source, layout, batch_rows),
    target,
    strips: Strips(columns, rows, source.width, layout, strip_count, proof_only([])),
  }
}

// Takes the source's next row, starting from the top. A row that's refused changes nothing.
pub fn Scaler.add_row(edit self, row: [u8]) fails WrongByteCount | WrongRowCount {
  claim succeeds == (old @feed).accepts(row)
  claim if succeeds { @added() == (old self).added() + [row] } else { identical(self, old self) }
  claim if succeeds { @feed.rows_added == old @feed.rows_added + 1 }
  claim @feed.source == old @feed.source and @feed.layout == old @feed.layout
  claim @target == old @target
  claim if fails WrongByteCount(wrong) { @feed.is_wrong_size(row, wrong) }
  claim if fails WrongRowCount(wrong) { @feed.is_one_too_many(wrong) }

  @feed.add_row(row)
  if @feed.has_batch() {
    @strips.add_rows(@feed.waiting(), @feed.top, @feed.rows_added)
    @feed.next_batch()
  }
}

// Returns the scaled picture. It fails if any of the source's rows haven't been added.
pub fn Scaler.finish(take self) -> Image fails WrongRowCount {
  claim succeeds == (old @feed.rows_added == old @feed.source.height)
  claim if succeeds {
    result.dimensions == old @target and result.layout == old @feed.layout
  }

  claim if succeeds {
    columns = kernel.for_axis(@feed.source.width, @target.width)
    rows = kernel.for_axis(@feed.source.height, @target.height)
    result.pixels == model.picture(@added(), @feed.layout, columns, rows)
  }

  claim if fails WrongRowCount(wrong) {
    wrong.expected == old @feed.source.height and wrong.found == old @feed.rows_added
  }

  @feed.check_complete()
  pixels = (take @strips).finish()
  Image(@target, @feed.layout, pixels) catch _ { panic("the pixels were made for the target") }
}

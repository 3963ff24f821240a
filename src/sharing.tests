// The strips and batches are tested where they're used, in scaler.tests and cutter.tests.

fn runs_for(width: Side, height: Side, new_width: Side, new_height: Side, layout: Layout) -> Int {
  run_count(kernel.for_axis(width, new_width), kernel.for_axis(height, new_height), layout)
}

test runs_for {
  // A small picture isn't shared.
  100, 100, 1, 50, :gray     => 1
  512, 511, 1, 511, :gray    => 1
  512, 511, 1, 512, :gray    => 4
  300, 300, 1, 50, :rgb      => 4

  // A short result has a run for each eight rows, up to four.
  600, 600, 1, 1, :gray      => 1
  600, 600, 1, 8, :gray      => 1
  600, 600, 1, 9, :gray      => 2
  600, 600, 1, 24, :gray     => 3
  600, 600, 1, 25, :gray     => 4
  600, 600, 1, 150, :gray    => 4

  // A tall one has four for each 512 rows.
  600, 600, 1, 1023, :gray   => 4
  600, 600, 1, 1024, :gray   => 8
  600, 600, 1, 1535, :gray   => 8
  600, 600, 1, 1600, :gray   => 12
  1000, 8000, 10, 8000, :rgb => 60

  // Only making a scan both much narrower and much taller leaves it fewer.
  1000, 10, 1000, 8000, :rgb => 60
  1000, 600, 10, 8000, :rgb  => 20
  1000, 10, 10, 8000, :rgb   => 4
}

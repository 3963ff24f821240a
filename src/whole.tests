import ../tests/helpers/pictures { MediumSide, noisy }
import ./image { Dimensions }
import ./kernel { Side }

test "the pixels are the same however many runs there are" (
  from: MediumSide,
  to: MediumSide,
  runs: MediumSide,
  layout: Layout,
  seed: u32,
) {
  source = noisy(Dimensions(7, from), layout, :any_level, seed)
  (columns, rows) = (kernel.for_axis(7, 3), kernel.for_axis(from, to))
  expect scale_in_runs(source, columns, rows, min(runs, to))
    == scale_in_runs(source, columns, rows, 1)
}

fn runs_for(source_side: Side, target_height: Side) -> Int {
  run_count(kernel.for_axis(source_side, 1), kernel.for_axis(source_side, target_height), :gray)
}

test runs_for {
  100, 50   => 1
  600, 1    => 1
  600, 9    => 2
  600, 150  => 4
  600, 1600 => 12
}

fn runs_to_stretch(width: Side, height: Side, new_width: Side, new_height: Side) -> Int {
  run_count(kernel.for_axis(width, new_width), kernel.for_axis(height, new_height), :rgb)
}

// Only making a scan both much narrower and much taller leaves it fewer runs.
test runs_to_stretch {
  1000, 8000, 10, 8000 => 60
  1000, 10, 1000, 8000 => 60
  1000, 600, 10, 8000  => 20
  1000, 10, 10, 8000   => 4
}
